// A restored store may record blocks that the restored disk doesn't have.
import server/scenarios { count_files_containing, kill, power_loss, remove_file, start, write_file }
import ./samples { block_size, march }
import ./scenes { Upload, begin_upload, jump_to, log_in, monday_window, pass, sign_up, with_server }
import ./thursday { with_window }

type Fate = unsent | kept | lost | cut_short

table Stage  | text: Str {
  uploading  | "01T14:29:30"
  unsettled  | "01T14:30:00"
  extra_time | "01T20:00:00"
}

fn Upload.block_file(self, number: Int) -> Text {
  "data/blocks/{@path.trim_prefix("/filings/")}/{number}"
}

// Each file has one block, and the last is never sent before the restore.
test "whatever a restore lacks is asked for again, and a filing waits for it" (
  drawn: [Fate; 3],
  when: Stage,
) with scenarios {
  set_time_limit(5m)
  fates = copy drawn[..] + [Fate.unsent]
  with_server(() => {
    upload = begin_upload(sign_up("ann"), monday_window(), [500, 600, 700, 800])
    jump_to("01T14:29:00")
    expect upload.send_bytes(0, 0, "?").status() == 422
    for file, fate in fates {
      if fate is not :unsent { expect upload.send(file, 0).status() == 200 }
    }

    if when is :extra_time { pass("01T14:30:00") }
    before = upload.show()
    kill()
    for file, fate in fates {
      if fate is :lost { remove_file(upload.block_file(file)) }
      if fate is :cut_short {
        write_file(upload.block_file(file), upload.contents(file)[1..])
      }
    }

    jump_to(when.text)
    start([])
    power_loss()
    start([])
    if when is :unsettled { pass("01T14:30:10") }

    shown = upload.show()
    missing = List.filled_by(fates.size, file => file).filter(file => fates[file] is not :kept)
    for file in 0..fates.size {
      expect shown.json_at("files.{file}.missing_blocks")
        == if missing.has(file) { "[0]" } else { "[]" }
    }

    remaining = missing.sum(file => upload.sizes[file])
    expect shown.int_at("remaining_bytes") == remaining
    if when is :unsettled {
      expect shown.text_at("calculation.started_at") == march("01T14:29:00")
      expect shown.int_at("calculation.transfer_seconds") == (remaining * 125).ceil_div(100 * 100)
    } else {
      expect shown.text_at("deadline") == before.text_at("deadline")
      expect shown.json_at("calculation") == before.json_at("calculation")
    }

    for file in reverse missing {
      expect (upload.send(file, 0).text_at("status") == "accepted") == (file == missing[0])
    }

    for file in 0..fates.size {
      expect log_in("admin").get("{upload.path}/files/{file}").bytes() == upload.contents(file)
    }
  })
}

test "a bid isn't asked for a lost block once its window has been opened" with scenarios {
  with_window(is_sealed: true, scene => {
    bid = begin_upload(scene.bob, scene.window, [2 * block_size])
    expect bid.send(0, 0).status() == 200
    pass("07T07:59:00")
    jump_to("07T08:00:00")
    record = scene.open()
    expect record.text_at("bids.0.status") == "late"
    before = bid.show()
    expect before.json_at("files.0.missing_blocks") == "[1]"

    kill()
    remove_file(bid.block_file(0))
    expect count_files_containing("a".repeat(90)) == 0
    start([])
    expect bid.show().body == before.body
    expect scene.carl.get(scene.path("/opening")).body == record.body
  })
}
