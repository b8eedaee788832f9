// What an outage does for an upload whose blocks got through it. The window is due on Thursday the
// 4th.
import server/scenarios
import ./samples { block_size, march }
import ./scenes {
  Upload, begin_upload, jump_to, log_in, open_window, pass, record_outage, sign_up, with_server,
}

// At 14:20 Ann declares that many blocks, and sends one each minute until closing.
fn steady_upload(blocks: Int) -> Upload {
  (window, ann) = (open_window(log_in("admin"), "2027-03-04").text_at("id"), sign_up("ann"))
  jump_to("04T14:20:00")
  upload = begin_upload(ann, window, [blocks * block_size])
  for block in 0..10 {
    jump_to("04T14:2{block}:00")
    expect upload.send(0, block).status() == 200
  }

  pass("04T14:35:00")
  upload
}

fn Upload.expect_earned(self, transfer_seconds: Int, outage_seconds: Int, deadline: Str) {
  shown = @show()
  expect shown.int_at("calculation.measured_seconds") == 600
  expect shown.int_at("calculation.pace_used") == 1092
  expect shown.int_at("calculation.transfer_seconds") == transfer_seconds
  expect shown.int_at("calculation.outage_seconds") == outage_seconds
  expect shown.text_at("deadline") == march(deadline)
}

test "with no outage, the rest of a steady upload is timed at its pace" with scenarios {
  with_server(() => steady_upload(100).expect_earned(6752, 0, "07T09:22:32"))
}

test "an outage that blocks got through is credited on top, even once it's retracted"
    with scenarios {
  with_server(() => {
    admin = log_in("admin")
    id = record_outage(admin, "04T14:20:00", "04T14:30:00").text_at("id")
    upload = steady_upload(100)
    upload.expect_earned(6752, 600, "07T09:30:00")
    expect upload.show().json_at("calculation.is_capped") == "true"

    expect admin.delete("/outages/{id}").status() == 204
    upload.expect_earned(6752, 600, "07T09:30:00")
    jump_to("07T07:45:00")
    expect upload.send(0, 10).status() == 200
  })
}

test "an outage earns the same whether it's recorded before closing or after" with scenarios {
  with_server(() => {
    (admin, is_beforehand) = (log_in("admin"), each(true, false))
    if is_beforehand {
      expect record_outage(admin, "04T14:22:00", "04T14:24:00").status() == 201
    }

    upload = steady_upload(20)
    if not is_beforehand {
      expect record_outage(admin, "04T14:22:00", "04T14:24:00").status() == 201
    }

    upload.expect_earned(751, 120, "07T07:44:31")
    expect record_outage(admin, "07T07:35:00", "07T07:45:00").status() == 201
    upload.expect_earned(751, 720, "07T07:54:31")
  })
}
