// What puts an upload under way, when no whole block has arrived by closing. A scene's server never
// runs out of slots, so test/slow_transfers.py and slow/busy_closing.py try that on the built one.
import tasks
import server/scenarios { Reply, close, kill, power_loss, set_disk_fault, start, wait }
import ./declaration { max_block_bytes }
import ./extra_time { CapSeconds, Policy }
import ./samples { block_size, brisk_policy, march, one_block_json }
import ./scenes {
  Attempt, Upload, begin_one_block, begin_upload, jump_to, log_in, monday_window, open_window, pass,
  record_outage, sign_up, with_server,
}

fn window_with_cap(cap_seconds: CapSeconds) -> Text {
  policy = Policy { ..brisk_policy, cap_seconds }
  open_window(log_in("admin"), policy: policy).text_at("id")
}

fn large_block() -> Text { "a".repeat(max_block_bytes) }

// At 13:00, Ann declares one file of 8 MiB as one block.
fn large_upload(cap_seconds: CapSeconds = 7200) -> Upload {
  (window, ann) = (window_with_cap(cap_seconds), sign_up("ann"))
  jump_to("01T13:00:00")
  begin_one_block(ann, window, large_block())
}

fn Upload.attempt_large(self, when: Str) -> Attempt {
  jump_to(when)
  @attempt(0, 0, large_block())
}

// What the large block earns if it's begun 40 seconds before closing.
fn expect_slowest_pace(reply: Reply) {
  expect reply.text_at("deadline") == march("02T07:47:29")
  expect reply.text_at("calculation.started_at") == march("01T14:29:20")
  for (field, value) in [
    ("received_bytes_at_closing", 0),
    ("remaining_bytes_at_closing", 8_388_608),
    ("measured_seconds", 40),
    ("observed_pace", 0),
    ("pace_used", 10_000),
    ("transfer_seconds", 1049),
    ("extra_seconds", 1049),
  ] {
    expect reply.int_at("calculation.{field}") == value
  }
}

test "a first block that's on its way at closing is timed at the slowest pace" with scenarios {
  with_server(() => {
    upload = large_upload()
    attempt = upload.attempt_large("01T14:29:20")
    jump_to("01T14:30:03")
    reply = attempt.finish()
    expect reply.status() == 200 and reply.text_at("status") == "accepted"
    expect_slowest_pace(upload.receipt())
  })
}

test "a first block that breaks off can be sent again until the deadline" with scenarios {
  with_server(() => {
    upload = large_upload()
    attempt = upload.attempt_large("01T14:29:20")
    jump_to("01T14:29:50")
    close(attempt.connection)
    pass("01T14:35:00")
    expect upload.show().text_at("status") == "extra_time"
    expect_slowest_pace(upload.show())

    (now, field, answer) =
      each(("02T07:47:28", "status", "accepted"), ("02T07:47:29", "error", "too_late"))
    jump_to(now)
    expect upload.send_bytes(0, 0, large_block()).text_at(field) == answer
  })
}

test "an upload that has begun is still under way after a kill or a power cut" with scenarios {
  with_server(() => {
    upload = large_upload()
    _ = upload.attempt_large("01T14:29:20")
    jump_to("01T14:29:50")
    if each(true, false) { kill() } else { power_loss() }
    jump_to("01T14:35:00")
    start([])
    wait(3s)
    expect_slowest_pace(upload.show())
  })
}

test "a first block that's on its way at closing is credited for outages too" with scenarios {
  with_server(() => {
    upload = large_upload()
    expect record_outage(log_in("admin"), "01T14:00:00", "01T14:10:00").status() == 201
    attempt = upload.attempt_large("01T14:29:20")
    jump_to("01T14:30:03")
    expect attempt.finish().text_at("status") == "accepted"
    expect upload.deadline() == march("02T07:57:29")
    expect upload.show().int_at("calculation.extra_seconds") == 1649
  })
}

test "a first block that's on its way at closing gets no more than the cap" with scenarios {
  with_server(() => {
    (cap, field, answer, deadline) =
      each((600, "status", "accepted", "02T07:40:00"), (0, "error", "too_late", "01T14:30:00"))
    upload = large_upload(CapSeconds(cap))
    attempt = upload.attempt_large("01T14:29:20")
    jump_to("01T14:30:03")
    expect attempt.finish().text_at(field) == answer
    wait(3s)
    expect upload.deadline() == march(deadline)
    expect upload.show().json_at("calculation.is_capped") == "true"
  })
}

test "another's block, an undeclared one and one that begins at closing earn nothing"
    with scenarios {
  with_server(() => {
    (upload, bob) = (large_upload(), sign_up("bob"))
    jump_to("01T14:29:00")
    expect Upload { ..upload, client: bob }.send_bytes(0, 0, large_block()).status() == 404
    expect upload.send_bytes(0, 1, large_block()).status() == 404
    jump_to("01T14:30:00")
    expect upload.send_bytes(0, 0, large_block()).text_at("error") == "too_late"
    wait(3s)
    expect upload.show().text_at("status") == "late" and upload.deadline() == march("01T14:30:00")
    expect upload.show().json_at("calculation.started_at") == "null"
  })
}

test "a replacement isn't under way until one of its own blocks has begun" with scenarios {
  with_server(() => {
    first = large_upload()
    close(first.attempt_large("01T14:00:00").connection)
    jump_to("01T14:10:00")
    id = first.client.post("{first.path}/replacement", one_block_json(large_block())).text_at("id")
    pass("01T14:30:00")
    shown = first.client.get("/filings/{id}")
    expect shown.text_at("status") == "late" and shown.json_at("calculation.started_at") == "null"
  })
}

test "with a whole block in by closing, an attempt that broke off doesn't slow the pace"
    with scenarios {
  with_server(() => {
    upload = begin_upload(sign_up("ann"), window_with_cap(7200), [3 * block_size])
    jump_to("01T14:00:00")
    close(upload.attempt(0, 0, "a".repeat(block_size)).connection)
    jump_to("01T14:29:00")
    expect upload.send(0, 0).status() == 200
    pass("01T14:30:00")
    shown = upload.show()
    expect shown.text_at("deadline") == march("02T07:30:17")
    expect shown.text_at("calculation.started_at") == march("01T14:29:00")
    expect shown.int_at("calculation.measured_seconds") == 60
      and shown.int_at("calculation.observed_pace") == 1092
      and shown.int_at("calculation.transfer_seconds") == 17
  })
}

test "an attempt counts if it's only saved after closing, when its client has gone" with scenarios {
  with_server(() => {
    (upload, admin) = (large_upload(), log_in("admin"))
    jump_to("01T14:29:58")
    set_disk_fault(:slow(5s))
    _ = simulate(
      only: [],
      () => tasks.all(
        () => open_window(admin),
        () => {
          wait(1s)
          close(upload.attempt(0, 0, large_block()).connection)
        },
      ),
    )

    set_disk_fault(:ok)
    wait(20s)
    expect upload.deadline() == march("02T07:47:29")
    expect upload.show().text_at("calculation.started_at") == march("01T14:29:59")
  })
}

test "first blocks that are sent at the same time race closing, and all are taken" with scenarios {
  with_server(() => {
    upload = begin_upload(sign_up("ann"), monday_window(), [500, 600, 900])
    slow = Upload { ..upload, client: upload.client.with_slow_body(5s) }
    jump_to("01T14:29:59")
    replies = simulate(only: [], () => tasks.map_index(3, file => slow.send(file, 0)))
    expect replies.all(reply => reply.status() == 200)
    expect upload.show().text_at("status") == "accepted"
      and upload.deadline() == march("02T07:30:25")
  })
}

test "an attempt counts even if the disk is full from its beginning until after closing"
    with scenarios {
  with_server(() => {
    upload = large_upload()
    set_disk_fault(:full)
    attempt = upload.attempt_large("01T14:29:20")
    pass("01T14:30:00")
    set_disk_fault(:ok)
    wait(30s)
    if each(true, false) {
      expect attempt.finish().text_at("status") == "accepted"
    } else {
      close(attempt.connection)
      wait(3s)
    }

    expect_slowest_pace(upload.show())
  })
}

test "a request that's longer than any block is refused, and isn't an attempt" with scenarios {
  with_server(() => {
    upload = large_upload()
    expect upload.send_bytes(0, 0, large_block() + "a").status() == 413
    pass("01T14:30:00")
    expect upload.show().text_at("status") == "late"
  })
}

// At the slowest pace, each of these earns five seconds.
fn declare_many(applicants: Int) -> List<Upload> {
  window = monday_window()
  var uploads = List<Upload>()
  for number in 0..applicants {
    applicant = sign_up("applicant-{number}")
    for _ in 0..20 { uploads.push(begin_upload(applicant, window, [400])) }
  }

  uploads
}

test "attempts that break off at once all count, however long the store is held up" with scenarios {
  with_server(() => {
    (uploads, admin) = (declare_many(2), log_in("admin"))
    delay = each(5s, 45s, 10m)
    jump_to("01T14:29:57")
    set_disk_fault(:slow(delay))
    _ = tasks.all(
      () => tasks.map_index(8, i => {
        wait(100ms * i)
        open_window(admin)
      }),
      () => {
        wait(1s)
        _ = tasks.map_index(
          uploads.size,
          i => close(uploads[i].attempt(0, 0, "a".repeat(400), "upload {i}", 0s).connection),
        )
        set_disk_fault(:ok)
      },
    )

    wait(delay + 1m)
    for upload in uploads { expect upload.deadline() == march("02T07:30:05") }
  })
}
