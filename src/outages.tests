// Recording and retracting outages, and what one does for an upload. revival.tests has those that
// meet a change of calendar.
import json
import server/scenarios { kill, start }
import ./samples { block_size, march }
import ./scenes {
  Upload, begin_upload, caught_upload, jump_to, log_in, monday_window, new_clerk, open_window, pass,
  record_outage, refusal, sign_up, with_server,
}
import ./thursday { with_window }

// At 14:20 on Thursday the 4th, Ann declares that many blocks, and sends one each minute until
// closing.
fn steady_upload(blocks: Int) -> Upload {
  (window, ann) = (open_window(log_in("admin"), "2027-03-04").text_at("id"), sign_up("ann"))
  jump_to("04T14:20:00")
  upload = begin_upload(ann, window, [blocks * block_size])
  for block in 0..10 {
    jump_to("04T14:2{block}:00")
    expect upload.send(0, block).status() == 200
  }

  pass("04T14:35:00")
  upload
}

fn Upload.expect_earned(self, transfer_seconds: Int, outage_seconds: Int, deadline: Str) {
  shown = @show()
  expect shown.int_at("calculation.measured_seconds") == 600
  expect shown.int_at("calculation.pace_used") == 1092
  expect shown.int_at("calculation.transfer_seconds") == transfer_seconds
  expect shown.int_at("calculation.outage_seconds") == outage_seconds
  expect shown.text_at("deadline") == march(deadline)
}

test "with no outage, the rest of a steady upload is timed at its pace" with scenarios {
  with_server(() => steady_upload(100).expect_earned(6752, 0, "07T09:22:32"))
}

test "an outage that blocks got through is credited on top, even once it's retracted"
    with scenarios {
  with_server(() => {
    admin = log_in("admin")
    id = record_outage(admin, "04T14:20:00", "04T14:30:00").text_at("id")
    upload = steady_upload(100)
    upload.expect_earned(6752, 600, "07T09:30:00")
    expect upload.show().json_at("calculation.is_capped") == "true"

    expect admin.delete("/outages/{id}").status() == 204
    upload.expect_earned(6752, 600, "07T09:30:00")
    jump_to("07T07:45:00")
    expect upload.send(0, 10).status() == 200
  })
}

test "an outage earns the same whether it's recorded before closing or after" with scenarios {
  with_server(() => {
    (admin, is_beforehand) = (log_in("admin"), each(true, false))
    if is_beforehand {
      expect record_outage(admin, "04T14:22:00", "04T14:24:00").status() == 201
    }

    upload = steady_upload(20)
    if not is_beforehand {
      expect record_outage(admin, "04T14:22:00", "04T14:24:00").status() == 201
    }

    upload.expect_earned(751, 120, "07T07:44:31")
    expect record_outage(admin, "07T07:35:00", "07T07:45:00").status() == 201
    upload.expect_earned(751, 720, "07T07:54:31")
  })
}

test "only staff record an outage, and it has to end after it starts" with scenarios {
  with_server(() => {
    admin = log_in("admin")
    recorded = record_outage(admin, "01T10:00:00", "01T10:30:00")
    expect recorded.status() == 201 and recorded.text_at("end") == march("01T10:30:00")
    expect record_outage(admin, "01T10:00:00", "01T10:00:00").status() == 400
    expect record_outage(sign_up("ann"), "01T10:00:00", "01T10:30:00").status() == 403
  })
}

test "an outage at either end of time does no harm" with scenarios {
  with_server(() => {
    (admin, upload) = (log_in("admin"), caught_upload(monday_window()))
    pass("01T14:30:00")
    for (from, until) in [
      ("0000-01-01T00:00:00Z", "0000-01-01T00:00:01Z"),
      ("1969-12-31T23:59:59.5Z", "1970-01-01T00:00:00.5Z"),
      ("9999-12-31T23:00:00Z", "9999-12-31T23:59:59Z"),
    ] {
      outage = json.object().put("start", from).put("end", until).put("reason", "a typo")
      expect admin.post("/outages", outage.finish()).status() == 201
    }

    expect admin.get("/outages").int_at("items.size") == 3
    expect upload.deadline() == march("02T07:32:31")
  })
}

test "anyone who's signed in can list the outages, and a clerk can retract one" with scenarios {
  with_server(() => {
    (clerk, ann) = (new_clerk("cy"), sign_up("ann"))
    id = record_outage(clerk, "01T10:00:00", "01T10:30:00").text_at("id")
    kill()
    start([])
    expect ann.get("/outages").text_at("items.0.id") == id
    expect ann.delete("/outages/{id}").status() == 403
    expect clerk.delete("/outages/{id}").status() == 204
    expect clerk.delete("/outages/{id}").status() == 404
    expect ann.get("/outages").int_at("items.size") == 0
  })
}

test "outages that are recorded afterward revive a late upload, once and up to the cap"
    with scenarios {
  with_server(() => {
    (clerk, upload) = (new_clerk("cy"), caught_upload(monday_window()))
    pass("02T08:00:00")
    expect upload.show().text_at("status") == "late"
    _ = record_outage(clerk, "02T07:00:00", "02T08:00:00")
    id = record_outage(clerk, "02T07:45:00", "02T08:10:00").text_at("id")
    expect clerk.delete("/outages/{id}").status() == 204
    expect upload.deadline() == march("02T08:12:31") and upload.send(0, 1).status() == 200

    _ = record_outage(clerk, "02T07:45:00", "09T00:00:00")
    expect upload.deadline() == march("02T09:30:00")
    expect upload.show().json_at("calculation.is_capped") == "true"
  })
}

test "an outage lasts at most 90 days" with scenarios {
  with_window(scene => {
    outage = `{"start": "2027-03-02T00:00:00+03:00", "end": "END", "reason": "a flood"}`
    longest = scene.carl.post("/outages", outage.replace("END", "2027-05-31T00:00:00+03:00"))
    expect longest.status() == 201
    refused = scene.carl.post("/outages", outage.replace("END", "2027-05-31T00:00:01+03:00"))
    expect refusal(refused) == (400, "bad_outage")

    listed = scene.ann.get("/outages")
    expect listed.int_at("items.size") == 1 and listed.json_at("items.0") == longest.body
  })
}
