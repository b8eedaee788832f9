// Receipts, and the clerks' list of accepted filings.
import json
import server/scenarios { power_loss, start, wait }
import ./samples { declaration_json, march, ramadan_json }
import ./scenes {
  begin_upload, caught_upload, log_in, monday_window, new_clerk, pass, record_outage, sign_up,
  with_server,
}

test "a receipt shows the calculation, and nothing changes it afterward" with scenarios {
  with_server(() => {
    (admin, upload) = (log_in("admin"), caught_upload(monday_window()))
    _ = record_outage(admin, "01T14:29:10", "01T14:29:30")
    _ = record_outage(admin, "01T14:29:20", "01T14:29:40")
    pass("01T14:40:00")
    expect upload.receipt().text_at("error") == "not_accepted"
    promised = upload.show().json_at("calculation")
    expect upload.send(0, 1).status() == 200 and upload.send(0, 2).status() == 200

    receipt = upload.receipt()
    expect receipt.text_at("applicant") == "ann"
      and receipt.text_at("accepted_at") == march("01T14:40:03")
    expect receipt.text_at("deadline") == march("02T07:33:01")
    expect receipt.json_at("declaration") == declaration_json(upload.sizes)
    expect receipt.json_at("calculation") == promised
    expect promised == json.encode(
      json.parse(`
        {
          "policy": {"cap_seconds": 7200, "margin_percent": 25, "slowest_pace": 100},
          "calendar_version": 0,
          "started_at": "2027-03-01T14:29:00+03:00",
          "received_bytes_at_closing": 65536,
          "remaining_bytes_at_closing": 131072,
          "measured_seconds": 60,
          "observed_pace": 1092,
          "pace_used": 1092,
          "transfer_seconds": 151,
          "outages": [
            {"start": "2027-03-01T14:29:10+03:00", "end": "2027-03-01T14:29:30+03:00", "seconds": 20},
            {"start": "2027-03-01T14:29:30+03:00", "end": "2027-03-01T14:29:40+03:00", "seconds": 10}
          ],
          "outage_seconds": 30,
          "is_capped": false,
          "extra_seconds": 181,
          "closed_seconds": 61200
        }
        `)
        .root()
        .tree()
    )

    expect admin.put("/calendar", ramadan_json()).status() == 200
    expect record_outage(admin, "01T13:00:00", "01T14:00:00").status() == 201
    power_loss()
    start([])
    expect admin.get("{upload.path}/receipt").body == receipt.body
    expect sign_up("bo").get("{upload.path}/receipt").status() == 404
  })
}

test "clerks list a window's accepted filings, in the order that they were accepted"
    with scenarios {
  with_server(() => {
    (clerk, window) = (new_clerk("cy"), monday_window())
    [ann, bo, _] = ["ann", "bo", "di"].map(name => begin_upload(sign_up(name), window, [5]))
      else panic("there are three")
    for upload in [bo, ann, begin_upload(ann.client, monday_window(), [5])] {
      expect upload.send(0, 0).status() == 200
      wait(1s)
    }

    first = clerk.get("/windows/{window}/accepted?limit=1")
    rest = clerk.get("/windows/{window}/accepted?from={first.text_at("next")}")
    expect first.text_at("items.0.applicant") == "bo" and rest.text_at("items.0.applicant") == "ann"
    expect rest.int_at("items.size") == 1
    expect clerk.get("{ann.path}/receipt").json_at("calculation") == "null"
    expect ann.client.get("/windows/{window}/accepted").status() == 403
  })
}
