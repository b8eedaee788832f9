// Setting the calendar, and what a new one does to windows and deadlines.
import tasks
import server/scenarios
import ./samples { calendar_json, holiday, march, ramadan_json }
import ./scenes {
  begin_upload, caught_upload, jump_to, log_in, monday_window, new_clerk, open_window, pass,
  record_outage, sign_up, with_server,
}
import ./thursday { with_window }

test "an admin sets the calendar, and each version can still be read" with scenarios {
  with_server(() => {
    (admin, ann) = (log_in("admin"), sign_up("ann"))
    expect new_clerk("cy").put("/calendar", ramadan_json()).status() == 403
    expect admin.put("/calendar", ramadan_json(closes: "09:00")).status() == 400
    expect admin.put("/calendar", ramadan_json()).int_at("version") == 1
    expect ann.get("/calendar").text_at("calendar.seasons.0.name") == "Ramadan"
    expect ann.get("/calendar?version=0").int_at("calendar.seasons.size") == 0
    expect ann.get("/calendar?version=2").status() == 404
  })
}

test "a window follows the calendar, which neither reopens it nor closes it at once"
    with scenarios {
  with_server(() => {
    admin = log_in("admin")
    path = "/windows/{open_window(admin).text_at("id")}"
    for (now, closes, closing) in [
      ("01T12:30:00", "14:00", "01T14:00:00"),
      ("01T12:30:00", "12:00", "01T14:00:00"),
      ("01T12:30:00", "15:00", "01T15:00:00"),
      ("01T15:00:00", "16:00", "01T15:00:00"),
    ] {
      jump_to(now)
      expect admin.put("/calendar", ramadan_json(closes: closes)).status() == 200
      expect admin.get(path).text_at("closing") == march(closing)
    }
  })
}

test "shorter hours bind only those who haven't declared, and a holiday moves everyone"
    with scenarios {
  with_server(() => {
    (admin, window) = (log_in("admin"), monday_window())
    early = begin_upload(sign_up("ann"), window, [5])
    expect admin.put("/calendar", ramadan_json()).status() == 200
    later = begin_upload(sign_up("bo"), window, [5])
    expect early.deadline() == march("01T14:30:00") and later.deadline() == march("01T14:00:00")

    for calendar in [ramadan_json(eid_first: "2027-03-01"), ramadan_json()] {
      expect admin.put("/calendar", calendar).status() == 200
      expect early.deadline() == march("14T14:30:00") and later.deadline() == march("14T14:30:00")
    }

    pass("14T14:29:00")
    expect later.send(0, 0).text_at("status") == "accepted"
  })
}

test "a new calendar can postpone extra time, and can't bring it forward" with scenarios {
  with_server(() => {
    upload = caught_upload(monday_window())
    pass("01T14:30:00")
    for opens in ["10:00", "06:00"] {
      expect log_in("admin").put("/calendar", ramadan_json(opens: opens)).status() == 200
      expect upload.deadline() == march("02T10:02:31")
    }
  })
}

test "a block, a calendar and an outage that meet at closing agree on the deadline" with scenarios {
  with_server(() => {
    (admin, upload) = (log_in("admin"), caught_upload(monday_window()))
    jump_to("01T14:30:00")
    (sent, _, _) = simulate(
      only: [],
      () => tasks.all(
        () => upload.send(0, 1),
        () => admin.put("/calendar", ramadan_json()),
        () => record_outage(admin, "01T13:00:00", "01T13:10:00"),
      ),
    )

    expect sent.text_at("deadline") <= upload.deadline()
    expect upload.deadline() == march("02T10:12:31")
  })
}

test "holidays that follow one another can move a closing by more than 60 days" with scenarios {
  with_window(scene => {
    upload = begin_upload(scene.ann, scene.window, [5, 6])
    expect upload.send(0, 0).status() == 200
    holidays = [holiday("2027-03-04", "2027-05-02"), holiday("2027-05-03", "2027-07-01")]
    expect scene.admin.put("/calendar", calendar_json(holidays: holidays)).status() == 200
    for shown in [scene.show(), upload.show()] {
      expect shown.text_at("closing") == "2027-07-04T14:30:00+03:00"
    }
  })
}
