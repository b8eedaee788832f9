// Staff can read every filing and record outages, so nobody files while they're staff.
import tasks
import server/scenarios { stored_rows, wait }
import ./samples { declaration_json }
import ./scenes {
  begin_upload, declare, id_of, log_in, monday_window, new_clerk, pass, record_outage, sign_up,
  with_server,
}

test "a clerk or an admin who declares is refused, and nothing is saved" with scenarios {
  with_server(() => {
    window = monday_window()
    for staff in [log_in("admin"), new_clerk("bob")] {
      for path in ["/windows/{window}/filings", "/filings/any/replacement"] {
        refused = staff.post(path, declaration_json([5]))
        expect refused.status() == 403 and refused.text_at("error") == "forbidden"
      }
    }

    expect stored_rows("filings").is_empty() and stored_rows("declarations").is_empty()
  })
}

test "a dismissed clerk may file, and can be a clerk again once that's accepted" with scenarios {
  with_server(() => {
    (admin, bob, path) = (log_in("admin"), new_clerk("bob"), "/clerks/{id_of("bob")}")
    expect admin.delete(path).status() == 204
    upload = begin_upload(bob, monday_window(), [5])

    refused = admin.put(path, "")
    expect refused.status() == 409 and refused.text_at("error") == "has_filings"
    upload.send_all()
    expect admin.put(path, "").status() == 204
  })
}

test "a late filing bars its applicant from being a clerk until it's withdrawn" with scenarios {
  with_server(() => {
    (admin, upload) = (log_in("admin"), begin_upload(sign_up("ann"), monday_window(), [5]))
    pass("01T14:30:00")
    expect upload.show().text_at("status") == "late"
    expect admin.put("/clerks/{id_of("ann")}", "").status() == 409
    expect upload.client.delete(upload.path).status() == 204
    expect admin.put("/clerks/{id_of("ann")}", "").status() == 204
  })
}

test "a declaration that's on its way as its sender is made a clerk is refused" with scenarios {
  with_server(() => {
    (admin, ann, window) = (log_in("admin"), sign_up("ann"), monday_window())
    (declared, appointed) = simulate(
      only: [],
      () => tasks.all(
        () => declare(ann.with_slow_body(10s), window, [5]).status(),
        () => {
          wait(5s)
          admin.put("/clerks/{id_of("ann")}", "").status()
        },
      ),
    )

    expect (declared, appointed) == (403, 204)
  })
}

test "of a declaration and an appointment at the same time, just one succeeds" with scenarios {
  with_server(() => {
    (admin, ann, window) = (log_in("admin"), sign_up("ann"), monday_window())
    path = "/clerks/{id_of("ann")}"
    statuses = simulate(
      only: [],
      () => tasks.all(() => declare(ann, window, [5]).status(), () => admin.put(path, "").status()),
    )

    expect statuses is (201, 409) | (403, 204)
  })
}

test "only an admin appoints and dismisses clerks" with scenarios {
  with_server(() => {
    (admin, clerk, ann) = (log_in("admin"), new_clerk("cy"), sign_up("ann"))
    for outsider in [ann, clerk] {
      expect outsider.put("/clerks/{id_of("ann")}", "").status() == 403
    }

    expect admin.put("/clerks/nobody", "").status() == 404
    expect admin.delete("/clerks/{id_of("admin")}").status() == 403
    expect admin.delete("/clerks/{id_of("cy")}").status() == 204
    expect record_outage(clerk, "01T10:00:00", "01T10:30:00").status() == 403
  })
}
