import server/scenarios { kill, start }
import ./samples { block_size, march }
import ./scenes {
  begin_upload, jump_to, log_in, monday_window, new_clerk, pass, sign_up, with_server,
}

test "the register lists a window's filings as they were declared, a page at a time"
    with scenarios {
  with_server(() => {
    (clerk, window, ann, bo) = (new_clerk("cy"), monday_window(), sign_up("ann"), sign_up("bo"))
    caught = begin_upload(bo, window, [3 * block_size])
    _ = begin_upload(ann, monday_window(), [5])
    (accepted, idle) = (begin_upload(ann, window, [5]), begin_upload(bo, window, [5]))
    accepted.send_all()
    jump_to("01T14:29:00")
    expect caught.send(0, 0).status() == 200
    pass("01T14:30:00")
    kill()
    start([])

    var from = ""
    for (upload, name, status, deadline) in [
      (caught, "bo", "extra_time", "02T07:32:31"),
      (accepted, "ann", "accepted", "01T14:30:00"),
      (idle, "bo", "late", "01T14:30:00"),
    ] {
      page = clerk.get("/windows/{window}/filings?limit=1&from={from}")
      expect page.int_at("items.size") == 1
      expect "/filings/{page.text_at("items.0.id")}" == upload.path
      expect page.text_at("items.0.applicant") == name and page.text_at("items.0.status") == status
      expect page.text_at("items.0.closing") == march("01T14:30:00")
      expect page.text_at("items.0.deadline") == march(deadline)
      expect page.json_at("items.0.calculation") == upload.show().json_at("calculation")
      expect (page.json_at("next") == "null") == (upload.path == idle.path)
      if upload.path != idle.path { from = page.text_at("next") }
    }
  })
}

test "only staff read the register, and only of a window that exists" with scenarios {
  with_server(() => {
    (admin, path) = (log_in("admin"), "/windows/{monday_window()}/filings")
    expect admin.get(path).body == `{"items":[],"next":null}`
    expect sign_up("ann").get(path).status() == 403
    expect admin.get("/windows/nowhere/filings").status() == 404
  })
}
