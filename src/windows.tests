// Making a window. corrections.tests changes one, and tenders.tests seals one.
import json
import server/scenarios
import ./samples { march }
import ./scenes { log_in, new_clerk, open_window, sign_up, with_server }

test "a window closes with the office, and can't be opened after that" with scenarios {
  with_server(() => {
    admin = log_in("admin")
    expect open_window(new_clerk("cy")).status() == 403
    expect open_window(admin, "2027-02-28").status() == 409
    expect open_window(admin, "2027-03-05").text_at("closing") == march("07T14:30:00")
    expect sign_up("ann").get("/windows").int_at("items.size") == 1
  })
}

test "a policy is taken at each end of its limits, and refused just beyond them" with scenarios {
  with_server(() => {
    admin = log_in("admin")
    for (cap, margin, pace, status) in [
      (86_400, 1000, 1_073_741_824, 201),
      (86_401, 1000, 1_073_741_824, 400),
      (86_400, 1001, 1_073_741_824, 400),
      (86_400, 1000, 1_073_741_825, 400),
      (0, 0, 1, 201),
      (-1, 0, 1, 400),
      (0, -1, 1, 400),
      (0, 0, 0, 400),
    ] {
      policy = json.object()
        .put("cap_seconds", cap)
        .put("margin_percent", margin)
        .put("slowest_pace", pace)
      window =
        json.object().put("title", "Licences").put("due_on", "2027-03-04").object("policy", policy)
      expect admin.post("/windows", window.finish()).status() == status
    }
  })
}
