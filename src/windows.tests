// Making a window. corrections.tests changes one, and tenders.tests seals one.
import server/scenarios
import ./samples { march }
import ./scenes { log_in, new_clerk, open_window, sign_up, with_server }

test "a window closes with the office, and can't be opened after that" with scenarios {
  with_server(() => {
    admin = log_in("admin")
    expect open_window(new_clerk("cy")).status() == 403
    expect open_window(admin, "2027-02-28").status() == 409
    expect open_window(admin, "2027-03-05").text_at("closing") == march("07T14:30:00")
    expect sign_up("ann").get("/windows").int_at("items.size") == 1
  })
}
