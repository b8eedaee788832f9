// Sessions. invitations.tests has sign-up, and staff.tests has roles.
import server/scenarios
import ./scenes { log_in, sign_up, with_server }

test "logging out ends that session, and no other" with scenarios {
  with_server(() => {
    (ended, kept) = (sign_up("ann"), log_in("ann"))
    expect ended.post("/logout", "").status() == 204
    expect ended.get("/filings").status() == 401 and kept.get("/filings").status() == 200
  })
}
