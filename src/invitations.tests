import server/scenarios { anonymous, checkpoint, count_writes_containing }
import ./samples { march }
import ./scenes { jump_to, log_in, new_clerk, sign_up, with_server }

test "only an admin makes an invitation, which lasts 14 days" with scenarios {
  with_server(() => {
    expect anonymous().post("/invitations", "").status() == 401
    for outsider in [sign_up("ann"), new_clerk("cy")] {
      expect outsider.post("/invitations", "").status() == 403
    }

    admin = log_in("admin")
    jump_to("01T13:00:00")
    made = admin.post("/invitations", "")
    expect made.status() == 201 and made.text_at("expires_at") == march("15T13:00:00")
    expect admin.post("/invitations", "").text_at("code") != made.text_at("code")
  })
}

test "a code is neither saved nor logged" with scenarios {
  with_server(() => {
    (admin, since) = (log_in("admin").with_header("idempotency-key", "a"), checkpoint())
    code = admin.post("/invitations", "").text_at("code")
    expect count_writes_containing(code) == 0 and since.places_reached(code).is_empty()
  })
}
