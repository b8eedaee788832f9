// Sending blocks: which are taken, until when, and what a restart keeps.
import tasks
import server/scenarios { write }
import ./scenes { Attempt, begin_upload, jump_to, monday_window, sign_up, with_server }

test "a block that keeps coming is taken if it's whole by the deadline, however long it takes"
    with scenarios {
  with_server(() => {
    size = each(80, 1000)
    upload = begin_upload(sign_up("ann"), monday_window(), [size])
    jump_to("01T14:00:00")
    attempt = upload.attempt(0, 0, "a".repeat(size))

    // That's over an hour for one size, and most of the night for the other.
    for _ in 2..size {
      expect write(attempt.connection, "a", 50s).all(reply => reply.end is :gave_up)
    }

    expect Attempt { ..attempt, rest: "a" }.finish().text_at("status") == "accepted"
  })
}
