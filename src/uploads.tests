// Uploads when the server or the client is slow. A scene's server never runs out of slots, so
// test/slow_transfers.py and slow/busy_closing.py try that on the built one.
import tasks
import server/scenarios { close, set_disk_fault, wait, write }
import ./samples { march }
import ./scenes {
  Attempt, Upload, begin_upload, jump_to, log_in, monday_window, open_window, sign_up, with_server,
}

// At the slowest pace, each of these earns five seconds.
fn declare_many(applicants: Int) -> List<Upload> {
  window = monday_window()
  var uploads = List<Upload>()
  for number in 0..applicants {
    applicant = sign_up("applicant-{number}")
    for _ in 0..20 { uploads.push(begin_upload(applicant, window, [400])) }
  }

  uploads
}

test "attempts that break off at once all count, however long the store is held up" with scenarios {
  with_server(() => {
    (uploads, admin) = (declare_many(2), log_in("admin"))
    delay = each(5s, 45s, 10m)
    jump_to("01T14:29:57")
    set_disk_fault(:slow(delay))
    _ = tasks.all(
      () => tasks.map_index(8, i => {
        wait(100ms * i)
        open_window(admin)
      }),
      () => {
        wait(1s)
        _ = tasks.map_index(
          uploads.size,
          i => close(uploads[i].attempt(0, 0, "a".repeat(400), "upload {i}", 0s).connection),
        )
        set_disk_fault(:ok)
      },
    )

    wait(delay + 1m)
    for upload in uploads { expect upload.deadline() == march("02T07:30:05") }
  })
}

test "a block that keeps coming is taken if it's whole by the deadline, however long it takes"
    with scenarios {
  with_server(() => {
    size = each(80, 1000)
    upload = begin_upload(sign_up("ann"), monday_window(), [size])
    jump_to("01T14:00:00")
    attempt = upload.attempt(0, 0, "a".repeat(size))

    // That's over an hour for one size, and most of the night for the other.
    for _ in 2..size {
      expect write(attempt.connection, "a", 50s).all(reply => reply.end is :gave_up)
    }

    expect Attempt { ..attempt, rest: "a" }.finish().text_at("status") == "accepted"
  })
}
