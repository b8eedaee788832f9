// What the disk holds after failures.
import server/scenarios {
  close, count_files_containing, kill, power_loss, set_disk_fault, start, wait, write,
}
import ./scenes {
  Attempt, Upload, begin_one_block, begin_upload, jump_to, monday_window, pass, sign_up,
  with_server,
}

// A later block finds its folders there, so only the first can show that they're safe too.
test "whatever fails as the server's first block is saved, it outlasts a power cut once it's taken"
    with scenarios {
  with_server(() => {
    upload = begin_upload(sign_up("ann"), monday_window(), [5])
    reply = simulate(() => upload.send(0, 0))
    if reply.end is not :status(200) { expect upload.send(0, 0).status() == 200 }

    power_loss()
    start([])
    expect upload.client.get("{upload.path}/files/0").bytes() == upload.contents(0)
  })
}

// Its one block is large enough to reach the disk while the rest is still on its way.
fn long_upload() -> Upload {
  (window, ann) = (monday_window(), sign_up("ann"))
  begin_one_block(ann, window, long_block("a"))
}

fn long_block(letter: Str) -> Text { letter.repeat(300_000) }

// Sends all but the last byte.
fn Upload.nearly_send(self, body: Str, connection: Str = "upload") -> Attempt {
  attempt = @attempt(0, 0, body, connection)
  _ = write(connection, attempt.rest[1..], 1s)
  Attempt { connection, rest: attempt.rest[..1] }
}

test "wrong bytes never replace a block, whether they're sent beside it or after it"
    with scenarios {
  with_server(() => {
    upload = long_upload()
    (wrong, broken) =
      (upload.nearly_send(long_block("b")), upload.nearly_send(long_block("b"), "2"))
    expect upload.send_bytes(0, 0, long_block("a")).text_at("status") == "accepted"
    expect wrong.finish().text_at("error") == "mismatch"
    close(broken.connection)
    expect upload.send_bytes(0, 0, long_block("b")).text_at("error") == "mismatch"

    expect upload.client.get("{upload.path}/files/0").body == long_block("a")
    expect count_files_containing("b".repeat(90)) == 0
  })
}

test "what a kill leaves of a block is gone after the next start" with scenarios {
  with_server(() => {
    upload = long_upload()
    _ = upload.nearly_send(long_block("b"))
    kill()
    expect count_files_containing("b".repeat(90)) == 1
    start([])
    expect count_files_containing("b".repeat(90)) == 0
    expect upload.send_bytes(0, 0, long_block("a")).text_at("status") == "accepted"
  })
}

test "an attempt counts even if a full disk had no room for it or for its block" with scenarios {
  with_server(() => {
    upload = long_upload()
    jump_to("01T14:29:20")
    set_disk_fault(:full)
    attempt = upload.nearly_send(long_block("a"))
    pass("01T14:30:00")
    set_disk_fault(:ok)
    wait(30s)
    expect attempt.finish().status() == 507
    expect upload.send_bytes(0, 0, long_block("a")).text_at("status") == "accepted"
  })
}

test "whatever fails, a block that ends after its filing was withdrawn doesn't stay on the disk"
    with scenarios {
  with_server(() => {
    upload = begin_upload(sign_up("ann"), monday_window(), [90])
    attempt = upload.attempt(0, 0, "a".repeat(90))
    expect upload.client.delete(upload.path).status() == 204
    wait(5s)
    _ = simulate(() => write(attempt.connection, attempt.rest, 5s))

    // A draft is only sure to be gone after a start.
    kill()
    start([])
    wait(1h)
    expect count_files_containing("a".repeat(90)) == 0
  })
}
