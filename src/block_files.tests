// What the disk holds after failures.
import server/scenarios { power_loss, start }
import ./scenes { begin_upload, monday_window, sign_up, with_server }

// A later block finds its folders there, so only the first can show that they're safe too.
test "whatever fails as the server's first block is saved, it outlasts a power cut once it's taken"
    with scenarios {
  with_server(() => {
    upload = begin_upload(sign_up("ann"), monday_window(), [5])
    reply = simulate(() => upload.send(0, 0))
    if reply.end is not :status(200) { expect upload.send(0, 0).status() == 200 }

    power_loss()
    start([])
    expect upload.client.get("{upload.path}/files/0").bytes() == upload.contents(0)
  })
}
