// Downloading an accepted file, whole or in part.
import server/scenarios
import ./samples { block_size }
import ./scenes { begin_upload, monday_window, new_clerk, sign_up, with_server }
import ./thursday { with_window }

test "clerks download a file once its whole filing is accepted" with scenarios {
  with_server(() => {
    clerk = new_clerk("cy")
    upload = begin_upload(sign_up("ann"), monday_window(), [5, 2 * block_size + 1])
    expect upload.send(0, 0).status() == 200
    expect clerk.get("{upload.path}/files/0").text_at("error") == "not_accepted"
    upload.send_all()
    for file in 0..2 {
      downloaded = clerk.get("{upload.path}/files/{file}")
      expect downloaded.bytes() == upload.contents(file)
      expect downloaded.header("content-disposition").contains("file-{file}")
    }

    expect clerk.get("{upload.path}/files/2").status() == 404
    expect upload.client.get("{upload.path}/files/0").status() == 200
    expect sign_up("bo").get("{upload.path}/files/0").status() == 404
  })
}

test "a download resumes from any byte" with scenarios {
  with_server(() => {
    size = 2 * block_size + 1
    upload = begin_upload(sign_up("ann"), monday_window(), [size])
    upload.send_all()
    path = "{upload.path}/files/0"
    client = upload.client.with_header("if-range", upload.client.get(path).header("etag"))
    for (first, upto) in [(0, 1), (3, block_size), (block_size - 1, size), (size - 1, size)] {
      part = client.with_header("range", "bytes={first}-{upto - 1}").get(path)
      expect part.status() == 206 and part.bytes() == upload.contents(0)[first..upto]
    }

    expect client.with_header("range", "bytes={size}-").get(path).status() == 416
  })
}

test "an ETag stands for one file, and only to those who may see it" with scenarios {
  with_window(scene => {
    (first, other) =
      (begin_upload(scene.ann, scene.window, [5]), begin_upload(scene.ann, scene.window, [5]))
    for upload in [first, other] { upload.send_all() }

    path = "{first.path}/files/0"
    etag = scene.carl.get(path).header("etag")
    expect scene.carl.with_header("if-none-match", etag).get(path).status() == 304
    expect scene.bob.with_header("if-none-match", etag).get(path).status() == 404

    other_etag = scene.carl.get("{other.path}/files/0").header("etag")
    whole =
      scene.carl.with_header("range", "bytes=1-2").with_header("if-range", other_etag).get(path)
    expect whole.status() == 200 and whole.bytes() == first.contents(0)
  })
}
