// Declaring, replacing and withdrawing a filing, and the quotas.
import tasks
import server/scenarios { becomes_true, count_files_containing, wait }
import ./samples { block_size, declaration_json, huge_file_json, march, ramadan_json }
import ./scenes { Upload, begin_upload, jump_to, log_in, monday_window, pass, sign_up, with_server }

test "an applicant declares files until closing, and only they and staff see that" with scenarios {
  with_server(() => {
    (window, ann, bo) = (monday_window(), sign_up("ann"), sign_up("bo"))
    jump_to("01T14:29:58")
    declared = scenes.declare(ann, window, [block_size + 1, 5])
    expect declared.status() == 201 and declared.text_at("deadline") == march("01T14:30:00")
    expect declared.json_at("files.0.missing_blocks") == "[0,1]"

    path = "/filings/{declared.text_at("id")}"
    expect ann.get(path).body == declared.body and log_in("admin").get(path).body == declared.body
    expect bo.get(path).status() == 404
    expect ann.get("/filings").int_at("items.size") == 1
      and bo.get("/filings").int_at("items.size") == 0

    expect scenes.declare(ann, "nowhere", [5]).status() == 404
    jump_to("01T14:30:00")
    expect scenes.declare(ann, window, [5]).text_at("error") == "closed"
  })
}

test "a declaration or a replacement is refused if a file's name can't be saved" with scenarios {
  with_server(() => {
    window = monday_window()
    upload = begin_upload(sign_up("ann"), window, [5, 6])
    expect upload.send(0, 0).status() == 200
    before = (upload.show().body, upload.client.get("/filings").body)
    path = each("/windows/{window}/filings", "{upload.path}/replacement")
    for name in ["../a", ".", ".."] {
      refused = upload.client.post(path, declaration_json([5, 6]).replace("file-1", name))
      expect refused.status() == 400 and refused.text_at("field") == "files[1].name"
    }

    expect (upload.show().body, upload.client.get("/filings").body) == before
    dotted = declaration_json([5, 6]).replace("file-0", "...").replace("file-1", ".a")
    expect upload.client.post(path, dotted).status() == 201
  })
}

test "an applicant may have twenty unfinished filings" with scenarios {
  with_server(() => {
    (window, ann) = (monday_window(), sign_up("ann"))
    for _ in 0..20 { expect scenes.declare(ann, window, [5]).status() == 201 }
    expect scenes.declare(ann, window, [5]).text_at("error") == "over_quota"
    expect scenes.declare(sign_up("bo"), window, [5]).status() == 201
  })
}

test "an applicant may have 128 GiB in all" with scenarios {
  with_server(() => {
    (window, ann) = (monday_window(), sign_up("ann"))
    for _ in 0..4 {
      expect ann.post("/windows/{window}/filings", huge_file_json()).status() == 201
    }

    expect scenes.declare(ann, window, [1]).text_at("error") == "over_quota"
  })
}

test "an applicant withdraws an unfinished filing, and its blocks leave the disk" with scenarios {
  with_server(() => {
    (window, ann) = (monday_window(), sign_up("ann"))
    (kept, dropped) = (begin_upload(ann, window, [5]), begin_upload(ann, window, [5, 90]))
    expect kept.send(0, 0).status() == 200 and dropped.send(1, 0).status() == 200
    expect ann.delete(kept.path).text_at("error") == "accepted"
    expect log_in("admin").delete(dropped.path).status() == 404
    expect count_files_containing("i".repeat(90)) == 1

    expect ann.delete(dropped.path).status() == 204 and dropped.show().status() == 404
    expect becomes_true(10s, () => count_files_containing("i".repeat(90)) == 0)
    expect ann.get("{kept.path}/files/0").bytes() == kept.contents(0)
  })
}

test "a last block that races a withdrawal is either filed or gone" with scenarios {
  with_server(() => {
    upload = begin_upload(sign_up("ann"), monday_window(), [90])
    slow = Upload { ..upload, client: upload.client.with_slow_body(each(0s, 5s)) }
    (sent, withdrawn) = simulate(
      only: [],
      () => tasks.all(
        () => slow.send(0, 0).status(),
        () => upload.client.delete(upload.path).status(),
      ),
    )

    wait(10s)
    expect (sent, withdrawn, count_files_containing("a".repeat(90))) is (200, 409, 1)
      | (404, 204, 0)
  })
}

test "a declaration can be replaced until the applicant's own closing, and not after"
    with scenarios {
  with_server(() => {
    first = begin_upload(sign_up("ann"), monday_window(), [5])
    expect log_in("admin").put("/calendar", ramadan_json()).status() == 200
    jump_to("01T14:15:00")
    replaced = first.client.post("{first.path}/replacement", declaration_json([6, 7]))
    expect replaced.text_at("deadline") == march("01T14:30:00") and first.show().status() == 404

    second = Upload { ..first, path: "/filings/{replaced.text_at("id")}", sizes: [6, 7] }
    expect second.send(0, 0).status() == 200
    pass("01T14:30:00")
    expect second.client.post("{second.path}/replacement", declaration_json([5])).text_at("error")
      == "closed"
    expect second.send(1, 0).text_at("status") == "accepted"
    expect second.client.get("{second.path}/files/0").bytes() == second.contents(0)
  })
}
