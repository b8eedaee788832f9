// These call every route, so they also cover the lists.
import server/scenarios { anonymous, wait }
import server/two_worlds
import ./samples { declaration_json }
import ./scenes { Upload, begin_upload, declare, jump_to, monday_window, sign_up, with_server }

test "another applicant can't tell that Ann has a filing, before or after closing" with scenarios {
  set_time_limit(5m)
  is_closed = each(false, true)
  two_worlds.run(with_server, worlds => {
    (window, ann, bo) = (monday_window(), sign_up("ann"), sign_up("bo"))
    jump_to("01T14:29:50")
    declared =
      worlds.secretly(owner: ann, outsiders: [bo, anonymous()], () => declare(ann, window, [5]))

    // Bo's own filing comes later, so its id would show any count of the earlier ones.
    _ = begin_upload(bo, window, [5])
    guess = Upload { client: bo, path: "/filings/{declared.text_at("id")}", sizes: [5] }
    expect guess.send(0, 0).status() == 404 and guess.send_bytes(0, 0, "?").status() == 404
    expect bo.post("{guess.path}/replacement", declaration_json([6])).status() == 404
    if is_closed { wait(15s) }
  })
}

test "another applicant can't tell that Ann's filing has been accepted" with scenarios {
  set_time_limit(5m)
  two_worlds.run(with_server, worlds => {
    (upload, bo) = (begin_upload(sign_up("ann"), monday_window(), [5]), sign_up("bo"))
    _ = worlds.secretly(owner: upload.client, outsiders: [bo, anonymous()], () => upload.send(0, 0))
    expect bo.post("{upload.path}/replacement", declaration_json([6])).status() == 404
  })
}
