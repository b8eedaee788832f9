// Corrections to a window's title and due date.
import json
import tasks
import server/scenarios { Reply, kill, power_loss, start, wait }
import ./samples { block_size, calendar_json, declaration_json, holiday, march }
import ./scenes { begin_upload, declare, jump_to, open_window, refusal }
import ./thursday { Scene, thursday_window, with_window }

fn Scene.correct(self, body: Str) -> Reply { @admin.patch(@path(), body) }

fn Scene.retitle(self, title: Str) -> Reply { @correct(json.object().put("title", title).finish()) }

fn Scene.make_due(self, due_on: Str) -> Reply {
  @correct(json.object().put("due_on", due_on).finish())
}

test "a corrected title is shown from then on, and the rest of the window stays" with scenarios {
  with_window(is_sealed: each(false, true), scene => {
    expected = scene.show().body.replace("Licences", "Permits")
    corrected = scene.retitle("Permits")
    expect corrected.status() == 200 and corrected.body == expected

    kill()
    start([])
    expect scene.show().body == expected
    expect scene.ann.get("/windows").text_at("items.0.title") == "Permits"
    upload = begin_upload(scene.ann, scene.window, [5])
    upload.send_all()
    expect upload.receipt().text_at("window_title") == "Permits"
  })
}

test "a receipt keeps the title that it was issued with, even within one second" with scenarios {
  with_window(is_sealed: each(false, true), scene => {
    (first, second) =
      (begin_upload(scene.ann, scene.window, [5]), begin_upload(scene.bob, scene.window, [5]))
    var receipts = List<Text>()
    for (upload, issued_as, next) in [(first, "Licences", "B"), (second, "B", "C")] {
      jump_to("02T10:00:00")
      upload.send_all()
      expect upload.receipt().text_at("window_title") == issued_as
      receipts.push(upload.receipt().body)
      expect scene.retitle(next).status() == 200
    }

    // Nor does it change if a block is sent again, or if the bid is superseded.
    second.send_all()
    _ = scene.ann.post("{first.path}/replacement", declaration_json([6]))
    power_loss()
    start([])
    expect [first.receipt().body, second.receipt().body] == receipts
  })
}

test "after closing and after the opening, only the title can be corrected" with scenarios {
  is_sealed = each(false, true)
  with_window(is_sealed, scene => {
    jump_to("04T14:30:00")
    if is_sealed { expect scene.open().status() == 201 }

    expect refusal(scene.make_due("2027-03-11")) == (409, "closed")
    expect scene.retitle("Permits").text_at("closing") == march("04T14:30:00")
    expect scene.show().text_at("title") == "Permits"
    expect refusal(declare(scene.bob, scene.window, [5])) == (409, "closed")
  })
}

test "a correction is refused unless it's an admin's and is valid, and then changes nothing"
    with scenarios {
  with_window(scene => {
    upload = begin_upload(scene.ann, scene.window, [5])
    before = (scene.show().body, upload.show().body)
    for outsider in [scene.ann, scene.carl] {
      expect outsider.patch(scene.path(), `{"title": "a"}`).status() == 403
      expect outsider.patch(scene.path(), `{"due_on": "2027-03-11"}`).status() == 403
    }

    expect scene.admin.patch("/windows/nowhere", `{"title": "a"}`).status() == 404
    expect scene.retitle("a".repeat(201)).status() == 400
    for body in [
      `{}`,
      `{"title": ""}`,
      `{"title": null}`,
      `{"title": null, "due_on": "2027-03-11"}`,
      `{"title": "", "due_on": "2027-03-11"}`,
      `{"title": "a", "due_on": null}`,
      `{"title": "a", "due_on": ""}`,
      `{"due_on": "2027-04-31"}`,
      `{"due_on": "2201-01-01"}`,
      `{"title": "a", "sealed": true}`,
      `{"title": "a", "policy": {"cap_seconds": 1, "margin_percent": 1, "slowest_pace": 1}}`,
    ] {
      expect scene.correct(body).status() == 400
    }

    expect refusal(scene.correct(`{"title": "a", "due_on": "2027-03-01"}`)) == (409, "closed")
    expect (scene.show().body, upload.show().body) == before
  })
}

test "an extension reaches an upload at once, and keeps its blocks" with scenarios {
  with_window(scene => {
    upload = begin_upload(scene.ann, scene.window, [2 * block_size])
    elsewhere = begin_upload(scene.ann, thursday_window(scene.admin), [5])
    expect upload.send(0, 0).status() == 200
    jump_to("02T10:00:00")
    sunday = march("07T14:30:00")
    corrected = scene.correct(`{"title": "Permits", "due_on": "2027-03-05"}`)
    expect corrected.text_at("closing") == sunday and upload.show().text_at("closing") == sunday
    expect elsewhere.deadline() == march("04T14:30:00")

    power_loss()
    start([])
    jump_to("04T15:00:00")
    wait(3s)
    expect upload.show().text_at("status") == "uploading"
    expect upload.show().json_at("files.0.missing_blocks") == "[1]"
    expect declare(scene.bob, scene.window, [5]).status() == 201

    jump_to("07T14:00:00")
    expect upload.send(0, 1).status() == 200
    receipt = upload.receipt()
    expect receipt.text_at("window_title") == "Permits"
    expect receipt.text_at("closing") == sunday and receipt.json_at("calculation") == "null"
  })
}

test "extra time is calculated from the new closing" with scenarios {
  with_window(scene => {
    upload = scene.broken_upload(scene.ann)
    expect scene.make_due("2027-03-11").text_at("title") == "Licences"
    jump_to("11T14:31:00")
    wait(3s)
    expect upload.show().text_at("status") == "extra_time"
    expect upload.deadline() == march("14T07:32:00")
    expect upload.show().int_at("calculation.extra_seconds") == 120
  })
}

test "an earlier due date closes the window to those who haven't declared" with scenarios {
  with_window(scene => {
    expect scene.make_due("2027-03-03").text_at("closing") == march("03T14:30:00")
    jump_to("03T14:30:00")
    expect refusal(declare(scene.bob, scene.window, [5])) == (409, "closed")
  })
}

test "an earlier due date takes no time from whoever has declared" with scenarios {
  with_window(is_sealed: true, scene => {
    upload = begin_upload(scene.ann, scene.window, [5])
    for due_on in ["2027-03-11", "2027-03-03", "2027-03-04"] {
      expect scene.make_due(due_on).status() == 200
      expect upload.deadline() == march("11T14:30:00")
    }

    jump_to("11T14:29:59")
    expect refusal(scene.make_due("2027-03-18")) == (409, "closed")
    expect refusal(scene.open()) == (409, "still_open")
    expect upload.send(0, 0).text_at("status") == "accepted"
  })
}

test "a due date may be any day whose closing is still to come" with scenarios {
  with_window(scene => {
    distant = Scene { ..scene, window: open_window(scene.admin, "2200-11-01").text_at("id") }
    expect distant.make_due("2200-12-31").text_at("closing") == "2200-12-31T14:30:00+03:00"
    expect scene.make_due("2027-03-11").status() == 200
    jump_to("02T14:30:00")
    expect refusal(scene.make_due("2027-03-02")) == (409, "closed")

    // That Friday has passed, but its closing hasn't.
    jump_to("07T14:29:59")
    expect scene.make_due("2027-03-05").text_at("closing") == march("07T14:30:00")
  })
}

test "a due date moves at most 60 days later at a time" with scenarios {
  with_window(is_sealed: each(false, true), scene => {
    upload = begin_upload(scene.bob, scene.window, [5])
    before = (scene.show().body, upload.show().body)
    expect refusal(scene.make_due("2028-03-09")) == (409, "too_far")
    expect refusal(scene.correct(`{"title": "a", "due_on": "2027-05-04"}`)) == (409, "too_far")
    expect (scene.show().body, upload.show().body) == before

    for due_on in ["2027-05-03", "2027-07-02", "2027-03-11"] {
      expect scene.make_due(due_on).status() == 200
    }

    expect upload.show().text_at("closing") == "2027-07-04T14:30:00+03:00"
    jump_to("11T14:30:00")
    expect refusal(scene.make_due("2028-03-09")) == (409, "closed")
  })
}

fn Scene.send_holiday(self, first: Str, last: Str) -> Reply {
  @admin.put("/calendar", calendar_json(holidays: [holiday(first, last)]))
}

fn Scene.set_holiday(self, day: Str) { expect @send_holiday(day, day).status() == 200 }

test "a new calendar's holiday lasts at most 60 days" with scenarios {
  with_window(scene => {
    upload = begin_upload(scene.bob, scene.window, [5])
    before = (scene.show().body, upload.show().body, scene.ann.get("/calendar").body)
    for last in ["2027-05-03", "2028-03-03"] {
      expect refusal(scene.send_holiday("2027-03-04", last)) == (400, "bad_request")
    }

    expect (scene.show().body, upload.show().body, scene.ann.get("/calendar").body) == before
    expect scene.send_holiday("2027-03-04", "2027-05-02").status() == 200
    expect scene.show().text_at("closing") == "2027-05-03T14:30:00+03:00"
  })
}

test "a new due date follows the latest calendar, and later ones" with scenarios {
  with_window(scene => {
    is_holiday_first = each(false, true)
    if is_holiday_first { scene.set_holiday("2027-03-11") }
    expect scene.make_due("2027-03-11").status() == 200
    if not is_holiday_first { scene.set_holiday("2027-03-11") }
    expect scene.show().text_at("due_on") == "2027-03-11"
    expect scene.show().text_at("closing") == march("14T14:30:00")
  })
}

test "a new title leaves a closing that the latest calendar couldn't move" with scenarios {
  with_window(scene => {
    scene.set_holiday("2027-03-04")
    jump_to("05T09:00:00")
    scene.set_holiday("2027-03-11")
    expect refusal(scene.make_due("2027-03-04")) == (409, "closed")
    expect scene.retitle("Permits").text_at("closing") == march("07T14:30:00")
  })
}

test "an extended tender stays sealed, and its accepted bids can be replaced" with scenarios {
  with_window(is_sealed: true, scene => {
    jump_to("02T09:30:00")
    bid = begin_upload(scene.ann, scene.window, [5])
    bid.send_all()
    receipt = bid.receipt().body
    jump_to("02T10:00:00")
    expect scene.make_due("2027-03-11").status() == 200

    jump_to("04T15:00:00")
    expect refusal(scene.open()) == (409, "still_open")
    expect refusal(scene.carl.get(bid.path)) == (403, "sealed")
    jump_to("10T09:00:00")
    replaced = scene.ann.post("{bid.path}/replacement", declaration_json([6]))
    expect replaced.text_at("closing") == march("11T14:30:00") and bid.receipt().body == receipt
  })
}

test "a window that has been opened can't be extended, even if the clock is set back"
    with scenarios {
  with_window(is_sealed: true, scene => {
    jump_to("04T14:30:00")
    expect scene.open().status() == 201
    jump_to("04T14:00:00")
    expect refusal(scene.make_due("2027-03-11")) == (409, "closed")
  })
}

test "an extension that races closing, a declaration and a new title reaches all or nobody"
    with scenarios {
  with_window(scene => {
    upload = begin_upload(scene.ann, scene.window, [5, 6])
    jump_to(each("04T14:29:58", "04T14:29:59.999", "04T14:30:00"))
    (extended, declared, _, _) = simulate(
      only: [],
      () => tasks.all(
        () => scene.make_due("2027-03-11").status(),
        () => declare(scene.bob, scene.window, [5]).status(),
        () => scene.retitle("Permits"),
        () => upload.send(0, 0),
      ),
    )

    expect (extended, declared) is (200, 201) | (409, 201) | (409, 409)
    closing = march(if extended == 200 { "11T14:30:00" } else { "04T14:30:00" })
    expect scene.show().text_at("closing") == closing
    expect scene.show().text_at("title") == "Permits"
    register = scene.carl.get(scene.path("/filings"))
    for i in 0..if declared == 201 { 2 } else { 1 } {
      expect register.text_at("items.{i}.closing") == closing
    }
  })
}
