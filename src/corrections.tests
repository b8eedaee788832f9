// Corrections to a window's title and due date.
import json
import tasks
import time
import server/scenarios {
  Reply, TestClient, checkpoint, close, kill, move_clock, power_loss, start, wait,
}
import ./extra_time { Policy }
import ./samples { block_size, calendar_json, declaration_json, holiday }
import ./scenes {
  Upload, begin_upload, declare, log_in, new_clerk, open_window, refusal, sign_up, with_server,
}

// A time in January 2030 in Riyadh, as in "03T14:30:00". The 1st is a Tuesday.
fn january(day_and_time: Str) -> Text { "2030-01-{day_and_time}+03:00" }

// Moves the clock to that time in January.
fn go_to(day_and_time: Str) {
  moment = time.parse(january(day_and_time)) else panic("that's a time")
  move_clock(Duration.from_ms(moment.ms() - checkpoint().at))
}

data Scene { window: Text, admin: TestClient, carl: TestClient, ann: TestClient, bob: TestClient }

fn new_window(admin: TestClient, is_sealed: Bool = false) -> Text {
  policy = Policy { cap_seconds: 7200, margin_percent: 25, slowest_pace: 10_000 }
  window = json.object().put("title", "Licenses 2029").put("due_on", "2030-01-03")
  admin.post("/windows", window.put("policy", policy).put("sealed", is_sealed).finish())
    .text_at("id")
}

// It's 09:00 on the 1st, and the window is due on Thursday the 3rd. Carl is a clerk.
fn with_window(is_sealed: Bool = false, play: fn(Scene)) {
  with_server(() => {
    go_to("01T09:00:00")
    (admin, carl, ann, bob) = (log_in("admin"), new_clerk("carl"), sign_up("ann"), sign_up("bob"))
    play(Scene { window: new_window(admin, is_sealed), admin, carl, ann, bob })
  })
}

fn Scene.path(self, rest: Str = "") -> Text { "/windows/{@window}{rest}" }

fn Scene.show(self) -> Reply { @ann.get(@path()) }

fn Scene.correct(self, body: Str) -> Reply { @admin.patch(@path(), body) }

fn Scene.retitle(self, title: Str) -> Reply { @correct(json.object().put("title", title).finish()) }

fn Scene.make_due(self, due_on: Str) -> Reply {
  @correct(json.object().put("due_on", due_on).finish())
}

fn Scene.open(self) -> Reply { @admin.post(@path("/opening"), "") }

fn Upload.receipt(self) -> Reply { @client.get("{@path}/receipt") }

test "a corrected title is shown from then on, and the rest of the window stays" with scenarios {
  with_window(is_sealed: each(false, true), scene => {
    expected = scene.show().body.replace("Licenses 2029", "Licences 2030")
    corrected = scene.retitle("Licences 2030")
    expect corrected.status() == 200 and corrected.body == expected

    kill()
    start([])
    expect scene.show().body == expected
    expect scene.ann.get("/windows").text_at("items.0.title") == "Licences 2030"
    upload = begin_upload(scene.ann, scene.window, [5])
    upload.send_all()
    expect upload.receipt().text_at("window_title") == "Licences 2030"
  })
}

test "a receipt keeps the title that it was issued with, even within one second" with scenarios {
  with_window(is_sealed: each(false, true), scene => {
    (first, second) =
      (begin_upload(scene.ann, scene.window, [5]), begin_upload(scene.bob, scene.window, [5]))
    var receipts = List<Text>()
    for (upload, issued_as, next) in [(first, "Licenses 2029", "B"), (second, "B", "C")] {
      go_to("01T10:00:00")
      upload.send_all()
      expect upload.receipt().text_at("window_title") == issued_as
      receipts.push(upload.receipt().body)
      expect scene.retitle(next).status() == 200
    }

    // Nor does it change if a block is sent again, or if the bid is superseded.
    second.send_all()
    _ = scene.ann.post("{first.path}/replacement", declaration_json([6]))
    power_loss()
    start([])
    expect [first.receipt().body, second.receipt().body] == receipts
  })
}

test "after closing and after the opening, only the title can be corrected" with scenarios {
  is_sealed = each(false, true)
  with_window(is_sealed, scene => {
    go_to("03T14:30:00")
    if is_sealed { expect scene.open().status() == 201 }

    expect refusal(scene.make_due("2030-01-10")) == (409, "closed")
    expect scene.retitle("Licences 2030").text_at("closing") == january("03T14:30:00")
    expect scene.show().text_at("title") == "Licences 2030"
    expect refusal(declare(scene.bob, scene.window, [5])) == (409, "closed")
  })
}

test "a correction is refused unless it's an admin's and is valid, and then changes nothing"
    with scenarios {
  with_window(scene => {
    upload = begin_upload(scene.ann, scene.window, [5])
    before = (scene.show().body, upload.show().body)
    for outsider in [scene.ann, scene.carl] {
      expect outsider.patch(scene.path(), `{"title": "a"}`).status() == 403
      expect outsider.patch(scene.path(), `{"due_on": "2030-01-10"}`).status() == 403
    }

    expect scene.admin.patch("/windows/nowhere", `{"title": "a"}`).status() == 404
    expect scene.retitle("a".repeat(201)).status() == 400
    for body in [
      `{}`,
      `{"title": ""}`,
      `{"title": null}`,
      `{"title": null, "due_on": "2030-01-10"}`,
      `{"title": "", "due_on": "2030-01-10"}`,
      `{"title": "a", "due_on": null}`,
      `{"title": "a", "due_on": ""}`,
      `{"due_on": "2030-02-30"}`,
      `{"due_on": "2201-01-01"}`,
      `{"title": "a", "sealed": true}`,
      `{"title": "a", "policy": {"cap_seconds": 1, "margin_percent": 1, "slowest_pace": 1}}`,
    ] {
      expect scene.correct(body).status() == 400
    }

    expect refusal(scene.correct(`{"title": "a", "due_on": "2029-12-31"}`)) == (409, "closed")
    expect (scene.show().body, upload.show().body) == before
  })
}

test "an extension reaches an upload at once, and keeps its blocks" with scenarios {
  with_window(scene => {
    upload = begin_upload(scene.ann, scene.window, [2 * block_size])
    elsewhere = begin_upload(scene.ann, new_window(scene.admin), [5])
    expect upload.send(0, 0).status() == 200
    go_to("01T10:00:00")
    sunday = january("06T14:30:00")
    corrected = scene.correct(`{"title": "Licences 2030", "due_on": "2030-01-04"}`)
    expect corrected.text_at("closing") == sunday and upload.show().text_at("closing") == sunday
    expect elsewhere.deadline() == january("03T14:30:00")

    power_loss()
    start([])
    go_to("03T15:00:00")
    wait(3s)
    expect upload.show().text_at("status") == "uploading"
    expect upload.show().json_at("files.0.missing_blocks") == "[1]"
    expect declare(scene.bob, scene.window, [5]).status() == 201

    go_to("06T14:00:00")
    expect upload.send(0, 1).status() == 200
    receipt = upload.receipt()
    expect receipt.text_at("window_title") == "Licences 2030"
    expect receipt.text_at("closing") == sunday and receipt.json_at("calculation") == "null"
  })
}

// Ann's one attempt breaks off at 09:05, which earns 120 seconds.
fn Scene.broken_upload(self) -> Upload {
  upload = begin_upload(@ann, @window, [960_000])
  go_to("01T09:05:00")
  close(upload.attempt(0, 0, "a".repeat(block_size)).connection)
  upload
}

test "extra time is calculated from the new closing" with scenarios {
  with_window(scene => {
    upload = scene.broken_upload()
    go_to("01T10:00:00")
    expect scene.make_due("2030-01-10").text_at("title") == "Licenses 2029"
    go_to("10T14:31:00")
    wait(3s)
    expect upload.show().text_at("status") == "extra_time"
    expect upload.deadline() == january("13T07:32:00")
    expect upload.show().int_at("calculation.extra_seconds") == 120
  })
}

test "an earlier due date closes the window to those who haven't declared" with scenarios {
  with_window(scene => {
    expect scene.make_due("2030-01-02").text_at("closing") == january("02T14:30:00")
    go_to("02T14:30:00")
    expect refusal(declare(scene.bob, scene.window, [5])) == (409, "closed")
  })
}

test "an earlier due date takes no time from whoever has declared" with scenarios {
  with_window(is_sealed: true, scene => {
    upload = begin_upload(scene.ann, scene.window, [5])
    for due_on in ["2030-01-10", "2030-01-02", "2030-01-03"] {
      expect scene.make_due(due_on).status() == 200
      expect upload.deadline() == january("10T14:30:00")
    }

    go_to("10T14:29:59")
    expect refusal(scene.make_due("2030-01-17")) == (409, "closed")
    expect refusal(scene.open()) == (409, "still_open")
    expect upload.send(0, 0).text_at("status") == "accepted"
  })
}

test "a due date may be any day whose closing is still to come" with scenarios {
  with_window(scene => {
    distant = Scene { ..scene, window: open_window(scene.admin, "2200-11-01").text_at("id") }
    expect distant.make_due("2200-12-31").text_at("closing") == "2200-12-31T14:30:00+03:00"
    expect scene.make_due("2030-01-10").status() == 200
    go_to("01T14:30:00")
    expect refusal(scene.make_due("2030-01-01")) == (409, "closed")

    // That Friday has passed, but its closing hasn't.
    go_to("06T14:29:59")
    expect scene.make_due("2030-01-04").text_at("closing") == january("06T14:30:00")
  })
}

test "a due date moves at most 60 days later at a time" with scenarios {
  with_window(is_sealed: each(false, true), scene => {
    upload = begin_upload(scene.bob, scene.window, [5])
    before = (scene.show().body, upload.show().body)
    expect refusal(scene.make_due("2031-01-09")) == (409, "too_far")
    expect refusal(scene.correct(`{"title": "a", "due_on": "2030-03-05"}`)) == (409, "too_far")
    expect (scene.show().body, upload.show().body) == before

    for due_on in ["2030-03-04", "2030-05-03", "2030-01-10"] {
      expect scene.make_due(due_on).status() == 200
    }

    expect upload.show().text_at("closing") == "2030-05-05T14:30:00+03:00"
    go_to("10T14:30:00")
    expect refusal(scene.make_due("2031-01-09")) == (409, "closed")
  })
}

fn Scene.send_holiday(self, first: Str, last: Str) -> Reply {
  @admin.put("/calendar", calendar_json(holidays: [holiday(first, last)]))
}

fn Scene.set_holiday(self, day: Str) { expect @send_holiday(day, day).status() == 200 }

test "a new calendar's holiday lasts at most 60 days" with scenarios {
  with_window(scene => {
    upload = begin_upload(scene.bob, scene.window, [5])
    before = (scene.show().body, upload.show().body, scene.ann.get("/calendar").body)
    for last in ["2030-03-04", "2031-01-03"] {
      expect refusal(scene.send_holiday("2030-01-03", last)) == (400, "bad_request")
    }

    expect (scene.show().body, upload.show().body, scene.ann.get("/calendar").body) == before
    expect scene.send_holiday("2030-01-03", "2030-03-03").status() == 200
    expect scene.show().text_at("closing") == "2030-03-04T14:30:00+03:00"
  })
}

test "a new due date follows the latest calendar, and later ones" with scenarios {
  with_window(scene => {
    is_holiday_first = each(false, true)
    if is_holiday_first { scene.set_holiday("2030-01-10") }
    expect scene.make_due("2030-01-10").status() == 200
    if not is_holiday_first { scene.set_holiday("2030-01-10") }
    expect scene.show().text_at("due_on") == "2030-01-10"
    expect scene.show().text_at("closing") == january("13T14:30:00")
  })
}

test "a new title leaves a closing that the latest calendar couldn't move" with scenarios {
  with_window(scene => {
    scene.set_holiday("2030-01-03")
    go_to("04T09:00:00")
    scene.set_holiday("2030-01-10")
    expect refusal(scene.make_due("2030-01-03")) == (409, "closed")
    expect scene.retitle("Licences 2030").text_at("closing") == january("06T14:30:00")
  })
}

test "an extended tender stays sealed, and its accepted bids can be replaced" with scenarios {
  with_window(is_sealed: true, scene => {
    go_to("01T09:30:00")
    bid = begin_upload(scene.ann, scene.window, [5])
    bid.send_all()
    receipt = bid.receipt().body
    go_to("01T10:00:00")
    expect scene.make_due("2030-01-10").status() == 200

    go_to("03T15:00:00")
    expect refusal(scene.open()) == (409, "still_open")
    expect refusal(scene.carl.get(bid.path)) == (403, "sealed")
    go_to("09T09:00:00")
    replaced = scene.ann.post("{bid.path}/replacement", declaration_json([6]))
    expect replaced.text_at("closing") == january("10T14:30:00") and bid.receipt().body == receipt
  })
}

test "a window that has been opened can't be extended, even if the clock is set back"
    with scenarios {
  with_window(is_sealed: true, scene => {
    go_to("03T14:30:00")
    expect scene.open().status() == 201
    go_to("03T14:00:00")
    expect refusal(scene.make_due("2030-01-10")) == (409, "closed")
  })
}

test "an extension that races closing, a declaration and a new title reaches all or nobody"
    with scenarios {
  with_window(scene => {
    upload = begin_upload(scene.ann, scene.window, [5, 6])
    go_to(each("03T14:29:58", "03T14:29:59.999", "03T14:30:00"))
    (extended, declared, _, _) = simulate(
      only: [],
      () => tasks.all(
        () => scene.make_due("2030-01-10").status(),
        () => declare(scene.bob, scene.window, [5]).status(),
        () => scene.retitle("Licences 2030"),
        () => upload.send(0, 0),
      ),
    )

    expect (extended, declared) is (200, 201) | (409, 201) | (409, 409)
    closing = january(if extended == 200 { "10T14:30:00" } else { "03T14:30:00" })
    expect scene.show().text_at("closing") == closing
    expect scene.show().text_at("title") == "Licences 2030"
    register = scene.carl.get(scene.path("/filings"))
    for i in 0..if declared == 201 { 2 } else { 1 } {
      expect register.text_at("items.{i}.closing") == closing
    }
  })
}
