// Corrections to a window's title and due date.
import json
import time
import server/scenarios { Reply, TestClient, checkpoint, kill, move_clock, power_loss, start, wait }
import ./extra_time { Policy }
import ./samples { declaration_json }
import ./scenes { Upload, begin_upload, declare, log_in, new_clerk, refusal, sign_up, with_server }

// A time in January 2030 in Riyadh, as in "03T14:30:00". The 1st is a Tuesday.
fn january(day_and_time: Str) -> Text { "2030-01-{day_and_time}+03:00" }

// Moves the clock to that time in January.
fn go_to(day_and_time: Str) {
  moment = time.parse(january(day_and_time)) else panic("that's a time")
  move_clock(Duration.from_ms(moment.ms() - checkpoint().at))
}

data Scene { window: Text, admin: TestClient, carl: TestClient, ann: TestClient, bob: TestClient }

fn new_window(admin: TestClient, is_sealed: Bool = false) -> Text {
  policy = Policy { cap_seconds: 7200, margin_percent: 25, slowest_pace: 10_000 }
  window = json.object().put("title", "Licenses 2029").put("due_on", "2030-01-03")
  admin.post("/windows", window.put("policy", policy).put("sealed", is_sealed).finish())
    .text_at("id")
}

// It's 09:00 on the 1st, and the window is due on Thursday the 3rd. Carl is a clerk.
fn with_window(is_sealed: Bool = false, play: fn(Scene)) {
  with_server(() => {
    go_to("01T09:00:00")
    (admin, carl, ann, bob) = (log_in("admin"), new_clerk("carl"), sign_up("ann"), sign_up("bob"))
    play(Scene { window: new_window(admin, is_sealed), admin, carl, ann, bob })
  })
}

fn Scene.path(self, rest: Str = "") -> Text { "/windows/{@window}{rest}" }

fn Scene.show(self) -> Reply { @ann.get(@path()) }

fn Scene.correct(self, body: Str) -> Reply { @admin.patch(@path(), body) }

fn Scene.retitle(self, title: Str) -> Reply { @correct(json.object().put("title", title).finish()) }

fn Upload.receipt(self) -> Reply { @client.get("{@path}/receipt") }

test "a corrected title is shown from then on, and the rest of the window stays" with scenarios {
  with_window(is_sealed: each(false, true), scene => {
    expected = scene.show().body.replace("Licenses 2029", "Licences 2030")
    corrected = scene.retitle("Licences 2030")
    expect corrected.status() == 200 and corrected.body == expected

    kill()
    start([])
    expect scene.show().body == expected
    expect scene.ann.get("/windows").text_at("items.0.title") == "Licences 2030"
    upload = begin_upload(scene.ann, scene.window, [5])
    upload.send_all()
    expect upload.receipt().text_at("window_title") == "Licences 2030"
  })
}

test "a receipt keeps the title that it was issued with, even within one second" with scenarios {
  with_window(is_sealed: each(false, true), scene => {
    (first, second) =
      (begin_upload(scene.ann, scene.window, [5]), begin_upload(scene.bob, scene.window, [5]))
    var receipts = List<Text>()
    for (upload, issued_as, next) in [(first, "Licenses 2029", "B"), (second, "B", "C")] {
      go_to("01T10:00:00")
      upload.send_all()
      expect upload.receipt().text_at("window_title") == issued_as
      receipts.push(upload.receipt().body)
      expect scene.retitle(next).status() == 200
    }

    // Nor does it change if a block is sent again, or if the bid is superseded.
    second.send_all()
    _ = scene.ann.post("{first.path}/replacement", declaration_json([6]))
    power_loss()
    start([])
    expect [first.receipt().body, second.receipt().body] == receipts
  })
}

test "a title can be corrected after closing and after the opening, and reopens nothing"
    with scenarios {
  is_sealed = each(false, true)
  with_window(is_sealed, scene => {
    go_to("03T14:30:00")
    if is_sealed {
      expect scene.admin.post(scene.path("/opening"), "").status() == 201
    }

    expect scene.retitle("Licences 2030").text_at("closing") == january("03T14:30:00")
    expect scene.show().text_at("title") == "Licences 2030"
    expect refusal(declare(scene.bob, scene.window, [5])) == (409, "closed")
  })
}

test "a correction is refused unless it's an admin's and is valid, and then changes nothing"
    with scenarios {
  with_window(scene => {
    before = scene.show().body
    for outsider in [scene.ann, scene.carl] {
      expect outsider.patch(scene.path(), `{"title": "a"}`).status() == 403
    }

    expect scene.admin.patch("/windows/nowhere", `{"title": "a"}`).status() == 404
    expect scene.retitle("a".repeat(201)).status() == 400
    for body in [
      `{}`,
      `{"title": ""}`,
      `{"title": null}`,
      `{"title": "a", "sealed": true}`,
      `{"title": "a", "policy": {"cap_seconds": 1, "margin_percent": 1, "slowest_pace": 1}}`,
    ] {
      expect scene.correct(body).status() == 400
    }

    expect scene.show().body == before
  })
}
