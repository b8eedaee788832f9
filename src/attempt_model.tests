// Compares the server with a model of README.md and NOTES.md, over drawn attempts around closing.
// The model shares no code with the server.
import json
import server/scenarios { anonymous, close, power_loss, start }
import ./extra_time { CapSeconds, Policy }
import ./riyadh
import ./samples { at, block_of, declaration_json, sample_policy }
import ./scenes {
  Attempt, Upload, begin_upload, jump_to, log_in, open_window, pass, record_outage, sign_up,
  with_server,
}

table Time    | text: Str {
  early       | "01T14:00:00"
  near        | "01T14:29:20"
  last_second | "01T14:29:59"
  closing     | "01T14:30:00"
  after       | "01T14:30:03"
}

// Ann's filing has three files of one block each. The last is never sent, so it stays unfinished.
table SentFile | size: Int {
  small        | 400
  large        | 9000
}

const unsent_size = 60_000

type Action =
  | begin(SentFile)
  | send_whole(SentFile)
  | finish_oldest
  | spoil_newest
  | break_off_newest
  | send_refused
  | cut_power
  | replace_filing
  | record_outage

type Steps = List<(Time, Action)> where it.size <= 10

// What Ann has done since her declaration, and what NOTES.md and README.md say that it earns.
data Model {
  cap: Int,
  attempts: List<Int> = [],                    // when each one began
  arrived: Map<SentFile, (Int, Int)> = Map(),  // when each block began, and when it ended
  lost_seconds: Int = 0,
}

fn Model.in_by_closing(self) -> List<(Int, Int)> {
  @arrived.filter_map((file, (began, ended)) => {
    if ended < at("01T14:30:00") { (began, file.size) } else { none }
  })
}

fn Model.started_at(self) -> Int? {
  @in_by_closing().map(((began, _)) => began).min()
    else @attempts.filter(began => began < at("01T14:30:00")).min()
}

fn Model.extra_seconds(self) -> Int {
  started_at = @started_at() else return min(@lost_seconds, @cap)
  received = @in_by_closing().sum(((_, size)) => size)
  remaining = SentFile.all.sum(file => file.size) + unsent_size - received
  pace = max(received / (at("01T14:30:00") - started_at), 100)
  min((remaining * 125).ceil_div(pace * 100) + @lost_seconds, @cap)
}

fn Model.is_late(self, file: SentFile, now: Int) -> Bool {
  now >= at("01T14:30:00") and @extra_seconds() == 0 and not @arrived.has(file)
}

// Returns the status that a whole, matching block should get.
fn Model.arrive(edit self, file: SentFile, began: Int, now: Int) -> Int {
  if @is_late(file, now) { return 409 }
  if not @arrived.has(file) { @arrived[file] = (began, now) }
  200
}

data OnItsWay { attempt: Attempt, path: Text, file: SentFile, began: Int }

test "whatever becomes of each attempt, extra time follows what was begun before closing" (
  steps: Steps,
  cap: CapSeconds,
) with scenarios {
  set_time_limit(5m)
  with_server(() => {
    (admin, sizes) = (log_in("admin"), SentFile.all.map(file => file.size) + [unsent_size])
    window = open_window(admin, policy: Policy { ..sample_policy, cap_seconds: cap }).text_at("id")
    var upload = begin_upload(sign_up("ann"), window, sizes), open = List<OnItsWay>()
    var model = Model { cap }, is_replaced = false
    for number, (time, action) in steps.sorted_by(((time, _)) => Int(time)) {
      jump_to(time.text)
      now = at(time.text)
      match action {
        :begin(file) if not model.is_late(file, now) => {
          body = block_of(Int(file), 0, file.size).utf8_lossy()
          attempt = upload.attempt(Int(file), 0, body, "attempt {number}")
          open.push(OnItsWay { attempt, path: upload.path, file, began: now })
          model.attempts.push(now)
        }
        :begin(file) | :send_whole(file) => {
          model.attempts.push(now)
          expect upload.send(Int(file), 0).status() == model.arrive(file, now, now)
        }
        :finish_oldest => if not open.is_empty() {
          OnItsWay { attempt, path, file, began } = open.remove(0)
          status = if path == upload.path { model.arrive(file, began, now) } else { 404 }
          expect attempt.finish().status() == status
        }
        :spoil_newest => if open.pop() is some(OnItsWay { attempt, .. }) {
          expect Attempt { ..attempt, rest: attempt.rest.upper_ascii() }.finish().status() == 422
        }
        :break_off_newest => if open.pop() is some(newest) { close(newest.attempt.connection) }
        :send_refused => {
          expect Upload { ..upload, client: anonymous() }.send(0, 0).status() == 401
          expect Upload { ..upload, client: admin }.send(0, 0).status() == 404
          expect upload.send_bytes(0, 1, "a").status() == 404
        }
        :cut_power => {
          power_loss()
          start([])
          open.clear()
        }
        :replace_filing => if now < at("01T14:30:00") {
          replaced = upload.client.post("{upload.path}/replacement", declaration_json(sizes))
          upload.path = "/filings/{replaced.text_at("id")}"
          model = Model { cap }
          is_replaced = true
        }
        :record_outage => {
          expect record_outage(admin, "01T13:10:00", "01T13:20:00").status() == 201
          if not is_replaced { model.lost_seconds = 600 }
        }
      }
    }

    pass("01T14:35:00")
    shown = upload.show()
    expect shown.int_at("calculation.extra_seconds") == model.extra_seconds()
    expect shown.json_at("calculation.started_at")
      == json.encode(model.started_at().map(riyadh.text))
  })
}
