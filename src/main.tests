// These tests run the real server on a simulated network, disk and clock. Each begins on Monday
// 2027-03-01, just after noon in Riyadh.
import json
import sim
import tasks
import server/access_test { Customer }
import server/request_search
import server/scenarios { anonymous, kill, power_loss, set_disk_fault, start, wait, close, write }
import ./extra_time { CapSeconds, Policy }
import ./riyadh
import ./samples { at, block_of, block_size, declaration_json, march, ramadan_json, sample_policy }
import ./scenes {
  Attempt, Upload, begin_upload, caught_upload, jump_to, log_in, monday_window, new_clerk,
  open_window, pass, record_outage, sign_up, with_server,
}

test "an upload resumes after a restart, in any order, and is accepted at its last block"
    with scenarios {
  with_server(() => {
    upload = begin_upload(sign_up("ann"), monday_window(), [block_size + 1, 5])
    for _ in 0..2 {
      expect upload.send(0, 1).int_at("remaining_bytes") == block_size + 5
    }

    kill()
    start([])
    expect upload.show().json_at("files.0.missing_blocks") == "[0]"
    expect upload.send(1, 0).text_at("status") == "uploading"
    for _ in 0..2 { expect upload.send(0, 0).text_at("status") == "accepted" }
  })
}

test "before and after closing, only the declared block is taken, from its applicant"
    with scenarios {
  with_server(() => {
    upload = begin_upload(sign_up("ann"), monday_window(), [5, 5])
    expect upload.send(0, 0).status() == 200
    for now in ["01T13:00:00", "01T15:00:00"] {
      jump_to(now)
      for bytes in ["", "iiii", "iiiij", "iiiiii", "aaaaa"] {
        expect upload.send_bytes(1, 0, bytes).text_at("error") == "mismatch"
      }

      for (file, block) in [(2, 0), (1, 1), (-1, 0), (1, -1)] {
        expect upload.send_bytes(file, block, "iiiii").status() == 404
      }

      expect Upload { ..upload, client: log_in("admin") }.send(1, 0).status() == 404
    }

    expect upload.send_bytes(1, 0, "iiiii").text_at("status") == "accepted"
  })
}

test "blocks that are sent at the same time, and more than once, each count once" with scenarios {
  with_server(() => {
    upload = begin_upload(sign_up("ann"), monday_window(), [5, 6, 7])
    replies = simulate(only: [], () => tasks.map_index(4, i => upload.send(i % 2, 0)))
    expect replies.all(reply => reply.status() == 200)
    expect upload.show().int_at("remaining_bytes") == 7
  })
}

test "an upload that closing catches may go on until its deadline, even across a restart"
    with scenarios {
  with_server(() => {
    window = monday_window()
    idle = begin_upload(sign_up("bo"), window, [5])
    upload = caught_upload(window)
    kill()
    jump_to("01T20:00:00")
    start([])
    wait(3s)
    expect upload.show().text_at("status") == "extra_time"
      and upload.deadline() == march("02T07:32:31")
    expect idle.show().text_at("status") == "late"
      and idle.send(0, 0).text_at("error") == "too_late"

    jump_to("02T07:32:30")
    expect upload.send(0, 1).status() == 200
    jump_to("02T07:32:31")
    expect upload.send(0, 2).text_at("error") == "too_late"
    expect upload.send(0, 1).text_at("status") == "late"
  })
}

test "a block that begins in time and ends too late is refused" with scenarios {
  with_server(() => {
    upload = caught_upload(monday_window())
    pass("02T07:32:20")
    slow = Upload { ..upload, client: upload.client.with_slow_body(20s) }
    expect slow.send(0, 1).text_at("error") == "too_late"
    expect upload.show().int_at("remaining_bytes") == 2 * block_size
  })
}

test "a block counts from when it's saved, and not from its last byte" with scenarios {
  with_server(() => {
    upload = caught_upload(monday_window())
    pass("02T07:32:20")
    attempt = upload.attempt(0, 1, "b".repeat(block_size))
    set_disk_fault(:slow(6s))
    expect write(attempt.connection, attempt.rest, 2m)[0].text_at("error") == "too_late"
  })
}

table Time    | text: Str {
  early       | "01T14:00:00"
  near        | "01T14:29:20"
  last_second | "01T14:29:59"
  closing     | "01T14:30:00"
  after       | "01T14:30:03"
}

// Ann's filing has three files of one block each. The last is never sent, so it stays unfinished.
table SentFile | size: Int {
  small        | 400
  large        | 9000
}

const unsent_size = 60_000

type Action =
  | begin(SentFile)
  | send_whole(SentFile)
  | finish_oldest
  | spoil_newest
  | break_off_newest
  | send_refused
  | cut_power
  | replace_filing
  | record_outage

type Steps = List<(Time, Action)> where it.size <= 10

// What Ann has done since her declaration, and what NOTES.md and README.md say that it earns.
data Model {
  cap: Int,
  attempts: List<Int> = [],                    // when each one began
  arrived: Map<SentFile, (Int, Int)> = Map(),  // when each block began, and when it ended
  lost_seconds: Int = 0,
}

fn Model.in_by_closing(self) -> List<(Int, Int)> {
  @arrived.filter_map((file, (began, ended)) => {
    if ended < at("01T14:30:00") { (began, file.size) } else { none }
  })
}

fn Model.started_at(self) -> Int? {
  @in_by_closing().map(((began, _)) => began).min()
    else @attempts.filter(began => began < at("01T14:30:00")).min()
}

fn Model.extra_seconds(self) -> Int {
  started_at = @started_at() else return min(@lost_seconds, @cap)
  received = @in_by_closing().sum(((_, size)) => size)
  remaining = SentFile.all.sum(file => file.size) + unsent_size - received
  pace = max(received / (at("01T14:30:00") - started_at), 100)
  min((remaining * 125).ceil_div(pace * 100) + @lost_seconds, @cap)
}

fn Model.is_late(self, file: SentFile, now: Int) -> Bool {
  now >= at("01T14:30:00") and @extra_seconds() == 0 and not @arrived.has(file)
}

// Returns the status that a whole, matching block should get.
fn Model.arrive(edit self, file: SentFile, began: Int, now: Int) -> Int {
  if @is_late(file, now) { return 409 }
  if not @arrived.has(file) { @arrived[file] = (began, now) }
  200
}

data OnItsWay { attempt: Attempt, path: Text, file: SentFile, began: Int }

test "whatever becomes of each attempt, extra time follows what was begun before closing" (
  steps: Steps,
  cap: CapSeconds,
) with scenarios {
  set_time_limit(5m)
  with_server(() => {
    (admin, sizes) = (log_in("admin"), SentFile.all.map(file => file.size) + [unsent_size])
    window = open_window(admin, policy: Policy { ..sample_policy, cap_seconds: cap }).text_at("id")
    var upload = begin_upload(sign_up("ann"), window, sizes), open = List<OnItsWay>()
    var model = Model { cap }, is_replaced = false
    for number, (time, action) in steps.sorted_by(((time, _)) => Int(time)) {
      jump_to(time.text)
      now = at(time.text)
      match action {
        :begin(file) if not model.is_late(file, now) => {
          body = block_of(Int(file), 0, file.size).utf8_lossy()
          attempt = upload.attempt(Int(file), 0, body, "attempt {number}")
          open.push(OnItsWay { attempt, path: upload.path, file, began: now })
          model.attempts.push(now)
        }
        :begin(file) | :send_whole(file) => {
          model.attempts.push(now)
          expect upload.send(Int(file), 0).status() == model.arrive(file, now, now)
        }
        :finish_oldest => if not open.is_empty() {
          OnItsWay { attempt, path, file, began } = open.remove(0)
          status = if path == upload.path { model.arrive(file, began, now) } else { 404 }
          expect attempt.finish().status() == status
        }
        :spoil_newest => if open.pop() is some(OnItsWay { attempt, .. }) {
          expect Attempt { ..attempt, rest: attempt.rest.upper_ascii() }.finish().status() == 422
        }
        :break_off_newest => if open.pop() is some(newest) { close(newest.attempt.connection) }
        :send_refused => {
          expect Upload { ..upload, client: anonymous() }.send(0, 0).status() == 401
          expect Upload { ..upload, client: admin }.send(0, 0).status() == 404
          expect upload.send_bytes(0, 1, "a").status() == 404
        }
        :cut_power => {
          power_loss()
          start([])
          open.clear()
        }
        :replace_filing => if now < at("01T14:30:00") {
          replaced = upload.client.post("{upload.path}/replacement", declaration_json(sizes))
          upload.path = "/filings/{replaced.text_at("id")}"
          model = Model { cap }
          is_replaced = true
        }
        :record_outage => {
          expect record_outage(admin, "01T13:10:00", "01T13:20:00").status() == 201
          if not is_replaced { model.lost_seconds = 600 }
        }
      }
    }

    pass("01T14:35:00")
    shown = upload.show()
    expect shown.int_at("calculation.extra_seconds") == model.extra_seconds()
    expect shown.json_at("calculation.started_at")
      == json.encode(model.started_at().map(riyadh.text))
  })
}

// This runs many times, with a crash, a power loss, a full disk or a failed sync at each step.
test "whatever fails around closing, an acknowledged block and a given deadline are kept"
    with scenarios {
  with_server(() => {
    upload = begin_upload(sign_up("ann"), monday_window(), [5, 6, 7, 8])
    jump_to("01T14:29:00")
    expect upload.send(3, 0).status() == 200
    jump_to("01T14:30:00")

    // A clock that goes back before the server has seen closing pass looks like a normal run in
    // which it hasn't. Once extra time has been given, that has to outlast the clock too.
    is_given = each(false, true)
    if is_given { wait(3s) }
    except: List<sim.FaultKind> = if is_given { [] } else { [:clock_jump] }
    replies = simulate(except: except, () => tasks.map_index(3, file => upload.send(file, 0)))

    // Only the blocks that weren't acknowledged are sent again.
    for file, reply in replies {
      answer = if reply.end is :status(200) { reply } else { upload.send(file, 0) }
      expect answer.text_at("deadline") == march("02T07:30:01")
    }

    power_loss()
    start([])
    for file in 0..4 {
      expect upload.client.get("{upload.path}/files/{file}").bytes() == upload.contents(file)
    }
  })
}

// An applicant with one filing that's accepted, one that's under way and a bid that they've
// replaced, and the staff who serve them. The next two tests find every route by themselves.
fn set_up_customer(name: Str) -> Customer {
  (applicant, spare) = (sign_up(name), log_in(name))
  (admin, clerk, window) = (log_in("admin"), new_clerk("clerk-{name}"), monday_window())
  expect admin.put("/calendar", ramadan_json()).status() == 200
  expect record_outage(clerk, "01T12:00:00", "01T12:30:00").status() == 201
  for is_replaced in [true, false] {
    sizes: List<Int> = if is_replaced { [5, block_size + 1] } else { [5] }
    declaration = declaration_json(sizes).replace("file-", name)
    var id = applicant.post("/windows/{window}/filings", declaration).text_at("id")
    if is_replaced {
      id = applicant.post("/filings/{id}/replacement", declaration).text_at("id")
    }

    expect Upload { client: applicant, path: "/filings/{id}", sizes }.send(0, 0).status() == 200
  }

  bid = begin_upload(applicant, open_window(admin, is_sealed: true).text_at("id"), [5])
  bid.send_all()
  expect applicant.post("{bid.path}/replacement", declaration_json([6])).status() == 201
  expect admin.patch("/windows/{window}", `{"title": "Permits", "due_on": "2027-03-02"}`).status()
    == 200

  Customer {
    people: [applicant],
    staff: [admin, clerk],
    staff_only: [
      "/clerks/*",
      "POST /invitations",
      "PUT /calendar",
      "POST /windows",
      "PATCH /windows/:id",
      "/windows/:id/accepted",
      "GET /windows/:id/filings",
      "/windows/:id/opening",
      "POST /outages",
      "DELETE /outages/:id",
    ],
    leavers: [(spare, spare.new_request("POST", "/logout", ""))],
  }
}

test "each route keeps applicants apart" with scenarios {
  set_time_limit(5m)
  access_test.run(with_server, set_up_customer, [
    // Windows, outages and the calendar are the same for everyone.
    :shared_input("POST /windows/:id/filings", "id"),
    :shared("GET /windows"),
    :shared("GET /windows/:id"),
    :shared("GET /outages"),
    :shared("GET /calendar"),
  ])
}

test "no sequence of requests breaks a rule or gets a 500" (seed: request_search.Seed)
    with scenarios {
  set_time_limit(5m)
  request_search.run(with_server, seed, set_up_customer)
}
