// These tests run the real server on a simulated network, disk and clock. Each begins on Monday
// 2027-03-01, just after noon in Riyadh.
import json
import sim
import tasks
import server/access_test { Customer }
import server/request_search
import server/scenarios {
  Reply, anonymous, kill, power_loss, set_disk_fault, start, wait, close, write,
}
import ./declaration { max_block_bytes }
import ./extra_time { CapSeconds, Policy }
import ./riyadh
import ./samples {
  at, block_of, block_size, brisk_policy, declaration_json, march, one_block_json, ramadan_json,
  sample_policy,
}
import ./scenes {
  Attempt, Upload, begin_one_block, begin_upload, caught_upload, jump_to, log_in, monday_window,
  new_clerk, open_window, pass, record_outage, sign_up, with_server,
}

test "an upload resumes after a restart, in any order, and is accepted at its last block"
    with scenarios {
  with_server(() => {
    upload = begin_upload(sign_up("ann"), monday_window(), [block_size + 1, 5])
    for _ in 0..2 {
      expect upload.send(0, 1).int_at("remaining_bytes") == block_size + 5
    }

    kill()
    start([])
    expect upload.show().json_at("files.0.missing_blocks") == "[0]"
    expect upload.send(1, 0).text_at("status") == "uploading"
    for _ in 0..2 { expect upload.send(0, 0).text_at("status") == "accepted" }
  })
}

test "before and after closing, only the declared block is taken, from its applicant"
    with scenarios {
  with_server(() => {
    upload = begin_upload(sign_up("ann"), monday_window(), [5, 5])
    expect upload.send(0, 0).status() == 200
    for now in ["01T13:00:00", "01T15:00:00"] {
      jump_to(now)
      for bytes in ["", "iiii", "iiiij", "iiiiii", "aaaaa"] {
        expect upload.send_bytes(1, 0, bytes).text_at("error") == "mismatch"
      }

      for (file, block) in [(2, 0), (1, 1), (-1, 0), (1, -1)] {
        expect upload.send_bytes(file, block, "iiiii").status() == 404
      }

      expect Upload { ..upload, client: log_in("admin") }.send(1, 0).status() == 404
    }

    expect upload.send_bytes(1, 0, "iiiii").text_at("status") == "accepted"
  })
}

test "blocks that are sent at the same time, and more than once, each count once" with scenarios {
  with_server(() => {
    upload = begin_upload(sign_up("ann"), monday_window(), [5, 6, 7])
    replies = simulate(only: [], () => tasks.map_index(4, i => upload.send(i % 2, 0)))
    expect replies.all(reply => reply.status() == 200)
    expect upload.show().int_at("remaining_bytes") == 7
  })
}

test "an upload that closing catches may go on until its deadline, even across a restart"
    with scenarios {
  with_server(() => {
    window = monday_window()
    idle = begin_upload(sign_up("bo"), window, [5])
    upload = caught_upload(window)
    kill()
    jump_to("01T20:00:00")
    start([])
    wait(3s)
    expect upload.show().text_at("status") == "extra_time"
      and upload.deadline() == march("02T07:32:31")
    expect idle.show().text_at("status") == "late"
      and idle.send(0, 0).text_at("error") == "too_late"

    jump_to("02T07:32:30")
    expect upload.send(0, 1).status() == 200
    jump_to("02T07:32:31")
    expect upload.send(0, 2).text_at("error") == "too_late"
    expect upload.send(0, 1).text_at("status") == "late"
  })
}

test "a block that begins in time and ends too late is refused" with scenarios {
  with_server(() => {
    upload = caught_upload(monday_window())
    pass("02T07:32:20")
    slow = Upload { ..upload, client: upload.client.with_slow_body(20s) }
    expect slow.send(0, 1).text_at("error") == "too_late"
    expect upload.show().int_at("remaining_bytes") == 2 * block_size
  })
}

test "a block counts from when it's saved, and not from its last byte" with scenarios {
  with_server(() => {
    upload = caught_upload(monday_window())
    pass("02T07:32:20")
    attempt = upload.attempt(0, 1, "b".repeat(block_size))
    set_disk_fault(:slow(6s))
    expect write(attempt.connection, attempt.rest, 2m)[0].text_at("error") == "too_late"
  })
}

fn window_with_cap(cap_seconds: CapSeconds) -> Text {
  policy = Policy { ..brisk_policy, cap_seconds }
  open_window(log_in("admin"), policy: policy).text_at("id")
}

fn large_block() -> Text { "a".repeat(max_block_bytes) }

// At 13:00, Ann declares one file of 8 MiB as one block.
fn large_upload(cap_seconds: CapSeconds = 7200) -> Upload {
  (window, ann) = (window_with_cap(cap_seconds), sign_up("ann"))
  jump_to("01T13:00:00")
  begin_one_block(ann, window, large_block())
}

fn Upload.attempt_large(self, when: Str) -> Attempt {
  jump_to(when)
  @attempt(0, 0, large_block())
}

// What the large block earns if it's begun 40 seconds before closing.
fn expect_slowest_pace(reply: Reply) {
  expect reply.text_at("deadline") == march("02T07:47:29")
  expect reply.text_at("calculation.started_at") == march("01T14:29:20")
  for (field, value) in [
    ("received_bytes_at_closing", 0),
    ("remaining_bytes_at_closing", 8_388_608),
    ("measured_seconds", 40),
    ("observed_pace", 0),
    ("pace_used", 10_000),
    ("transfer_seconds", 1049),
    ("extra_seconds", 1049),
  ] {
    expect reply.int_at("calculation.{field}") == value
  }
}

test "a first block that's on its way at closing is timed at the slowest pace" with scenarios {
  with_server(() => {
    upload = large_upload()
    attempt = upload.attempt_large("01T14:29:20")
    jump_to("01T14:30:03")
    reply = attempt.finish()
    expect reply.status() == 200 and reply.text_at("status") == "accepted"
    expect_slowest_pace(upload.receipt())
  })
}

test "a first block that breaks off can be sent again until the deadline" with scenarios {
  with_server(() => {
    upload = large_upload()
    attempt = upload.attempt_large("01T14:29:20")
    jump_to("01T14:29:50")
    close(attempt.connection)
    pass("01T14:35:00")
    expect upload.show().text_at("status") == "extra_time"
    expect_slowest_pace(upload.show())

    (now, field, answer) =
      each(("02T07:47:28", "status", "accepted"), ("02T07:47:29", "error", "too_late"))
    jump_to(now)
    expect upload.send_bytes(0, 0, large_block()).text_at(field) == answer
  })
}

test "an upload that has begun is still under way after a kill or a power cut" with scenarios {
  with_server(() => {
    upload = large_upload()
    _ = upload.attempt_large("01T14:29:20")
    jump_to("01T14:29:50")
    if each(true, false) { kill() } else { power_loss() }
    jump_to("01T14:35:00")
    start([])
    wait(3s)
    expect_slowest_pace(upload.show())
  })
}

test "a first block that's on its way at closing is credited for outages too" with scenarios {
  with_server(() => {
    upload = large_upload()
    expect record_outage(log_in("admin"), "01T14:00:00", "01T14:10:00").status() == 201
    attempt = upload.attempt_large("01T14:29:20")
    jump_to("01T14:30:03")
    expect attempt.finish().text_at("status") == "accepted"
    expect upload.deadline() == march("02T07:57:29")
    expect upload.show().int_at("calculation.extra_seconds") == 1649
  })
}

test "a first block that's on its way at closing gets no more than the cap" with scenarios {
  with_server(() => {
    (cap, field, answer, deadline) =
      each((600, "status", "accepted", "02T07:40:00"), (0, "error", "too_late", "01T14:30:00"))
    upload = large_upload(CapSeconds(cap))
    attempt = upload.attempt_large("01T14:29:20")
    jump_to("01T14:30:03")
    expect attempt.finish().text_at(field) == answer
    wait(3s)
    expect upload.deadline() == march(deadline)
    expect upload.show().json_at("calculation.is_capped") == "true"
  })
}

test "another's block, an undeclared one and one that begins at closing earn nothing"
    with scenarios {
  with_server(() => {
    (upload, bob) = (large_upload(), sign_up("bob"))
    jump_to("01T14:29:00")
    expect Upload { ..upload, client: bob }.send_bytes(0, 0, large_block()).status() == 404
    expect upload.send_bytes(0, 1, large_block()).status() == 404
    jump_to("01T14:30:00")
    expect upload.send_bytes(0, 0, large_block()).text_at("error") == "too_late"
    wait(3s)
    expect upload.show().text_at("status") == "late" and upload.deadline() == march("01T14:30:00")
    expect upload.show().json_at("calculation.started_at") == "null"
  })
}

test "a replacement isn't under way until one of its own blocks has begun" with scenarios {
  with_server(() => {
    first = large_upload()
    close(first.attempt_large("01T14:00:00").connection)
    jump_to("01T14:10:00")
    id = first.client.post("{first.path}/replacement", one_block_json(large_block())).text_at("id")
    pass("01T14:30:00")
    shown = first.client.get("/filings/{id}")
    expect shown.text_at("status") == "late" and shown.json_at("calculation.started_at") == "null"
  })
}

test "with a whole block in by closing, an attempt that broke off doesn't slow the pace"
    with scenarios {
  with_server(() => {
    upload = begin_upload(sign_up("ann"), window_with_cap(7200), [3 * block_size])
    jump_to("01T14:00:00")
    close(upload.attempt(0, 0, "a".repeat(block_size)).connection)
    jump_to("01T14:29:00")
    expect upload.send(0, 0).status() == 200
    pass("01T14:30:00")
    shown = upload.show()
    expect shown.text_at("deadline") == march("02T07:30:17")
    expect shown.text_at("calculation.started_at") == march("01T14:29:00")
    expect shown.int_at("calculation.measured_seconds") == 60
      and shown.int_at("calculation.observed_pace") == 1092
      and shown.int_at("calculation.transfer_seconds") == 17
  })
}

test "an attempt counts if it's only saved after closing, when its client has gone" with scenarios {
  with_server(() => {
    (upload, admin) = (large_upload(), log_in("admin"))
    jump_to("01T14:29:58")
    set_disk_fault(:slow(5s))
    _ = simulate(
      only: [],
      () => tasks.all(
        () => open_window(admin),
        () => {
          wait(1s)
          close(upload.attempt(0, 0, large_block()).connection)
        },
      ),
    )

    set_disk_fault(:ok)
    wait(20s)
    expect upload.deadline() == march("02T07:47:29")
    expect upload.show().text_at("calculation.started_at") == march("01T14:29:59")
  })
}

test "first blocks that are sent at the same time race closing, and all are taken" with scenarios {
  with_server(() => {
    upload = begin_upload(sign_up("ann"), monday_window(), [500, 600, 900])
    slow = Upload { ..upload, client: upload.client.with_slow_body(5s) }
    jump_to("01T14:29:59")
    replies = simulate(only: [], () => tasks.map_index(3, file => slow.send(file, 0)))
    expect replies.all(reply => reply.status() == 200)
    expect upload.show().text_at("status") == "accepted"
      and upload.deadline() == march("02T07:30:25")
  })
}

test "an attempt counts even if the disk is full from its beginning until after closing"
    with scenarios {
  with_server(() => {
    upload = large_upload()
    set_disk_fault(:full)
    attempt = upload.attempt_large("01T14:29:20")
    pass("01T14:30:00")
    set_disk_fault(:ok)
    wait(30s)
    if each(true, false) {
      expect attempt.finish().text_at("status") == "accepted"
    } else {
      close(attempt.connection)
      wait(3s)
    }

    expect_slowest_pace(upload.show())
  })
}

table Time    | text: Str {
  early       | "01T14:00:00"
  near        | "01T14:29:20"
  last_second | "01T14:29:59"
  closing     | "01T14:30:00"
  after       | "01T14:30:03"
}

// Ann's filing has three files of one block each. The last is never sent, so it stays unfinished.
table SentFile | size: Int {
  small        | 400
  large        | 9000
}

const unsent_size = 60_000

type Action =
  | begin(SentFile)
  | send_whole(SentFile)
  | finish_oldest
  | spoil_newest
  | break_off_newest
  | send_refused
  | cut_power
  | replace_filing
  | record_outage

type Steps = List<(Time, Action)> where it.size <= 10

// What Ann has done since her declaration, and what NOTES.md and README.md say that it earns.
data Model {
  cap: Int,
  attempts: List<Int> = [],                    // when each one began
  arrived: Map<SentFile, (Int, Int)> = Map(),  // when each block began, and when it ended
  lost_seconds: Int = 0,
}

fn Model.in_by_closing(self) -> List<(Int, Int)> {
  @arrived.filter_map((file, (began, ended)) => {
    if ended < at("01T14:30:00") { (began, file.size) } else { none }
  })
}

fn Model.started_at(self) -> Int? {
  @in_by_closing().map(((began, _)) => began).min()
    else @attempts.filter(began => began < at("01T14:30:00")).min()
}

fn Model.extra_seconds(self) -> Int {
  started_at = @started_at() else return min(@lost_seconds, @cap)
  received = @in_by_closing().sum(((_, size)) => size)
  remaining = SentFile.all.sum(file => file.size) + unsent_size - received
  pace = max(received / (at("01T14:30:00") - started_at), 100)
  min((remaining * 125).ceil_div(pace * 100) + @lost_seconds, @cap)
}

fn Model.is_late(self, file: SentFile, now: Int) -> Bool {
  now >= at("01T14:30:00") and @extra_seconds() == 0 and not @arrived.has(file)
}

// Returns the status that a whole, matching block should get.
fn Model.arrive(edit self, file: SentFile, began: Int, now: Int) -> Int {
  if @is_late(file, now) { return 409 }
  if not @arrived.has(file) { @arrived[file] = (began, now) }
  200
}

data OnItsWay { attempt: Attempt, path: Text, file: SentFile, began: Int }

test "whatever becomes of each attempt, extra time follows what was begun before closing" (
  steps: Steps,
  cap: CapSeconds,
) with scenarios {
  set_time_limit(5m)
  with_server(() => {
    (admin, sizes) = (log_in("admin"), SentFile.all.map(file => file.size) + [unsent_size])
    window = open_window(admin, policy: Policy { ..sample_policy, cap_seconds: cap }).text_at("id")
    var upload = begin_upload(sign_up("ann"), window, sizes), open = List<OnItsWay>()
    var model = Model { cap }, is_replaced = false
    for number, (time, action) in steps.sorted_by(((time, _)) => Int(time)) {
      jump_to(time.text)
      now = at(time.text)
      match action {
        :begin(file) if not model.is_late(file, now) => {
          body = block_of(Int(file), 0, file.size).utf8_lossy()
          attempt = upload.attempt(Int(file), 0, body, "attempt {number}")
          open.push(OnItsWay { attempt, path: upload.path, file, began: now })
          model.attempts.push(now)
        }
        :begin(file) | :send_whole(file) => {
          model.attempts.push(now)
          expect upload.send(Int(file), 0).status() == model.arrive(file, now, now)
        }
        :finish_oldest => if not open.is_empty() {
          OnItsWay { attempt, path, file, began } = open.remove(0)
          status = if path == upload.path { model.arrive(file, began, now) } else { 404 }
          expect attempt.finish().status() == status
        }
        :spoil_newest => if open.pop() is some(OnItsWay { attempt, .. }) {
          expect Attempt { ..attempt, rest: attempt.rest.upper_ascii() }.finish().status() == 422
        }
        :break_off_newest => if open.pop() is some(newest) { close(newest.attempt.connection) }
        :send_refused => {
          expect Upload { ..upload, client: anonymous() }.send(0, 0).status() == 401
          expect Upload { ..upload, client: admin }.send(0, 0).status() == 404
          expect upload.send_bytes(0, 1, "a").status() == 404
        }
        :cut_power => {
          power_loss()
          start([])
          open.clear()
        }
        :replace_filing => if now < at("01T14:30:00") {
          replaced = upload.client.post("{upload.path}/replacement", declaration_json(sizes))
          upload.path = "/filings/{replaced.text_at("id")}"
          model = Model { cap }
          is_replaced = true
        }
        :record_outage => {
          expect record_outage(admin, "01T13:10:00", "01T13:20:00").status() == 201
          if not is_replaced { model.lost_seconds = 600 }
        }
      }
    }

    pass("01T14:35:00")
    shown = upload.show()
    expect shown.int_at("calculation.extra_seconds") == model.extra_seconds()
    expect shown.json_at("calculation.started_at")
      == json.encode(model.started_at().map(riyadh.text))
  })
}

// This runs many times, with a crash, a power loss, a full disk or a failed sync at each step.
test "whatever fails around closing, an acknowledged block and a given deadline are kept"
    with scenarios {
  with_server(() => {
    upload = begin_upload(sign_up("ann"), monday_window(), [5, 6, 7, 8])
    jump_to("01T14:29:00")
    expect upload.send(3, 0).status() == 200
    jump_to("01T14:30:00")

    // A clock that goes back before the server has seen closing pass looks like a normal run in
    // which it hasn't. Once extra time has been given, that has to outlast the clock too.
    is_given = each(false, true)
    if is_given { wait(3s) }
    except: List<sim.FaultKind> = if is_given { [] } else { [:clock_jump] }
    replies = simulate(except: except, () => tasks.map_index(3, file => upload.send(file, 0)))

    // Only the blocks that weren't acknowledged are sent again.
    for file, reply in replies {
      answer = if reply.end is :status(200) { reply } else { upload.send(file, 0) }
      expect answer.text_at("deadline") == march("02T07:30:01")
    }

    power_loss()
    start([])
    for file in 0..4 {
      expect upload.client.get("{upload.path}/files/{file}").bytes() == upload.contents(file)
    }
  })
}

// An applicant with one filing that's accepted, one that's under way and a bid that they've
// replaced, and the staff who serve them. The next two tests find every route by themselves.
fn set_up_customer(name: Str) -> Customer {
  (applicant, spare) = (sign_up(name), log_in(name))
  (admin, clerk, window) = (log_in("admin"), new_clerk("clerk-{name}"), monday_window())
  expect admin.put("/calendar", ramadan_json()).status() == 200
  expect record_outage(clerk, "01T12:00:00", "01T12:30:00").status() == 201
  for is_replaced in [true, false] {
    sizes: List<Int> = if is_replaced { [5, block_size + 1] } else { [5] }
    declaration = declaration_json(sizes).replace("file-", name)
    var id = applicant.post("/windows/{window}/filings", declaration).text_at("id")
    if is_replaced {
      id = applicant.post("/filings/{id}/replacement", declaration).text_at("id")
    }

    expect Upload { client: applicant, path: "/filings/{id}", sizes }.send(0, 0).status() == 200
  }

  bid = begin_upload(applicant, open_window(admin, is_sealed: true).text_at("id"), [5])
  bid.send_all()
  expect applicant.post("{bid.path}/replacement", declaration_json([6])).status() == 201
  expect admin.patch("/windows/{window}", `{"title": "Permits", "due_on": "2027-03-02"}`).status()
    == 200

  Customer {
    people: [applicant],
    staff: [admin, clerk],
    staff_only: [
      "/clerks/*",
      "POST /invitations",
      "PUT /calendar",
      "POST /windows",
      "PATCH /windows/:id",
      "/windows/:id/accepted",
      "GET /windows/:id/filings",
      "/windows/:id/opening",
      "POST /outages",
      "DELETE /outages/:id",
    ],
    leavers: [(spare, spare.new_request("POST", "/logout", ""))],
  }
}

test "each route keeps applicants apart" with scenarios {
  set_time_limit(5m)
  access_test.run(with_server, set_up_customer, [
    // Windows, outages and the calendar are the same for everyone.
    :shared_input("POST /windows/:id/filings", "id"),
    :shared("GET /windows"),
    :shared("GET /windows/:id"),
    :shared("GET /outages"),
    :shared("GET /calendar"),
  ])
}

test "no sequence of requests breaks a rule or gets a 500" (seed: request_search.Seed)
    with scenarios {
  set_time_limit(5m)
  request_search.run(with_server, seed, set_up_customer)
}

test "a request that's longer than any block is refused, and isn't an attempt" with scenarios {
  with_server(() => {
    upload = large_upload()
    expect upload.send_bytes(0, 0, large_block() + "a").status() == 413
    pass("01T14:30:00")
    expect upload.show().text_at("status") == "late"
  })
}
