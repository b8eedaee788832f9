// Compares the server with a model of README.md and NOTES.md, over days of drawn calendars,
// outages, corrections and blocks. The model shares no code with the server. It walks time in slots
// of ten minutes, so every office hour and outage here begins and ends on one.
import json
import server/scenarios { checkpoint, move_clock, power_loss, start, wait }
import ./drawn { Length, MarchDate, Office, Shift, Slots, slot }
import ./extra_time { CapSeconds, Policy }
import ./riyadh
import ./samples { at, declaration_json }
import ./scenes { Upload, declare, log_in, open_window, sign_up, with_server }

const day = 24 * 3600
const file_sizes = [900, 3000, 300, 20_000, 100, 100]

// The day of March. The 7th is a Sunday, and the window is first due on Thursday the 4th.
fn day_at(time: Int) -> Int { (time - at("01T00:00:00")).floor_div(day) + 1 }

fn midnight_on(date: Int) -> Int { at("01T00:00:00") + (date - 1) * day }

fn Office.shift_on(self, date: Int) -> Shift? {
  if date % 7 == 6 or (date % 7 == 5 and not @works_fridays) { return none }
  if @holiday is some(first) and first <= date <= first + 1 { return none }
  if @season is some((first, shift)) and first <= date <= first + 2 { shift } else { @shift }
}

fn Office.is_open(self, time: Int) -> Bool {
  minute = (time - midnight_on(day_at(time))) / 60
  @shift_on(day_at(time)) is some(shift) and shift.first_minute <= minute < shift.end_minute
}

fn Office.closing(self, due_on: Int) -> Int {
  var date = due_on
  loop {
    if @shift_on(date) is some(shift) { return midnight_on(date) + shift.end_minute * 60 }
    date += 1
  }
}

data Earned {
  deadline: Int,
  calendar_version: Int,
  transfer_seconds: Int,
  outage_seconds: Int,
  extra_seconds: Int,
  is_capped: Bool,
}

data Filed {
  upload: Upload,
  declared_at: Int,
  closing: Int,
  attempts: List<Int> = [],  // when each began
  arrivals: List<Int> = [],  // when each file did, in order
  earned: Earned? = none,
  late_under: (Office, Int)? = none,  // while it's late, the calendar of when it became so
  title: Text = "",                   // its window's, when its latest file arrived
}

fn Filed.deadline(self) -> Int { @earned?.deadline else @closing }

fn Filed.is_accepted(self) -> Bool { @arrivals.size == file_sizes.size }

data Outage { id: Text, start: Int, end: Int }

data Ministry {
  cap: Int,
  office: Office = Office {},
  calendar_version: Int = 0,
  outages: List<Outage> = [],
}

fn Ministry.is_down(self, time: Int) -> Bool {
  @outages.any(outage => outage.start <= time < outage.end)
}

fn Ministry.seconds_down(self, from: Int, until: Int) -> Int {
  var total = 0
  for time in from - from % slot..until by slot {
    if @is_down(time) { total += time + slot - max(time, from) }
  }

  total
}

// The margin is 25 percent, and the slowest pace is a byte a second.
fn Ministry.transfer_seconds(self, filed: Filed) -> Int {
  in_time = filed.arrivals.filter(time => time < filed.closing)
  started_at =
    in_time.min() else filed.attempts.filter(time => time < filed.closing).min() else return 0
  measured = filed.closing - started_at
  pace = max(file_sizes[..in_time.size].sum() / max(measured, 1), 1)
  (file_sizes[in_time.size..].sum() * 125).ceil_div(pace * 100)
}

fn Ministry.earned_by(self, filed: Filed) -> Earned {
  transfer_seconds = @transfer_seconds(filed)
  var outage_seconds = @seconds_down(filed.declared_at, filed.closing)
  var owed = transfer_seconds + outage_seconds, extra_seconds = 0, time = filed.closing
  while owed > 0 and extra_seconds < @cap {
    if not @office.is_open(time) {
      time += slot
      continue
    }

    var spent = min(slot, @cap - extra_seconds)
    if @is_down(time) {
      outage_seconds += spent
    } else {
      spent = min(spent, owed)
      owed -= spent
    }

    extra_seconds += spent
    time += spent
  }

  Earned {
    deadline: time,
    calendar_version: @calendar_version,
    transfer_seconds,
    outage_seconds,
    extra_seconds,
    is_capped: owed > 0,
  }
}

type Who = ann | bo

// The model, and the clients that take the same steps on the server.
data Run {
  ministry: Ministry,
  window: Text,
  window_closing: Int,
  now: Int,
  admin: scenarios.TestClient,
  applicants: List<scenarios.TestClient>,
  filings: Map<Who, Filed> = Map(),
  title: Text = "Licences",
  due_on: Int = 4,
  is_sealed: Bool = false,
  superseded: List<Upload> = [],
  register: List<Text> = [],  // each filing's path, in the order that they were declared
  record: Text? = none,       // the reply to the opening
}

// Requests take a few milliseconds, so each step begins by going back to the whole second.
fn Run.set_clock(self) { move_clock(Duration.from_ms(@now * 1000 - checkpoint().at)) }

// Goes on to that time, and then lets the server notice any closing that has passed.
fn Run.go_to(edit self, time: Int) {
  @now = max(@now, time)
  loop {
    @set_clock()
    @notice_late()
    due = @filings.keys().filter(who => {
      @filings[who].earned is none
        and not @filings[who].is_accepted()
        and @filings[who].closing <= @now
    })

    if due.is_empty() { return }
    for who in due { @filings[who].earned = @ministry.earned_by(@filings[who]) }
    wait(3s)
    @now += 3
  }
}

fn Run.notice_late(edit self) {
  for who in @filings.keys() {
    edit filed = @filings[who]
    if filed.earned is not none and @now >= filed.deadline() and filed.late_under is none {
      filed.late_under = (@ministry.office, @ministry.calendar_version)
    }
  }
}

fn Filed.keep_later(edit self, earned: Earned) {
  if earned.deadline > @deadline() { @earned = earned }
}

fn Run.review(edit self, deadlines_after: Int) {
  if @record is not none { return }

  for who in @filings.keys() {
    edit filed = @filings[who]
    if filed.is_accepted() or filed.deadline() <= deadlines_after { continue }
    if filed.earned is none {
      filed.closing = max(filed.closing, @window_closing)
      continue
    }

    if filed.late_under is some((office, calendar_version)) {
      filed.keep_later(Ministry { ..@ministry, office, calendar_version }.earned_by(filed))
    }

    if @now < filed.deadline() {
      filed.late_under = none
      filed.keep_later(@ministry.earned_by(filed))
    }
  }
}

fn Run.set_calendar(edit self, office: Office) {
  expect @admin.put("/calendar", office.json()).status() == 200
  @ministry.office = office
  @ministry.calendar_version += 1
  closing = office.closing(@due_on)
  if @now < min(@window_closing, closing) { @window_closing = closing }
  @review(@now)
}

fn Run.correct(edit self, is_retitled: Bool, due_on: MarchDate?) {
  title = if is_retitled { "{@title}!" } else { copy @title }
  var body = json.object(), status = if is_retitled or due_on is not none { 200 } else { 400 }
  if is_retitled { body = body.put("title", title) }
  if due_on is some(date) {
    body = body.put("due_on", "2027-03-0{date}")
    if @now >= @window_closing or @now >= @ministry.office.closing(date) { status = 409 }
  }

  expect @admin.patch("/windows/{@window}", body.finish()).status() == status
  if status != 200 { return }

  @title = title
  @due_on = due_on else return
  @window_closing = @ministry.office.closing(@due_on)
  for who in @filings.keys() {
    edit filed = @filings[who]
    if not filed.is_accepted() and @now < filed.closing < @window_closing {
      filed.closing = @window_closing
    }
  }
}

fn Run.record_outage(edit self, start: Int, end: Int) {
  outage = json.object().put("start", riyadh.text(start)).put("end", riyadh.text(end))
  id = @admin.post("/outages", outage.put("reason", "network").finish()).text_at("id")
  @ministry.outages.push(Outage { id, start, end })
  @review(start)
}

// Declares the files, or replaces the declaration if there is one.
fn Run.declare(edit self, who: Who) {
  client = @applicants[Int(who)]
  is_accepted = @filings.get(who)?.is_accepted() == true
  (reply, closing) = match @filings.get(who) {
    none => (declare(client, @window, file_sizes), @window_closing)
    some(filed) => (
      client.post("{filed.upload.path}/replacement", declaration_json(file_sizes)),
      if is_accepted { max(filed.closing, @window_closing) } else { filed.closing },
    )
  }

  is_allowed = @now < closing and (@is_sealed or not is_accepted)
  expect reply.status() == if is_allowed { 201 } else { 409 }
  if is_allowed {
    if @filings.get(who)?.upload is some(replaced) {
      if is_accepted {
        @superseded.push(replaced)
      } else {
        @register.retain(path => path != replaced.path)
      }
    }

    upload = Upload { client, path: "/filings/{reply.text_at("id")}", sizes: copy file_sizes[..] }
    @register.push(upload.path)
    @filings[who] = Filed { upload, declared_at: @now, closing }
  }
}

fn Run.send(edit self, who: Who, is_spoiled: Bool = false) {
  edit filed = @filings.get(who) else return
  if filed.is_accepted() { return }

  file = filed.arrivals.size
  reply = if is_spoiled {
    filed.upload.send_bytes(file, 0, "?")
  } else {
    filed.upload.send(file, 0)
  }

  expect reply.status()
    == if @now >= filed.deadline() { 409 } else if is_spoiled { 422 } else { 200 }
  filed.attempts.push(@now)
  if reply.status() == 200 {
    filed.arrivals.push(@now)
    filed.title = @title
  }
}

fn Run.withdraw(edit self, who: Who) {
  filed = @filings.get(who) else return
  is_held = @is_sealed and @now >= filed.closing and @record is none
  is_allowed = not filed.is_accepted() and not is_held
  expect filed.upload.client.delete(filed.upload.path).status()
    == if is_allowed { 204 } else { 409 }
  if is_allowed {
    @register.retain(path => path != filed.upload.path)
    _ = @filings.swap_remove(who)
  }
}

fn Run.open(edit self) {
  reply = @admin.post("/windows/{@window}/opening", "")
  if @record is some(record) {
    expect reply.status() == 200 and reply.body == record
    return
  }

  // A deadline is the bid's closing, unless it was given extra time.
  can_act = @now < @window_closing
    or @filings.any(
      (_, filed) => @now < if filed.is_accepted() { filed.closing } else { filed.deadline() }
    )
  expect reply.status() == if can_act { 409 } else { 201 }
  if can_act { return }

  @record = reply.body
  standing = @register.filter_map(
    path => @filings.keys().first_where(who => @filings[who].upload.path == path).map(who => who)
  )
  expect reply.int_at("bids.size") == standing.size
  for i, who in standing {
    expect "/filings/{reply.text_at("bids.{i}.id")}" == @filings[who].upload.path
    expect reply.text_at("bids.{i}.applicant") == who.name
    expect reply.text_at("bids.{i}.status")
      == if @filings[who].is_accepted() { "accepted" } else { "late" }
  }
}

fn Run.compare_tender(self) {
  register = @admin.get("/windows/{@window}/filings")
  expect @register == List.filled_by(
    register.int_at("items.size"),
    i => "/filings/{register.text_at("items.{i}.id")}",
  )
  for _, filed in @filings {
    is_readable = @record is not none and filed.is_accepted()
    expect @admin.get(filed.upload.path).status() == if is_readable { 200 } else { 403 }
  }

  for upload in @superseded {
    expect upload.show().text_at("status") == "superseded"
    expect @admin.get(upload.path).status() == 403
  }
}

fn Run.compare(self) {
  if @is_sealed { @compare_tender() }
  window = @admin.get("/windows/{@window}")
  expect window.text_at("closing") == riyadh.text(@window_closing)
  expect window.text_at("title") == @title and window.text_at("due_on") == "2027-03-0{@due_on}"
  for _, filed in @filings {
    shown = filed.upload.show()
    expect shown.text_at("closing") == riyadh.text(filed.closing)
    expect shown.text_at("deadline") == riyadh.text(filed.deadline())
    expect shown.text_at("status")
      == if filed.is_accepted() {
        "accepted"
      } else if @now < filed.closing {
        "uploading"
      } else if @now < filed.deadline() {
        "extra_time"
      } else {
        "late"
      }

    // An accepted filing's calculation is read from its receipt.
    reader = if @is_sealed { filed.upload.client } else { @admin }
    source = if filed.is_accepted() { reader.get("{filed.upload.path}/receipt") } else { shown }
    if filed.is_accepted() { expect source.text_at("window_title") == filed.title }
    if filed.earned is some(earned) {
      expect earned == Earned {
        deadline: filed.deadline(),
        calendar_version: source.int_at("calculation.calendar_version"),
        transfer_seconds: source.int_at("calculation.transfer_seconds"),
        outage_seconds: source.int_at("calculation.outage_seconds"),
        extra_seconds: source.int_at("calculation.extra_seconds"),
        is_capped: source.json_at("calculation.is_capped") == "true",
      }
    } else {
      expect source.json_at("calculation") == "null"
    }
  }
}

// Steps are placed near these times of Ann's, so that they often meet.
type Landmark = now | closing | next_opening | deadline

fn Run.time_of(self, landmark: Landmark) -> Int {
  filed = @filings.get(Who.ann) else return max(@now, @window_closing)
  match landmark {
    :now => @now
    :closing => filed.closing
    :deadline => filed.deadline()
    :next_opening => {
      var time = filed.closing
      while not @ministry.office.is_open(time) { time += slot }
      time
    }
  }
}

type Step =
  | set_calendar(Office)
  | correct(Bool, MarchDate?)
  | record_outage(Landmark, Slots, Length)
  | retract_oldest
  | retract_newest
  | declare(Who)
  | send(Who)
  | send_spoiled(Who)
  | send_rest(Who)
  | go_near(Landmark, Slots)
  | cut_power

fn Run.take_step(edit self, step: Step) {
  @set_clock()
  match step {
    :set_calendar(office) => @set_calendar(office)
    :correct(is_retitled, due_on) => @correct(is_retitled, due_on)
    :record_outage(landmark, offset, length) => {
      start = (@time_of(landmark) / slot + offset) * slot
      @record_outage(start, start + length.slots * slot)
    }
    :retract_oldest | :retract_newest => if not @ministry.outages.is_empty() {
      last = @ministry.outages.size - 1
      outage = @ministry.outages.remove(if step is :retract_oldest { 0 } else { last })
      expect @admin.delete("/outages/{outage.id}").status() == 204
    }
    :declare(who) => @declare(who)
    :send(who) => @send(who)
    :send_spoiled(who) => @send(who, is_spoiled: true)
    :send_rest(who) => for _ in file_sizes { @send(who) }
    :go_near(landmark, offset) => @go_to(@time_of(landmark) + offset * slot)
    :cut_power => {
      power_loss()
      start([])
      @go_to(checkpoint().at / 1000)
    }
  }

  @compare()
}

table Cap   | seconds: CapSeconds {
  two_hours | 7200
  most      | 86_400
  odd       | 1001
  zero      | 0
}

// Ann declares at 13:00 on the due date.
fn begin_run(cap: Cap, is_sealed: Bool = false) -> Run {
  admin = log_in("admin")
  policy = Policy { cap_seconds: cap.seconds, margin_percent: 25, slowest_pace: 1 }
  var run = Run {
    ministry: Ministry { cap: cap.seconds },
    window: open_window(admin, "2027-03-04", policy, is_sealed).text_at("id"),
    window_closing: at("04T14:30:00"),
    now: at("04T13:00:00"),
    admin,
    applicants: [sign_up("ann"), sign_up("bo")],
    is_sealed,
  }

  run.take_step(:declare(:ann))
  run
}

// `before` begins at Ann's declaration, and `after` at her closing.
fn play(cap: Cap, before: [Step], after: [Step]) {
  with_server(() => {
    var run = begin_run(cap)
    for step in before { run.take_step(step) }
    run.take_step(:go_near(:closing, 0))
    for step in after { run.take_step(step) }

    // Each applicant tries a block in their last second, and another at their deadline.
    run.go_to(run.filings.values().map(filed => filed.closing).max() else panic("Ann has one"))
    for who in run.filings.keys().sorted_by(who => run.filings[who].deadline()) {
      for offset in [-1, 0] {
        run.go_to(run.filings[who].deadline() + offset)
        run.take_step(:send(who))
      }
    }
  })
}

type Steps = List<Step> where it.size <= 10

test "through any calendars and outages, a block is taken until the model's deadline" (
  cap: Cap,
  is_under_way: Bool,
  before: Steps,
  after: Steps,
) with scenarios {
  set_time_limit(5m)
  first: List<Step> = if is_under_way { [:go_near(:closing, -2), :send(:ann)] } else { [] }
  play(cap, first + before, after)
}

// The runs above seldom change the calendar between a filing's deadline and an outage.
test "a late filing is credited as in the model, whatever the calendars before and since" (
  in_time: Office,
  since: Office,
  outage: (Landmark, Slots, Length),
  after: Steps,
) with scenarios {
  set_time_limit(5m)
  (landmark, offset, length) = outage
  first: List<Step> = [
    :set_calendar(in_time),
    :go_near(:deadline, 1),
    :set_calendar(since),
    :record_outage(landmark, offset, length),
  ]

  play(:two_hours, [:go_near(:closing, -2), :send(:ann)], first + after)
}

// Nor do they often move the due date both ways, on each side of a calendar.
test "a due date that's moved twice gives the model's deadlines" (
  dates: (MarchDate, MarchDate),
  office: Office,
  after: Steps,
) with scenarios {
  set_time_limit(5m)
  before: List<Step> = [
    :send(:ann),
    :correct(true, dates.0),
    :set_calendar(office),
    :correct(false, dates.1),
    :declare(:bo),
  ]

  play(:two_hours, before, after)
}

// Drawn runs seldom have all of these at once.
test "extra time crosses a weekend, a new holiday, and outages that overlap or are retracted"
    with scenarios {
  play(
    each(Cap.all),
    [
      :record_outage(:closing, -4, :half_hour),
      :record_outage(:closing, -3, :two_hours),
      :set_calendar(Office { shift: :short }),
      :declare(:bo),
      :send_spoiled(:bo),
      :go_near(:closing, -1),
      :send(:ann),
    ],
    [
      :set_calendar(Office { holiday: 7, season: (8, :short) }),
      :record_outage(:next_opening, 0, :two_hours),
      :record_outage(:next_opening, 1, :half_hour),
      :retract_oldest,
      :send(:ann),
      :set_calendar(Office { works_fridays: true }),
      :cut_power,
      :go_near(:deadline, 1),
      :set_calendar(Office { holiday: 9 }),
      :record_outage(:deadline, -1, :two_hours),
      :send_rest(:bo),
    ],
  )
}

// How far a bid has come when the calendar first changes.
type FirstStep = declared | under_way | accepted

fn Run.begin_bid(edit self, who: Who, first: FirstStep) {
  @take_step(:declare(who))
  match first {
    :declared => {}
    :under_way => @take_step(:send(who))
    :accepted => @take_step(:send_rest(who))
  }
}

type Move = step(Step) | finish_and_replace(Who) | withdraw(Who) | open
type Moves = List<Move> where it.size <= 6

fn Run.make_move(edit self, move: Move) {
  @set_clock()
  match move {
    :step(step) => @take_step(step)
    :finish_and_replace(who) => for step in [Step.send_rest(who), :declare(who)] {
      @take_step(step)
    }
    :withdraw(who) => @withdraw(who)
    :open => @open()
  }

  @compare()
}

test "a tender goes as in the model, before closing, in extra time and after its opening" (
  cap: Cap,
  first_steps: (FirstStep, FirstStep),
  office: Office,
  phases: [Moves; 3],
) with scenarios {
  set_time_limit(5m)
  with_server(() => {
    var run = begin_run(cap, is_sealed: true)
    run.begin_bid(:ann, first_steps.0)
    run.begin_bid(:bo, first_steps.1)
    run.take_step(:set_calendar(office))
    for move in phases[0] + [Move.step(:go_near(:closing, 0))] + phases[1] { run.make_move(move) }

    // The admin tries to open it on each side of every closing and deadline.
    while run.record is none {
      times = run.filings.values().flat_map(filed => [filed.closing, filed.deadline()])
      next = (times + [run.window_closing]).filter(time => time > run.now).min() else run.now
      for offset in [-1, 0] {
        run.go_to(next + offset)
        run.make_move(:open)
      }
    }

    run.take_step(:record_outage(:deadline, -1, :three_days))
    for move in phases[2] { run.make_move(move) }
  })
}
