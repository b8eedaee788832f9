// These tests break each rule in `State.rules` on purpose. The routes never do, so nothing else
// would notice if a rule were weakened or removed.
import json
import time
import server/members
import ./access { Role }
import ./extra_time { Conditions, Policy }
import ./samples {
  at, block_of, calendar_from, declaration_json, ramadan, ramadan_json, sample_policy,
  sample_window, verify,
}

// Returns the name of the rule that this edit of `before` breaks, at 14:00 on 1 March.
fn broken_rule(before: State, user_id: Str, role: Role, make_edit: fn(edit State)) -> Text? {
  var after = copy before
  var tx = saved_state.fake_tx(user_id, Moment.from_seconds(at("01T14:00:00")), role: role.rank)
  make_edit(edit after)
  saved_state.run_rules(before, after, edit tx)
  tx.broken_rule.map(rule => "{rule.text()}")
}

fn add_outage(edit state: State) {
  state.outages.put("o", Outage { span: Span { start: 0, end: 9 }, reason: "a", recorded_by: "cy" })
}

test "only staff record outages" {
  expect broken_rule(State {}, "cy", :clerk, add_outage) is none
  expect broken_rule(State {}, "ann", :applicant, add_outage) == "only staff record outages"
}

fn invite(edit state: State, expires_at: Str = "15T14:00:00") {
  state.invitations.put([0; 32], Invitation { expires_at: at(expires_at) })
}

test "only an admin makes an invitation" {
  expect broken_rule(State {}, "al", :admin, state => invite(edit state)) is none
  expect broken_rule(State {}, "cy", :clerk, state => invite(edit state))
    == "only an admin makes an invitation"
}

test "an invitation never changes, and is used only before it expires" {
  rule = "an invitation never changes, and is used only before it expires"
  var live = State {}, expired = State {}
  invite(edit live, "01T14:00:01")
  invite(edit expired, "01T14:00:00")
  expect broken_rule(live, "ann", :applicant, state => state.invitations.remove([0; 32])) is none
  expect broken_rule(expired, "ann", :applicant, state => state.invitations.remove([0; 32])) == rule
  expect broken_rule(live, "al", :admin, state => invite(edit state)) == rule
}

test "only an admin adds a calendar, and earlier ones are kept" {
  var before = State {}
  before.calendars.put(1, Calendar.usual())
  expect broken_rule(before, "al", :admin, state => state.calendars.put(2, ramadan())) is none
  expect broken_rule(before, "cy", :clerk, state => state.calendars.put(2, ramadan()))
    == "only an admin adds a calendar"

  rule = "earlier calendars are kept"
  expect broken_rule(before, "al", :admin, state => state.calendars.put(1, ramadan())) == rule
  expect broken_rule(before, "al", :admin, state => state.calendars.remove(1)) == rule
}

fn retitle(edit state: State) {
  _ = state.windows.update("w", window => window.retitle("Permits"))
}

test "only an admin makes or changes a window, and its policy, seal and original title stay" {
  before = with_window()
  expect broken_rule(before, "al", :admin, retitle) is none
  expect broken_rule(before, "cy", :clerk, retitle) == "only an admin makes or changes a window"
  expect broken_rule(before, "cy", :clerk, state => state.windows.put("x", sample_window()))
    == "only an admin makes or changes a window"

  rule = "a window is kept, with its policy, its seal and its original title"
  expect broken_rule(before, "al", :admin, state => state.windows.remove("w")) == rule
  expect broken_rule(before, "al", :admin, state => {
    _ = state.windows.update("w", window => window.policy.cap_seconds = 0)
  }) == rule

  expect broken_rule(before, "al", :admin, seal_window) == rule
  expect broken_rule(before, "al", :admin, state => {
    _ = state.windows.update("w", window => window.title = "Permits")
  }) == rule
}

fn seal_window(edit state: State) {
  _ = state.windows.update("w", window => window.is_sealed = true)
}

fn move_window(edit state: State, closing: Str) {
  state.windows.put("w", Window { ..sample_window(), closing: at(closing) })
}

test "a window is never reopened, and its closing is never put in the past" {
  rule = "a window is never reopened, and its closing is never put in the past"
  (open, closed) = (with_window(), with_window("01T14:00:00"))
  expect broken_rule(open, "al", :admin, state => move_window(edit state, "01T14:00:01")) is none
  expect broken_rule(open, "al", :admin, state => move_window(edit state, "01T14:00:00")) == rule
  expect broken_rule(closed, "al", :admin, state => move_window(edit state, "01T15:00:00")) == rule
  expect broken_rule(closed, "al", :admin, retitle) is none
  expect broken_rule(closed, "al", :admin, change_due_date) == rule
}

fn change_due_date(edit state: State) {
  _ = state.windows.update("w", window => window.due_on = time.Date {
    year: 2027,
    month: 3,
    day: 2,
  })
}

fn monday_plus(days: Int) -> time.Date {
  sample_window().due_on.plus_days(days) else panic("that's a date")
}

test "a due date moves at most 60 days later at a time" {
  days = each(-365, 60, 61)
  expect broken_rule(with_window(), "al", :admin, state => {
    _ = state.windows.update("w", window => window.due_on = monday_plus(days))
  }) == if days > 60 { some("a due date moves at most 60 days later at a time") } else { none }
}

fn holiday_until(last: Str) -> Calendar { calendar_from(ramadan_json(eid_last: last)) }

test "a new calendar has no holiday of more than 60 days, though a saved one may" {
  var before = State {}
  before.calendars.put(1, holiday_until("2028-03-06"))
  closing = before.calendar().closing_for(monday_plus(6))
  expect riyadh.text(closing) == "2028-03-07T14:30:00+03:00"

  expect broken_rule(
    before,
    "al",
    :admin,
    state => state.calendars.put(2, holiday_until("2027-05-05")),
  ) is none
  expect broken_rule(
    before,
    "al",
    :admin,
    state => state.calendars.put(2, holiday_until("2027-05-06")),
  ) == "a new calendar has no holiday of more than 60 days"
}

fn one_file(size: Int) -> Declaration {
  json.try_decode<Declaration>(declaration_json([size])) else panic("it's valid")
}

fn new_filing(closing: Str = "01T14:30:00", size: Size = 5, when: Str = "01T14:00:00") -> Filing {
  Filing("ann", "w", at(closing), [size], at(when))
}

fn declare(edit state: State, closing: Str, size: Size = 5, id: Str = "f") {
  state.filings.put(id, new_filing(closing, size))
  state.declarations.put(id, Private("ann", one_file(size)))
}

fn with_window(closing: Str = "01T14:30:00") -> State {
  var state = State {}
  move_window(edit state, closing)
  state
}

// Ann has declared a file of five bytes.
fn with_filing(closing: Str = "01T14:30:00") -> State {
  var state = with_window()
  declare(edit state, closing)
  state
}

test "a declaration is made by its applicant before closing, and never changes" {
  rule = "a declaration is made by its applicant before closing, and never changes"
  expect broken_rule(
    with_window("01T14:00:01"),
    "ann",
    :applicant,
    state => declare(edit state, "01T14:00:01"),
  ) is none
  expect broken_rule(
    with_window("01T14:00:00"),
    "ann",
    :applicant,
    state => declare(edit state, "01T14:00:00"),
  ) == rule
  expect broken_rule(with_window(), "al", :admin, state => declare(edit state, "01T14:30:00"))
    == rule
  expect broken_rule(
    with_filing(),
    "ann",
    :applicant,
    state => declare(edit state, "01T14:30:00", 6),
  ) == rule
  expect broken_rule(with_filing(), "ann", :applicant, state => state.declarations.remove("f"))
    == rule
}

test "nobody declares a filing while they're staff" {
  expect broken_rule(
    with_window(),
    "ann",
    each(Role.clerk, Role.admin),
    state => declare(edit state, "01T14:30:00"),
  ) == "nobody declares a filing while they're staff"
}

test "nobody is made staff while they have an unfinished filing" {
  var tx = saved_state.fake_tx("al", Moment.from_seconds(at("01T14:00:00")), role: Role.admin.rank)
  id = members.add_account(edit tx, "bo", members.no_password(), database).id
  members.set_role(edit tx, id, Role.clerk.rank, members.allowed_by_app(), database)

  var state = with_window()
  state.filings.put("f", Filing(id, "w", at("01T14:30:00"), [5], at("01T14:00:00")))
  saved_state.run_rules(state, state, edit tx)
  expect tx.broken_rule.map(rule => "{rule.text()}")
    == "nobody is made staff while they have an unfinished filing"
}

fn send_block(edit state: State) { send_block_at(edit state, "01T14:00:00") }

// Records Ann's first block as if it came at that time.
fn send_block_at(edit state: State, when: Str, title: Label = "Licences") {
  (block, bytes) = ((one_file(5).blocks_of(0) else panic("it has a file"))[0], block_of(0, 0, 5))
  verified = verify(block, bytes) else panic("it matches")
  _ = state.filings.update("f", filing => {
    filing.mark_arrived(verified, title, at(when), at(when)) catch _ { panic("it's in time") }
  })
}

test "a block is added only by its applicant, and before their deadline" {
  rule = "a block is added only by its applicant, and before their deadline"
  expect broken_rule(with_filing(), "ann", :applicant, send_block) is none
  expect broken_rule(with_filing(), "al", :admin, send_block) == rule
  expect broken_rule(
    with_filing("01T14:00:00"),
    "ann",
    :applicant,
    state => send_block_at(edit state, "01T12:00:00"),
  ) == rule
}

fn attempt_block(edit state: State) {
  conditions = Conditions { calendar: Calendar.usual(), calendar_version: 0, outages: [] }
  now = at("01T14:00:00")
  _ = state.filings.update("f", filing => filing.attempt(now, sample_policy, conditions, now))
}

test "only its applicant puts an upload under way, and its earliest attempt is never forgotten" {
  rule = "only its applicant puts an upload under way, and its earliest attempt is never forgotten"
  var before = with_filing()
  expect broken_rule(before, "ann", :applicant, attempt_block) is none
  expect broken_rule(before, "al", :admin, attempt_block) == rule
  attempt_block(edit before)
  expect broken_rule(before, "ann", :applicant, state => declare(edit state, "01T14:30:00")) == rule
}

test "an accepted filing never changes, except to be superseded" {
  var before = with_filing()
  send_block(edit before)
  expect broken_rule(before, "ann", :applicant, state => declare(edit state, "01T14:30:00"))
    == "an accepted filing never changes, except to be superseded"
}

test "a deadline never gets earlier" {
  expect broken_rule(with_filing(), "al", :admin, state => {
    move_window(edit state, "01T14:30:01")
    declare(edit state, "01T14:30:01")
  }) is none

  expect broken_rule(with_filing(), "al", :admin, state => declare(edit state, "01T14:29:59"))
    == "a deadline never gets earlier"
}

fn withdraw(edit state: State) {
  state.filings.remove("f")
  state.declarations.remove("f")
}

test "a filing stays its applicant's, and only they withdraw it" {
  rule = "a filing stays its applicant's, and only they withdraw it"
  expect broken_rule(with_filing(), "ann", :applicant, withdraw) is none
  expect broken_rule(with_filing(), "al", :admin, withdraw) == rule
  stolen = Filing("bo", "w", at("01T14:30:00"), [5], at("01T12:00:00"))
  expect broken_rule(with_filing(), "bo", :applicant, state => state.filings.put("f", stolen))
    == rule
}

// Gives Ann credit for two and a half hours of an outage, under a policy with that cap.
fn extend(edit state: State, cap_seconds: extra_time.CapSeconds) {
  outage = Span { start: at("01T14:00:00"), end: at("02T09:30:00") }
  conditions = Conditions { calendar: Calendar.usual(), calendar_version: 0, outages: [outage] }
  policy = Policy { ..sample_policy, cap_seconds }
  _ = state.filings.update("f", filing => filing.review(policy, conditions, at("01T14:30:00")))
}

test "extra time is never more than the window's cap" {
  expect broken_rule(with_filing(), "", :applicant, state => extend(edit state, 7200)) is none
  expect broken_rule(with_filing(), "", :applicant, state => extend(edit state, 7201))
    == "extra time is never more than the window's cap"
}

test "a new filing waits for each declared block, and has no attempt and no extra time" {
  spoil = each(0..6)
  expect broken_rule(with_window(), "ann", :applicant, state => {
    declare(edit state, "01T14:30:00")
    match spoil {
      0 => state.declarations.remove("f")
      1 => state.filings.put("f", new_filing(size: 6))
      2 => state.filings.put("f", new_filing(when: "01T13:59:59"))
      3 => attempt_block(edit state)
      4 => send_block(edit state)
      else => extend(edit state, 7200)
    }
  }) == "a new filing waits for each declared block, and has no attempt and no extra time"
}

test "a new filing closes with its window, or with the filing that it replaces" {
  rule = "a new filing closes with its window, or with the filing that it replaces"
  expect broken_rule(State {}, "ann", :applicant, state => declare(edit state, "01T14:30:00"))
    == rule

  // Ann's first filing closes at 15:00, though the window now closes at 14:30.
  for (is_replacement, closing, is_allowed) in [
    (false, "01T14:30:00", true),
    (false, "01T14:29:59", false),
    (false, "01T15:00:00", false),
    (true, "01T15:00:00", true),
    (true, "01T15:00:01", false),
    (true, "01T14:30:00", false),
  ] {
    expect broken_rule(with_filing("01T15:00:00"), "ann", :applicant, state => {
      if is_replacement { withdraw(edit state) }
      declare(edit state, closing, id: "g")
    }) == if is_allowed { none } else { some(rule) }
  }

  // A closing can't be taken to another window.
  expect broken_rule(with_filing(), "ann", :applicant, state => {
    withdraw(edit state)
    declare(edit state, "01T14:30:00", id: "g")
    state.filings.put("g", Filing("ann", "x", at("01T14:30:00"), [5], at("01T14:00:00")))
  }) == rule
}

test "a filing keeps its window, its size and the time of its declaration" {
  changed = each(
    Filing("ann", "x", at("01T14:30:00"), [5], at("01T14:00:00")),
    new_filing(size: 6),
    new_filing(when: "01T12:00:00"),
  )

  expect broken_rule(with_filing(), "ann", :applicant, state => state.filings.put("f", changed))
    == "a filing keeps its window, its size and the time of its declaration"
}

test "a filing's closing moves only to its window's, and only until it has passed" {
  for (was, closing, is_allowed) in [
    ("01T14:00:01", "01T14:30:00", true),
    ("01T14:00:01", "01T14:30:01", false),
    ("01T14:00:00", "01T14:30:00", false),
  ] {
    expect broken_rule(with_filing(was), "al", :admin, state => declare(edit state, closing))
      == if is_allowed {
        none
      } else {
        some("a filing's closing moves only to its window's, and only until it has passed")
      }
  }
}

fn wait_for_blocks(edit state: State, take sizes: List<Size>) {
  state.filings.put("f", Filing("ann", "w", at("01T14:30:00"), sizes, at("01T14:00:00")))
}

fn lose_block(edit state: State) {
  _ = state.filings.update("f", filing => filing.lose_blocks([(0, 5)]))
}

test "no caller makes the server forget a block that has arrived" {
  rule = "no caller makes the server forget a block that has arrived"
  var before = with_filing()
  wait_for_blocks(edit before, [5, 6])
  expect broken_rule(before, "ann", :applicant, state => wait_for_blocks(edit state, [11])) == rule
  expect broken_rule(before, "ann", :applicant, send_block) is none
  send_block(edit before)
  expect broken_rule(before, "ann", :applicant, state => wait_for_blocks(edit state, [5, 6]))
    == rule
  expect broken_rule(before, "ann", :applicant, lose_block) == rule
  expect broken_rule(before, "al", :admin, lose_block) == rule
  expect broken_rule(before, "", :applicant, lose_block) is none
}

test "only a block that arrives starts the pace or makes a filing accepted" {
  var before = with_filing()
  wait_for_blocks(edit before, [5, 6])
  send_block(edit before)
  expect broken_rule(before, "ann", :applicant, state => {
    wait_for_blocks(edit state, [5, 6])
    send_block_at(edit state, "01T13:59:59")
  }) == "only a block that arrives starts the pace or makes a filing accepted"
}

test "a filing is accepted as its last block arrives" {
  expect broken_rule(
    with_filing(),
    "ann",
    :applicant,
    state => send_block_at(edit state, "01T13:59:59"),
  ) == "a filing is accepted as its last block arrives"
}

test "a filing is accepted under the title that its window has then" {
  expect broken_rule(
    with_filing(),
    "ann",
    :applicant,
    state => send_block_at(edit state, "01T14:00:00", "Permits"),
  ) == "a filing is accepted under the title that its window has then"
}

fn with_bid(closing: Str = "01T14:30:00") -> State {
  var state = with_filing(closing)
  seal_window(edit state)
  state
}

fn declare_again(edit state: State) { declare(edit state, "01T14:30:00", id: "g") }

test "nobody gets a second standing bid in a window" {
  var before = with_bid()
  if each(false, true) { send_block(edit before) }
  expect broken_rule(with_filing(), "ann", :applicant, declare_again) is none
  expect broken_rule(before, "ann", :applicant, declare_again)
    == "nobody gets a second standing bid in a window"
}

test "a bid can't be withdrawn from its closing until the opening" {
  expect broken_rule(with_bid("01T14:00:01"), "ann", :applicant, withdraw) is none
  expect broken_rule(with_filing("01T14:00:00"), "ann", :applicant, withdraw) is none
  expect broken_rule(with_bid("01T14:00:00"), "ann", :applicant, withdraw)
    == "a bid can't be withdrawn from its closing until the opening"

  var opened = with_bid("01T14:00:00")
  hold_opening(edit opened)
  expect broken_rule(opened, "ann", :applicant, withdraw) is none
}

fn with_accepted_bid(closing: Str = "01T14:30:00", window_closing: Str = "01T14:30:00") -> State {
  var state = with_window(window_closing)
  seal_window(edit state)
  declare(edit state, closing)
  send_block_at(edit state, "01T12:00:00")
  state
}

fn supersede(edit state: State) {
  state.filings.put("f", (state.filings.get("f") else panic("Ann has a filing")).superseded())
}

fn replace_bid(edit state: State, closing: Str = "01T14:30:00") {
  supersede(edit state)
  declare(edit state, closing, id: "g")
}

test "the bid that supersedes another has the later of its closing and the window's" {
  (own, window) = each(("01T14:00:00", "01T15:00:00"), ("01T15:00:00", "01T14:00:00"))
  before = with_accepted_bid(own, window)
  expect broken_rule(before, "ann", :applicant, state => replace_bid(edit state, "01T15:00:00"))
    is none
  for closing in ["01T14:59:59", "01T15:00:01"] {
    expect broken_rule(before, "ann", :applicant, state => replace_bid(edit state, closing))
      == "a new filing closes with its window, or with the filing that it replaces"
  }
}

test "only a bid is superseded, by its applicant's next, and for good" {
  rule = "only an accepted bid is superseded, by its applicant's next, before its or its window's closing"
  var ordinary = with_filing(), bid = with_accepted_bid()
  send_block(edit ordinary)
  expect broken_rule(ordinary, "ann", :applicant, state => replace_bid(edit state)) == rule
  expect broken_rule(bid, "ann", :applicant, supersede) == rule
  expect broken_rule(bid, "al", :admin, supersede) == rule

  standing = bid.filings.get("f") else panic("Ann has a bid")
  supersede(edit bid)
  for is_removed in [false, true] {
    expect broken_rule(bid, "ann", :applicant, state => {
      if is_removed { withdraw(edit state) } else { state.filings.put("f", standing) }
    }) == "an accepted filing never changes, except to be superseded"
  }
}

fn hold_opening(edit state: State, when: Str = "01T14:00:00") {
  state.openings.put("w", Opening { opened_at: at(when), opened_by: "al", bids: [] })
}

test "only an admin holds an opening, and its record never changes" {
  var before = with_accepted_bid("01T14:00:00", "01T14:00:00")
  expect broken_rule(before, "al", :admin, state => hold_opening(edit state)) is none
  expect broken_rule(before, "cy", :clerk, state => hold_opening(edit state))
    == "only an admin holds an opening"

  rule = "the record of an opening never changes"
  hold_opening(edit before, "01T13:00:00")
  expect broken_rule(before, "al", :admin, state => hold_opening(edit state)) == rule
  expect broken_rule(before, "al", :admin, state => state.openings.remove("w")) == rule
}

test "only a sealed window has an opening, and only once it has closed" {
  for (before, when) in [
    (with_window("01T14:00:00"), "01T14:00:00"),
    (with_accepted_bid("01T14:00:00", "01T14:00:01"), "01T14:00:00"),
    (with_accepted_bid("01T14:00:00", "01T14:00:00"), "01T14:00:01"),
  ] {
    expect broken_rule(before, "al", :admin, state => hold_opening(edit state, when))
      == "only a sealed window has an opening, and only once it has closed"
  }
}

test "from the opening on, no bid is made or changed" {
  var before = with_bid()
  hold_opening(edit before)
  change = each(0..4)
  expect broken_rule(before, "ann", :applicant, state => match change {
    0 => attempt_block(edit state)
    1 => send_block(edit state)
    2 => extend(edit state, 7200)
    else => {
      withdraw(edit state)
      declare_again(edit state)
    }
  }) == "from the opening on, no bid is made or changed"
}

test "from the opening on, a window keeps its due date" {
  var before = with_bid()
  expect broken_rule(before, "al", :admin, change_due_date) is none
  hold_opening(edit before)
  expect broken_rule(before, "al", :admin, change_due_date)
    == "from the opening on, a window keeps its due date"
}
