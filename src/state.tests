// These tests break each rule in `State.rules` on purpose. The routes never do, so nothing else
// would notice if a rule were weakened or removed.
import json
import ./extra_time { Conditions, Policy }
import ./samples { sample_policy, at, block_of, declaration_json, monday_window, ramadan }

// Returns the name of the rule that this edit of `before` breaks, at 14:00 on 1 March.
fn broken_rule(before: State, user_id: Str, role: Role, make_edit: fn(edit State)) -> Text? {
  var after = copy before
  var tx = saved_state.fake_tx(user_id, Moment.from_seconds(at("01T14:00:00")), role: role.rank)
  make_edit(edit after)
  saved_state.run_rules(before, after, edit tx)
  tx.broken_rule.map(rule => "{rule.text()}")
}

fn add_outage(edit state: State) {
  state.outages.put("o", Outage { span: Span { start: 0, end: 9 }, reason: "a", recorded_by: "cy" })
}

test "only staff record outages" {
  expect broken_rule(State {}, "cy", :clerk, add_outage) is none
  expect broken_rule(State {}, "ann", :applicant, add_outage) == "only staff record outages"
}

test "only an admin adds a calendar, and earlier ones are kept" {
  rule = "only an admin adds a calendar, and earlier ones are kept"
  var before = State {}
  before.calendars.put(1, Calendar.usual())
  expect broken_rule(before, "al", :admin, state => state.calendars.put(2, ramadan())) is none
  expect broken_rule(before, "cy", :clerk, state => state.calendars.put(2, ramadan())) == rule
  expect broken_rule(before, "al", :admin, state => state.calendars.put(1, ramadan())) == rule
}

test "only an admin opens a window, and only its closing ever changes" {
  rule = "only an admin opens a window, and only its closing ever changes"
  var before = State {}
  before.windows.put("w", monday_window())
  expect broken_rule(before, "cy", :clerk, state => state.windows.put("x", monday_window())) == rule
  expect broken_rule(before, "al", :admin, state => state.windows.remove("w")) == rule
  expect broken_rule(before, "al", :admin, state => {
    _ = state.windows.update("w", window => window.policy.cap_seconds = 0)
  }) == rule
}

fn declare(edit state: State, closing: Str, size: Int = 5) {
  declaration = json.try_decode<Declaration>(declaration_json([size])) else panic("it's valid")
  state.filings.put(
    "f",
    Filing("ann", "w", at(closing), declaration.block_sizes(), at("01T12:00:00")),
  )
  state.declarations.put("f", Private("ann", declaration))
}

fn with_window() -> State {
  var state = State {}
  state.windows.put("w", monday_window())
  state
}

// Ann has declared a file of five bytes.
fn with_filing(closing: Str = "01T14:30:00") -> State {
  var state = with_window()
  declare(edit state, closing)
  state
}

test "a declaration is made by its applicant before closing, and never changes" {
  rule = "a declaration is made by its applicant before closing, and never changes"
  expect broken_rule(with_window(), "ann", :applicant, state => declare(edit state, "01T14:00:01"))
    is none
  expect broken_rule(with_window(), "ann", :applicant, state => declare(edit state, "01T14:00:00"))
    == rule
  expect broken_rule(with_window(), "al", :admin, state => declare(edit state, "01T14:30:00"))
    == rule
  expect broken_rule(
    with_filing(),
    "ann",
    :applicant,
    state => declare(edit state, "01T14:30:00", 6),
  ) == rule
  expect broken_rule(with_filing(), "ann", :applicant, state => state.declarations.remove("f"))
    == rule
}

// Ann's only block is recorded as if it came at noon.
fn send_block(edit state: State) {
  declaration = json.try_decode<Declaration>(declaration_json([5])) else panic("it's valid")
  (block, bytes) = ((declaration.blocks_of(0) else panic("it has a file"))[0], block_of(0, 0, 5))
  verified = block.verify(bytes) else panic("it matches")
  _ = state.filings.update("f", filing => {
    filing.receive(verified, at("01T12:00:00"), at("01T12:00:00")) catch _ { panic("it's in time") }
  })
}

test "a block is added only by its applicant, and before their deadline" {
  rule = "a block is added only by its applicant, and before their deadline"
  expect broken_rule(with_filing(), "ann", :applicant, send_block) is none
  expect broken_rule(with_filing(), "al", :admin, send_block) == rule
  expect broken_rule(with_filing("01T14:00:00"), "ann", :applicant, send_block) == rule
}

fn attempt_block(edit state: State) {
  conditions = Conditions { calendar: Calendar.usual(), calendar_version: 0, outages: [] }
  now = at("01T14:00:00")
  _ = state.filings.update("f", filing => filing.attempt(now, sample_policy, conditions, now))
}

test "only its applicant puts an upload under way, and its earliest attempt is never forgotten" {
  rule = "only its applicant puts an upload under way, and its earliest attempt is never forgotten"
  var before = with_filing()
  expect broken_rule(before, "ann", :applicant, attempt_block) is none
  expect broken_rule(before, "al", :admin, attempt_block) == rule
  attempt_block(edit before)
  expect broken_rule(before, "ann", :applicant, state => declare(edit state, "01T14:30:00")) == rule
}

test "an accepted filing never changes" {
  var before = with_filing()
  send_block(edit before)
  expect broken_rule(before, "ann", :applicant, state => declare(edit state, "01T14:30:00"))
    == "an accepted filing never changes"
}

test "a deadline never gets earlier" {
  expect broken_rule(with_filing(), "al", :admin, state => declare(edit state, "01T14:30:01"))
    is none
  expect broken_rule(with_filing(), "al", :admin, state => declare(edit state, "01T14:29:59"))
    == "a deadline never gets earlier"
}

fn withdraw(edit state: State) {
  state.filings.remove("f")
  state.declarations.remove("f")
}

test "a filing stays its applicant's, and only they withdraw it" {
  rule = "a filing stays its applicant's, and only they withdraw it"
  expect broken_rule(with_filing(), "ann", :applicant, withdraw) is none
  expect broken_rule(with_filing(), "al", :admin, withdraw) == rule
  stolen = Filing("bo", "w", at("01T14:30:00"), [5], at("01T12:00:00"))
  expect broken_rule(with_filing(), "bo", :applicant, state => state.filings.put("f", stolen))
    == rule
}

// Gives Ann credit for an outage of two and a half hours, under a policy with that cap.
fn extend(edit state: State, cap_seconds: extra_time.CapSeconds) {
  outage = Span { start: at("01T12:00:00"), end: at("01T14:30:00") }
  conditions = Conditions { calendar: Calendar.usual(), calendar_version: 0, outages: [outage] }
  policy = Policy { ..sample_policy, cap_seconds }
  _ = state.filings.update("f", filing => filing.review(policy, conditions, at("01T14:30:00")))
}

test "extra time is never more than the window's cap" {
  expect broken_rule(with_filing(), "", :applicant, state => extend(edit state, 7200)) is none
  expect broken_rule(with_filing(), "", :applicant, state => extend(edit state, 7201))
    == "extra time is never more than the window's cap"
}
