// These tests break each rule in `State.rules` on purpose. The routes never do, so nothing else
// would notice if a rule were weakened or removed.
import ./samples { monday_window, ramadan }

// Returns the name of the rule that this edit of `before` breaks.
fn broken_rule(before: State, user_id: Str, role: Role, make_edit: fn(edit State)) -> Text? {
  var after = copy before, tx = saved_state.fake_tx(user_id, Moment.epoch(), role: role.rank)
  make_edit(edit after)
  saved_state.run_rules(before, after, edit tx)
  tx.broken_rule.map(rule => "{rule.text()}")
}

fn add_outage(edit state: State) {
  state.outages.put("o", Outage { span: Span { start: 0, end: 9 }, reason: "a", recorded_by: "cy" })
}

test "only staff record outages" {
  expect broken_rule(State {}, "cy", :clerk, add_outage) is none
  expect broken_rule(State {}, "ann", :applicant, add_outage) == "only staff record outages"
}

test "only an admin adds a calendar, and earlier ones are kept" {
  rule = "only an admin adds a calendar, and earlier ones are kept"
  var before = State {}
  before.calendars.put(1, Calendar.usual())
  expect broken_rule(before, "al", :admin, state => state.calendars.put(2, ramadan())) is none
  expect broken_rule(before, "cy", :clerk, state => state.calendars.put(2, ramadan())) == rule
  expect broken_rule(before, "al", :admin, state => state.calendars.put(1, ramadan())) == rule
}

test "only an admin opens a window, and only its closing ever changes" {
  rule = "only an admin opens a window, and only its closing ever changes"
  var before = State {}
  before.windows.put("w", monday_window())
  expect broken_rule(before, "cy", :clerk, state => state.windows.put("x", monday_window())) == rule
  expect broken_rule(before, "al", :admin, state => state.windows.remove("w")) == rule
  expect broken_rule(before, "al", :admin, state => {
    _ = state.windows.update("w", window => window.policy.cap_seconds = 0)
  }) == rule
}
