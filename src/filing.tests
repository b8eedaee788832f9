import ./calendar { Calendar }
import ./deadlines
import ./declaration { Block }
import ./samples {
  add_calendar, add_outage, at, checksum_of, ramadan, ramadan_json, sample_policy, sample_window,
  verify,
}
import ./spans { Span }
import ./state { State }

fn Filing.send(edit self, number: Size, when: Str) {
  verified =
    verify(Block { number, size: 1, checksum: checksum_of("a") }, "a") else panic("it matches")
  @mark_arrived(verified, "Licences", at(when), at(when))
}

fn Filing.review_at(edit self, when: Str, calendar: Calendar, take outages: List<Span> = []) {
  @review(sample_policy, Conditions { calendar, calendar_version: 0, outages }, at(when))
}

// The first block gives a pace of 1,000 bytes a second, so the other two earn ten minutes.
fn under_way() -> Filing {
  sizes: List<Size> = [3_600_000, 240_000, 240_000]
  var filing = Filing("ann", "w", at("01T14:30:00"), sizes, at("01T12:00:00"))
  filing.send(0, "01T13:30:00") catch _ { panic("that's before closing") }
  filing
}

test "a filing is accepted at its last block, in any order, and a repeat changes nothing" {
  var filing = under_way()
  filing.send(2, "01T14:00:00")
  filing.send(2, "01T14:01:00")
  expect filing.remaining_bytes() == 240_000 and filing.accepted_at is none
  filing.send(1, "01T14:29:59")
  filing.send(1, "09T00:00:00")
  filing.review_at("09T00:00:00", Calendar.usual())
  expect filing.accepted_at == at("01T14:29:59") and filing.extension is none
}

test "blocks are taken overnight, and up to the last second of extra time" {
  var filing = under_way()
  filing.review_at("01T14:29:59", Calendar.usual())
  expect filing.extension is none and filing.status(at("01T14:30:00")) is :calculating
  filing.review_at("01T14:30:00", Calendar.usual())
  filing.send(1, "01T23:00:00")
  expect filing.send(2, "02T07:40:00") fails TooLate {}
  filing.send(2, "02T07:39:59")
  expect filing.status(at("09T00:00:00")) is :accepted
}

test "a later review uses the progress at closing, and only ever adds time" {
  var filing = under_way()
  filing.review_at("01T14:30:00", Calendar.usual())
  filing.send(1, "01T15:00:00")
  filing.review_at("01T16:00:00", ramadan())
  expect filing.deadline() == at("02T10:10:00")
  filing.review_at("01T17:00:00", Calendar.usual())
  expect filing.deadline() == at("02T10:10:00")
}

test "an outage that's recorded after closing adds to the time that was given" {
  var filing = Filing("ann", "w", at("01T14:30:00"), [60_000, 600_000], at("01T14:29:00"))
  filing.send(0, "01T14:29:00")
  filing.review_at("01T14:30:00", Calendar.usual())
  outage = Span { start: at("01T14:29:30"), end: at("01T14:30:00") }
  filing.review_at("01T15:00:00", Calendar.usual(), [outage])
  expect filing.extension?.extra_seconds == 750 + 30
}

test "closing moves only later, and only until it has passed" {
  var filing = under_way()
  filing.postpone(at("01T15:00:00"), at("01T14:00:00"))
  filing.postpone(at("01T14:15:00"), at("01T14:00:00"))
  filing.postpone(at("01T16:00:00"), at("01T15:00:00"))
  expect filing.deadline() == at("01T15:00:00")
}

fn Filing.attempt_at(edit self, began: Str, saved: Str, policy: Policy = sample_policy) {
  conditions = Conditions { calendar: Calendar.usual(), calendar_version: 0, outages: [] }
  @attempt(at(began), policy, conditions, at(saved))
}

// At the slowest pace, its two blocks earn ten minutes.
fn declared() -> Filing {
  Filing("ann", "w", at("01T14:30:00"), [24_000, 24_000], at("01T12:00:00"))
}

test "the earliest attempt counts, in whatever order and however late it's saved" {
  (cap, deadline) = each((7200, "02T07:40:00"), (0, "01T14:30:00"))
  policy = Policy { ..sample_policy, cap_seconds: extra_time.CapSeconds(cap) }
  var filing = declared()
  if each(false, true) { filing.review_at("01T14:30:00", Calendar.usual()) }
  for began in ["01T14:30:00", "01T14:29:59", "01T14:29:57", "01T14:29:58"] {
    filing.attempt_at(began, "01T14:30:01", policy)
  }

  expect filing.deadline() == at(deadline)
  expect filing.extension?.progress.started_at == at("01T14:29:57")
}

test "an attempt that's saved late is timed as at closing, though a block has come since" {
  var filing = declared()
  outage = Span { start: at("01T13:00:00"), end: at("01T13:01:00") }
  filing.review_at("01T14:30:00", Calendar.usual(), [outage])
  filing.send(0, "01T14:30:00")
  filing.attempt_at("01T14:29:59", "01T14:30:01")
  expect filing.extension?.transfer?.seconds == 600
}

test "an attempt still counts when closing is postponed, and in each later review" {
  var filing = declared()
  filing.attempt_at("01T14:00:00", "01T14:00:00")
  filing.postpone(at("02T14:30:00"), at("01T14:10:00"))
  filing.review_at("02T14:30:00", Calendar.usual())
  filing.send(0, "02T15:00:00")
  filing.review_at("02T16:00:00", ramadan())
  expect filing.deadline() == at("03T10:10:00")
}

test "an upload that loses its only block is still under way, even if it has no saved attempt" {
  var filing = declared()
  filing.send(0, "01T14:00:00")
  filing.lose_blocks([(0, 24_000)])
  filing.review_at("01T14:30:00", Calendar.usual())
  expect filing.deadline() == at("02T07:40:00")
}

test "a filing that was late before an upgrade is credited on its calculation's calendar" {
  var filing = under_way(), state = State {}
  state.windows.insert("w", sample_window())
  deadlines.settle(state, edit filing, at("01T14:30:00"))
  state.filings.insert("f", filing)

  // The first gives 08:10, and the second, which would give less, is in force when that passes.
  for opens in ["08:00", "06:00"] {
    add_calendar(edit state, ramadan_json(opens), at("01T15:00:00"))
  }

  expect state.filings.update("f", saved => saved.last_calendar = none)

  (upgraded_at, deadline) = each(("02T08:09:59", "02T08:10:00"), ("02T08:10:00", "02T08:11:00"))
  deadlines.note_latest_calendar(edit state, at(upgraded_at))
  add_calendar(edit state, ramadan_json("10:00"), at("02T08:30:00"))
  span = Span { start: at("02T08:05:00"), end: at("02T08:06:00") }
  add_outage(edit state, span, at("02T08:30:00"))
  expect state.filings.get("f")?.deadline() == at(deadline)
}

test "a filing that was accepted before an upgrade keeps its window's original title" {
  var filing = under_way(), window = sample_window()
  for number in 1..3 { filing.send(Size(number), "01T14:00:00") }
  filing.window_title = none
  for title in ["Permits", "Grants"] {
    expect filing.receipt_title(window) == "Licences"
    window.retitle(title)
  }

  expect filing.receipt_title(window) == "Licences"
}
