// Keeps the saved deadlines up to date with the clock, the calendar and the record of outages.
// Callers are only ever shown a saved deadline, and `State.rules` keeps those from getting earlier.
import system
import server/http
import server/jobs
import server/rules
import ./calendar { Calendar }
import ./extra_time { Conditions }
import ./filing { Filing }
import ./riyadh { Instant }
import ./rules/deadline_rules { is_late_review_of, is_review_of }
import ./spans { Span }
import ./state { database, State }
import ./window { Window }

// The latest calendar, and every outage that hasn't been retracted.
pub fn conditions(state: State) -> Conditions {
  claim result.calendar_version == state.calendars.size()
  claim result.calendar == state.calendars.row(result.calendar_version)
    or (result.calendar_version == 0 and result.calendar == Calendar.usual())
  claim result.outages == state.outages.entries().map(((_, outage)) => outage.span)

  outages = state.outages.all().to_list().map(((_, outage)) => outage.span)
  Conditions { calendar: state.calendar(), calendar_version: state.calendar_version(), outages }
}

// The same outages, on the calendar of that version.
pub fn conditions_under(state: State, version: Int) -> Conditions {
  claim result.calendar_version == version and result.outages == conditions(state).outages
  claim result.calendar == state.calendars.row(version)
    or (version == 0 and result.calendar == Calendar.usual())

  calendar = state.calendar_at(version) else panic("earlier calendars are kept")
  Conditions { ..conditions(state), calendar, calendar_version: version }
}

// Call this at startup. An earlier release didn't save each filing's last calendar, but that's
// still known of those that have time.
pub fn note_missing_calendars() {
  database.change(rules.no_caller(), (state, tx) => {
    tx.allow_when_full()  // It adds a few bytes to a row, once, and the server has to start.
    note_latest_calendar(edit state, tx.now.seconds())
  })
}

pub fn note_latest_calendar(edit state: State, now: Instant) {
  for id in state.filings.all_by(it => it.unfinished).after(now).keys() {
    var filing = state.filings.get(id) else panic("a row in an index is there")
    if filing.status(now) is :extra_time
        and filing.last_calendar is none
        and not state.is_opened(filing.window) {
      filing.note_calendar(state.calendar_version(), now)
      state.filings.put(id, filing)
    }
  }
}

// Gives a filing its extra time, if its closing has passed and it has none yet.
pub fn settle(state: State, edit filing: Filing, now: Instant) {
  if filing.status(now) is :calculating {
    if state.is_opened(filing.window) { panic("an opening waits for every bid's calculation") }
    filing.review(state.window_of(filing).policy, conditions(state), now)
  }
}

// Puts a filing under way, if this attempt at one of its blocks began before its closing, unless
// its window has been opened since.
pub fn credit_attempt(state: State, edit filing: Filing, began_at: Instant, now: Instant) {
  if state.is_opened(filing.window) { return }
  filing.attempt(began_at, state.window_of(filing).policy, conditions(state), now)
}

// Settles each filing as its closing passes, so that nobody has to send a block to get a deadline.
pub fn settle_at_closing() {
  jobs.when_due(
    database,
    state => state.filings.times(it => it.closes),
    (state, tx, id) => {
      var filing = state.filings.get(id) else panic("a row that's due is there")
      settle(state, edit filing, tx.now.seconds())
      state.filings.put(id, filing)
    },
  )
}

// The limits for an opening, and for a route that calls one of the three functions below. They go
// through the filings in one change, so that a due date, a calendar or an outage reaches everyone
// at once.
pub const review_limits = http.Options { cpu: 60s, time_limit: 2m, memory: system.no_limit }

// Call this in the change that gives a window a new due date. It recalculates no extra time.
pub fn postpone_filings(edit state: State, window: Text, closing: Instant, now: Instant) {
  claim every id: Text {
    identical(state.filings.row(id), postponed((old state).filings.row(id), window, closing, now))
  }

  original = copy state.filings  // It shares the rows, so this copies none.
  ids = original.all_with_key(it => it.window, window).keys()
  for done, id in ids {
    invariant every key: Text {
      identical(state.filings.row(key), original.row(key))
        or identical(state.filings.row(key), postponed(original.row(key), window, closing, now))
    }

    invariant every key in ids[..done] {
      identical(state.filings.row(key), postponed(original.row(key), window, closing, now))
    }

    var filing = original.get(id) else panic("a row in an index is there")
    was = filing.closing
    filing.postpone(closing, now)
    if filing.closing != was { state.filings.put(id, filing) }
  }
}

spec fn postponed(row: Filing?, window: Text, closing: Instant, now: Instant) -> Filing? {
  var filing = try row
  if filing.window == window { filing.postpone(closing, now) }
  filing
}

// Call this in the change that adds a calendar.
pub fn follow_calendar(edit state: State, now: Instant) {
  move_windows(edit state, state.calendar(), now)
  review_unfinished(edit state, now, now)
}

fn move_windows(edit state: State, calendar: Calendar, now: Instant) {
  claim every id: Text {
    if (old state).windows.row(id) is some(window) and now < window.closing {
      has_followed(window, state.windows.row(id), calendar, now)
    } else {
      identical(state.windows.row(id), (old state).windows.row(id))
    }
  }

  original = copy state.windows
  ids = original.all_by(it => it.closing).after(now).keys()
  for done, id in ids {
    invariant every key: Text {
      identical(state.windows.row(key), original.row(key))
        or has_followed(original.row(key), state.windows.row(key), calendar, now)
    }

    invariant every key in ids[..done] {
      has_followed(original.row(key), state.windows.row(key), calendar, now)
    }

    var window = original.get(id) else panic("a row in an index is there")
    window.follow(calendar, now)
    state.windows.put(id, window)
  }
}

spec fn has_followed(was: Window?, is_now: Window?, calendar: Calendar, now: Instant) -> Bool {
  was is some(earlier)
    and is_now is some(later)
    and later == Window { ..earlier, closing: later.closing }
    and now < min(earlier.closing, later.closing)
    and if calendar.closing_for(earlier.due_on) returns closing {
      later.closing == if now < closing { closing } else { earlier.closing }
    }
}

// Call this in the change that records an outage. One that's recorded afterward can give more time
// to a filing that was already late, unless it's a bid whose window has been opened.
pub fn credit_outage(edit state: State, outage: Span, now: Instant) {
  review_unfinished(edit state, outage.start, now)
}

fn review_unfinished(edit state: State, deadlines_after: Instant, now: Instant) {
  claim identical(conditions(state), conditions(old state))
  claim every id: Text {
    (was, is_now) = ((old state).filings.row(id), state.filings.row(id))
    if needs_review(was, state, deadlines_after) {
      was_reviewed(was, is_now, state, conditions(state), now)
    } else {
      identical(is_now, was)
    }
  }

  current = conditions(state)
  var when_late = copy current  // The filings are in order of deadline, so this seldom changes.
  original = copy state.filings
  ids = original.all_by(it => it.unfinished).after(deadlines_after).keys()
  for done, id in ids {
    invariant every key: Text {
      (was, is_now) = (original.row(key), state.filings.row(key))
      identical(is_now, was)
        or (needs_review(was, old state, deadlines_after)
          and was_reviewed(was, is_now, old state, current, now))
    }

    invariant every key in ids[..done] {
      if needs_review(original.row(key), old state, deadlines_after) {
        was_reviewed(original.row(key), state.filings.row(key), old state, current, now)
      }
    }

    invariant if conditions_under(old state, when_late.calendar_version) returns right {
      identical(when_late, right)
    }

    saved = original.get(id) else panic("a row in an index is there")
    if state.is_opened(saved.window) { continue }

    if saved.late_under(now) is some(version) and version != when_late.calendar_version {
      when_late = conditions_under(state, version)
    }

    filing = reviewed(saved, state.window_of(saved), when_late, current, now)
    if filing != saved { state.filings.put(id, filing) }
  }
}

spec fn needs_review(row: Filing?, state: State, deadlines_after: Instant) -> Bool {
  row is some(filing)
    and filing.accepted_at is none
    and filing.deadline() > deadlines_after
    and not state.is_opened(filing.window)
}

spec fn was_reviewed(
  was: Filing?,
  is_now: Filing?,
  state: State,
  current: Conditions,
  now: Instant,
) -> Bool {
  was is some(earlier)
    and is_now is some(later)
    and state.windows.row(earlier.window) is some(window)
    and is_review_of(earlier, later, window, current, now)
    and if earlier.late_under(now) is some(version)
        and conditions_under(state, version) returns when_late {
          is_late_review_of(earlier, later, window, when_late, current, now)
        }
}

// A late filing is credited on the calendar that it became late under, which `when_late` has. It
// only follows the current one if that gives it time.
fn reviewed(
  saved: Filing,
  window: Window,
  when_late: Conditions,
  current: Conditions,
  now: Instant,
) -> Filing {
  claim is_review_of(saved, result, window, current, now)
  claim if saved.status(now) is :late {
    is_late_review_of(saved, result, window, when_late, current, now)
  }

  var filing = copy saved
  filing.postpone(window.closing, now)
  if filing.status(now) is :late { filing.review(window.policy, when_late, now) }
  if filing.status(now) is not :late { filing.review(window.policy, current, now) }
  filing
}
