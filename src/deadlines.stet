// Keeps the saved deadlines up to date with the clock, the calendar and the record of outages.
import ./extra_time { Conditions }
import ./filing { Filing }
import ./riyadh { Instant }
import ./state { State }
import ./window { Window }

fn conditions(state: State) -> Conditions {
  Conditions {
    calendar: state.calendar(),
    calendar_version: state.calendar_version(),
    outages: state.outages.all().map(row => row.value().span),
  }
}

fn window_of(state: State, filing: Filing) -> Window {
  state.windows.get(filing.window) else panic("a window is never removed")
}

// Gives a filing its extra time, if its closing has passed and it has none yet.
pub fn settle(state: State, edit filing: Filing, now: Instant) {
  if filing.status(now) is :calculating {
    filing.review(window_of(state, filing).policy, conditions(state), now)
  }
}

// Call this in the change that adds a calendar.
pub fn follow_calendar(edit state: State, now: Instant) {
  calendar = state.calendar()
  for id in state.windows.all_by(it => it.closing).after(now).keys() {
    _ = state.windows.update(id, window => window.follow(calendar, now))
  }
}
