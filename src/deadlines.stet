// Keeps the saved deadlines up to date with the calendar.
import ./riyadh { Instant }
import ./state { State }

// Call this in the change that adds a calendar.
pub fn follow_calendar(edit state: State, now: Instant) {
  calendar = state.calendar()
  for id in state.windows.all_by(it => it.closing).after(now).keys() {
    _ = state.windows.update(id, window => window.follow(calendar, now))
  }
}
