// The refusals that routes in several modules give.
import error
import ./riyadh { Instant }
import ./state { State }
import ./window { Window }

pub fn not_accepted() -> error.Error {
  error.conflict("this filing hasn't been accepted", code: "not_accepted")
}

// A window that has been opened stays closed, even if the clock is set back.
pub fn require_not_closed(state: State, id: Str, window: Window, now: Instant) {
  if not window.is_open(now) or state.is_opened(id) {
    fail error.conflict("this window has closed", code: "closed")
  }
}
