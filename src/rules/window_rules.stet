// What every change has to do about windows and their corrections.
import server/saved_state { Tx }
import ../access { Role }
import ../riyadh { Instant }
import ../state { State }

pub inline fn enforce(before: State, after: State, edit tx: Tx) {
  is_admin = tx.role >= Role.admin.rank
  tx.guard_rule(
    "only an admin makes or changes a window",
    after.windows.all_changes(before.windows, (_, _, _) => is_admin),
  )

  // A receipt shows its window's policy, and may show its original title.
  keeps_windows = tx.keeps_rule(
    "a window is kept, with its policy, its seal and its original title",
    after.windows.all_changes(before.windows, (_, was, is_now) => match (was, is_now) {
      (some(earlier), some(later)) => later.policy == earlier.policy
        and later.is_sealed == earlier.is_sealed
        and later.original_title() == earlier.original_title()
      (_, later) => later is not none
    }),
  )
  proved require keeps_windows

  now = tx.now.seconds()
  moves_while_open = tx.keeps_rule(
    "a window is never reopened, and its closing is never put in the past",
    after.windows.all_changes(before.windows, (_, was, is_now) => {
      (was?.closing == is_now?.closing and was?.due_on == is_now?.due_on)
        or ((if was is some(earlier) { now < earlier.closing } else { true })
          and (if is_now is some(later) { now < later.closing } else { true }))
    }),
  )
  proved require moves_while_open

  // A closing that was given stands, so this keeps a mistyped year from giving one.
  moves_in_steps = tx.keeps_rule(
    "a due date moves at most 60 days later at a time",
    after.windows.all_changes(before.windows, (_, was, is_now) => match (was, is_now) {
      (some(earlier), some(later)) => later.due_on.day_number() <= earlier.due_on.day_number() + 60
      else => true
    }),
  )
  proved require moves_in_steps

  // These would be too slow to check on every change, so they're only proved.
  if not tx.skips_proof {
    proved require windows_follow_calendar(before, after, now)
    proved require extends_uploads(before, after, now)
  }
}

// A new window or a new due date has the calendar's closing. A window takes a new calendar's unless
// that or its own has passed. Nothing else moves it.
spec fn windows_follow_calendar(before: State, after: State, now: Instant) -> Bool {
  is_new_calendar = after.calendars.size() != before.calendars.size()
  every id: Text {
    if after.windows.row(id) is some(window)
        and after.calendar() returns calendar
        and calendar.closing_for(window.due_on) returns closing {
      window.closing == match before.windows.row(id) {
        some(was) if was.due_on == window.due_on => {
          if is_new_calendar and now < min(was.closing, closing) { closing } else { was.closing }
        }
        else => closing
      }
    }
  }
}

// If my window's closing gets later while I'm still uploading, I have at least until then, and my
// blocks are kept.
spec fn extends_uploads(before: State, after: State, now: Instant) -> Bool {
  every id: Text {
    if before.filings.row(id) is some(earlier)
        and earlier.accepted_at is none
        and earlier.extension is none
        and now < earlier.closing
        and not before.is_opened(earlier.window)
        and before.windows.row(earlier.window) is some(was)
        and after.windows.row(earlier.window) is some(window)
        and was.closing < window.closing {
      after.filings.row(id) is some(later)
        and later.closing >= window.closing
        and later.outstanding == earlier.outstanding
    }
  }
}
