// The harm that a correction to a window must never do. `State.rules` has these proved for every
// route and job, and none of them runs.
import ../state { State }

// My receipt has the title that my window had when my filing was accepted, and keeps it for good.
pub spec fn keeps_receipt_titles(before: State, after: State) -> Bool {
  every id: Text {
    if before.filings.row(id) is some(earlier)
        and before.windows.row(earlier.window) is some(was)
        and after.filings.row(id) is some(later)
        and later.accepted_at is not none {
      after.windows.row(later.window) is some(window)
        and later.receipt_title(window)
          == if earlier.accepted_at is none { window.title } else { earlier.receipt_title(was) }
    }
  }
}
