// What every change has to do about the title on a receipt, since a window's can be corrected.
import server/saved_state { Tx }
import ../state { State }
import ./filing_changes { all_edits }

pub inline fn enforce(before: State, after: State, edit tx: Tx) {
  saves_title = tx.keeps_rule(
    "a filing is accepted under the title that its window has then",
    all_edits(before, after, (earlier, later) => {
      later.accepted_at == earlier.accepted_at
        or later.window_title == after.windows.get(later.window)?.title
    }),
  )
  proved require saves_title

  // This would be too slow to check on every change, so it's only proved.
  if not tx.skips_proof {
    proved require keeps_receipt_titles(before, after)
  }
}

// My receipt has the title that my window had when my filing was accepted, and keeps it for good.
spec fn keeps_receipt_titles(before: State, after: State) -> Bool {
  every id: Text {
    if before.filings.row(id) is some(earlier)
        and before.windows.row(earlier.window) is some(was)
        and after.filings.row(id) is some(later)
        and later.accepted_at is not none {
      after.windows.row(later.window) is some(window)
        and later.receipt_title(window)
          == if earlier.accepted_at is none { window.title } else { earlier.receipt_title(was) }
    }
  }
}
