// What no change may alter in a filing.
import server/saved_state { Tx }
import ../state { State }
import ./filing_changes { all_edits }

pub inline fn enforce(before: State, after: State, edit tx: Tx) {
  user_id = copy tx.user_id
  stays_owned = tx.keeps_rule(
    "a filing stays its applicant's, and only they withdraw it",
    after.filings.all_changes(before.filings, (_, was, is_now) => match (was, is_now) {
      (some(earlier), some(later)) => later.applicant == earlier.applicant
      (some(only), none) | (none, some(only)) => only.applicant == user_id
      (none, none) => true
    }),
  )
  proved require stays_owned

  is_final = tx.keeps_rule(
    "an accepted filing never changes, except to be superseded",
    after.filings.all_changes(before.filings, (_, was, is_now) => match was {
      some(earlier) => earlier.accepted_at is none or is_now == earlier.superseded()
      none => true
    }),
  )
  proved require is_final

  keeps_terms = tx.keeps_rule(
    "a filing keeps its window, its size and the time of its declaration",
    all_edits(before, after, (earlier, later) => {
      later.window == earlier.window
        and later.total_bytes == earlier.total_bytes
        and later.declared_at == earlier.declared_at
    }),
  )
  proved require keeps_terms
}
