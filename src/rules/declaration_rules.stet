// What every change has to do about a declaration, and the new filing that it makes.
import server/saved_state { Tx }
import ../access
import ../state { State }
import ./filing_changes { all_new, all_removed, all_superseded }

pub inline fn enforce(before: State, after: State, edit tx: Tx) {
  (user_id, now) = (copy tx.user_id, tx.now.seconds())
  declared_in_time = tx.keeps_rule(
    "a declaration is made by its applicant before closing, and never changes",
    after.declarations.all_changes(before.declarations, (id, was, is_now) => match is_now {
      some(stored) => was is none
        and stored.owner == user_id
        and after.filings.get(id) is some(filing)
        and filing.applicant == user_id
        and now < filing.closing
      none => not after.filings.has(id)
    }),
  )
  proved require declared_in_time

  starts_afresh = tx.keeps_rule(
    "a new filing waits for each declared block, and has no attempt and no extra time",
    all_new(before, after, (id, filing) => {
      access.block_sizes(after, filing.applicant, id) is some(sizes)
        and filing.outstanding == sizes
        and filing.total_bytes == filing.outstanding.sum()
        and filing.declared_at == now
        and filing.attempted_at is none
        and filing.started_at is none
        and filing.extension is none
        and filing.accepted_at is none
    }),
  )
  proved require starts_afresh

  closes_with_window = tx.keeps_rule(
    "a new filing closes with its window, or with the filing that it replaces",
    all_new(before, after, (_, filing) => {
      if all_removed(before, after, _ => false) and all_superseded(before, after, _ => false) {
        after.windows.get(filing.window)?.closing == filing.closing
      } else {
        all_removed(before, after, replaced => {
          replaced.window == filing.window and replaced.closing == filing.closing
        })
          and all_superseded(before, after, replaced => {
            replaced.window == filing.window
              and after.windows.get(filing.window) is some(window)
              and max(replaced.closing, window.closing) == filing.closing
          })
      }
    }),
  )
  proved require closes_with_window
}
