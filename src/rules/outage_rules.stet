// What every change has to do about the record of outages.
import server/saved_state { Tx }
import ../access { Role }
import ../state { State }

pub inline fn enforce(before: State, after: State, edit tx: Tx) {
  is_clerk = tx.role >= Role.clerk.rank
  tx.guard_rule(
    "only staff record outages",
    after.outages.all_changes(before.outages, (_, _, _) => is_clerk),
  )
}
