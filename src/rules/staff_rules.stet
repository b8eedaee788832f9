// Staff can read every filing, and can revive one by recording an outage, so they may not file.
import server/saved_state { Tx }
import ../access { Role }
import ../state { State }
import ./filing_changes { all_new }

pub inline fn enforce(before: State, after: State, edit tx: Tx) {
  not_by_staff = tx.keeps_rule(
    "nobody declares a filing while they're staff",
    all_new(before, after, (_, _) => false) or not access.is_by_staff(tx),
  )
  proved require not_by_staff

  tx.guard_rule(
    "nobody is made staff while they have an unfinished filing",
    tx.members.new_roles()
      .all(new => new.role < Role.clerk.rank or not after.has_unfinished(new.id)),
  )
}
