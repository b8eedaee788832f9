// What every change has to do about invitations.
import server/saved_state { Tx }
import ../access { Role }
import ../state { State }

pub inline fn enforce(before: State, after: State, edit tx: Tx) {
  is_admin = tx.role >= Role.admin.rank
  tx.guard_rule(
    "only an admin makes an invitation",
    after.invitations.all_changes(before.invitations, (_, _, is_now) => is_now is none or is_admin),
  )

  now = tx.now.seconds()
  used_in_time = tx.keeps_rule(
    "an invitation never changes, and is used only before it expires",
    after.invitations.all_changes(before.invitations, (_, was, is_now) => match was {
      some(invitation) => is_now is none and now < invitation.expires_at
      none => true
    }),
  )
  proved require used_in_time
}
