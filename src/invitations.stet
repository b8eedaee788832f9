// Codes that an admin hands out, each of which lets one person make an account.
import codec
import error
import json { Json }
import sha256
import server/http { Created, Reply, Request, Response }
import server/verbs { Verbs }
import ./access { Clerk }
import ./riyadh { Instant, day_seconds }
import ./state { database, Invitation, State }

pub fn add_routes(edit router: http.Router<Text>) { router.write("POST /invitations", invite) }

const lifetime_seconds = 14 * day_seconds

data InvitationView is Json { code: Text, expires_at: Text }

fn invite(caller: Clerk, request: Request) -> Response {
  access.require_admin(caller)
  code = codec.hex(Random.bytes(32))
  database.write(request, caller, (state, tx) => {
    expires_at = tx.now.seconds() + lifetime_seconds
    state.invitations.insert(sha256.sha256(code), Invitation { expires_at })
    tx.mark_response_secret()
    Created(InvitationView { code, expires_at: riyadh.text(expires_at) }).respond()
  })
}

// Fails in the same way whether the code is unknown, used or expired.
pub fn require_valid(state: State, code: Str, now: Instant) {
  invitation = state.invitations.get(sha256.sha256(code))
  if invitation is some(found) and now < found.expires_at { return }
  fail error.forbidden("joining needs an invitation that's still valid", code: "not_invited")
}

// Call this in the change that makes the account.
pub fn use_up(edit state: State, code: Str, now: Instant) {
  spec key = sha256.sha256(code)
  claim succeeds == ((old state).invitations.row(key) is some(found) and now < found.expires_at)
  claim if succeeds { state.invitations.row(key) is none }
  claim state.invitations.differs_only_at((old state).invitations, key)

  require_valid(state, code, now)
  state.invitations.remove(sha256.sha256(code))
}
