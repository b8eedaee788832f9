// Codes that an admin hands out, each of which lets one person make an account.
import codec
import json { Json }
import sha256
import server/http { Created, Reply, Request, Response }
import server/verbs { Verbs }
import ./access { Clerk }
import ./riyadh { day_seconds }
import ./state { database, Invitation }

pub fn add_routes(edit router: http.Router<Text>) { router.write("POST /invitations", invite) }

const lifetime_seconds = 14 * day_seconds

data InvitationView is Json { code: Text, expires_at: Text }

fn invite(caller: Clerk, request: Request) -> Response {
  access.require_admin(caller)
  code = codec.hex(Random.bytes(32))
  database.write(request, caller, (state, tx) => {
    expires_at = tx.now.seconds() + lifetime_seconds
    state.invitations.insert(sha256.sha256(code), Invitation { expires_at })
    tx.mark_response_secret()
    Created(InvitationView { code, expires_at: riyadh.text(expires_at) }).respond()
  })
}
