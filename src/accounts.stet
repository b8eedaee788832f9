// Signing up and logging in. An account can't be deleted, since its filings are official records.
import error
import settings
import server/account
import server/http { Anyone, NoLimit, Request, Response, SignedIn }
import server/members
import server/saved_state { Draft }
import server/verbs { Verbs }
import ./access { Clerk, Role }
import ./invitations
import ./password_slots
import ./state { database }

// Who may make an account: anyone, or just those who have an invitation.
pub type SignUp = open | invited

// `settings` would take an empty value for an unset one, and so let anyone in by mistake.
pub fn SignUp.from_setting() -> SignUp {
  value = Env.get("SIGN_UP") else return :open
  SignUp.from_name(value) else fail settings.invalid("SIGN_UP", "has to be open or invited")
}

pub fn add_routes(edit router: http.Router<Text>) {
  router.write("POST /logout", log_out)
  router.write("PUT /clerks/:id", appoint_clerk)
  router.write("DELETE /clerks/:id", dismiss_clerk)

  // These hash a password, so they get a longer time limit.
  router.with(members.slow, group => {
    group.write("POST /join", join)
    group.write("POST /login", log_in)
  })
}

// server/members limits the rate of these two itself.
pub fn join(_: Anyone<NoLimit>, request: Request) -> Response {
  password_slots.run(request, () => add_applicant(request, settings.Given<SignUp>.get()))
}

pub fn add_applicant(request: Request, sign_up: SignUp) -> Response {
  claim if sign_up is :invited { members.sign_up_by_name never called }

  match sign_up {
    :open => members.sign_up_by_name(request, database)
    :invited => add_invited(request)
  }
}

fn add_invited(request: Request) -> Response {
  claim before members.Member.to_response(_) { invitations.use_up returned _ }

  // The code is checked first, so that a stranger can't learn which names are taken.
  code = code_in(request)
  invitations.require_valid(database.state(), code, Clock.now().seconds())

  login = members.login_in(request, "name")
  members.sign_up_and_log_in(request, login, database, (Draft { state, tx }, member) => {
    invitations.use_up(edit state, code, tx.now.seconds())
    member.to_member().to_response()
  }) catch e {
    // Someone else may have just taken both the code and the name.
    if e.status == 409 {
      invitations.require_valid(database.state(), code, Clock.now().seconds())
    }

    fail e
  }
}

// A code that's missing, or isn't text, is treated as an unknown one.
fn code_in(request: Request) -> Text {
  account.text_in(request, "invitation") catch error.Error { status: 400, .. } { "" }
}

fn log_in(_: Anyone<NoLimit>, request: Request) -> Response {
  password_slots.run(request, () => members.log_in_by_name(request, database))
}

fn log_out(caller: SignedIn<Text>, request: Request) -> Response {
  members.log_out(request, caller, database)
}

fn appoint_clerk(caller: Clerk, request: Request, id: Str) -> Response {
  set_role(caller, request, id, :clerk)
}

fn dismiss_clerk(caller: Clerk, request: Request, id: Str) -> Response {
  set_role(caller, request, id, :applicant)
}

fn set_role(caller: Clerk, request: Request, id: Str, role: Role) -> Response {
  access.require_admin(caller)
  database.write(request, caller, (state, tx) => {
    _ = error.found(tx.members.get(id))
    members.set_role(edit tx, id, role.rank, members.as_staff(caller), database)
    if role is :clerk and state.has_unfinished(id) {
      fail error.conflict("that account has an unfinished filing", code: "has_filings")
    }

    http.empty(204)
  })
}
