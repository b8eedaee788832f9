// Who may do what.
import error
import server/http

// A higher role includes the lower ones. Whoever signs up is an applicant.
pub table Role | rank: Int {
  applicant    | 0
  clerk        | 1
  admin        | 2
}

pub type Clerk = http.Staff<Text>

pub fn require_admin(caller: Clerk) {
  if caller.role < Role.admin.rank { fail error.forbidden("only an admin may do that") }
}
