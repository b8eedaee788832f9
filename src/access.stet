// Who may do what.
import server/http

// A higher role includes the lower ones. Whoever signs up is an applicant.
pub table Role | rank: Int {
  applicant    | 0
  clerk        | 1
  admin        | 2
}

pub type Clerk = http.Staff<Text>
