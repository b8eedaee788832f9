// What every change has to do about a filing's blocks, and the attempts to send them.
import server/saved_state { Tx }
import ../access
import ../filing { Filing }
import ../state { State }
import ./filing_changes { all_edits }

pub inline fn enforce(before: State, after: State, edit tx: Tx) {
  (user_id, now) = (copy tx.user_id, tx.now.seconds())
  sent_in_time = tx.keeps_rule(
    "a block is added only by its applicant, and before their deadline",
    all_edits(before, after, (earlier, later) => {
      later.outstanding == earlier.outstanding
        or (earlier.applicant == user_id and now < later.deadline())
        or only_loses(earlier, later)
    }),
  )
  proved require sent_in_time

  attempt_is_kept = tx.keeps_rule(
    "only its applicant puts an upload under way, and its earliest attempt is never forgotten",
    all_edits(before, after, (earlier, later) => {
      later.attempted_at == earlier.attempted_at
        or (earlier.applicant == user_id
          and later.attempted_at is some(at)
          and at < (earlier.attempted_at else earlier.closing))
        or (earlier.attempted_at is none and later.attempted_at == earlier.started_at)
    }),
  )
  proved require attempt_is_kept

  // Startup has to forget the blocks that a restore lacks, and it has no caller. Nor has a job or a
  // public route, so main.stet claims that none of those forgets one.
  has_no_caller = access.has_no_caller(tx)
  keeps_blocks = tx.keeps_rule(
    "no caller makes the server forget a block that has arrived",
    all_edits(before, after, (earlier, later) => {
      only_arrives(earlier.outstanding, later.outstanding)
        or (has_no_caller and only_loses(earlier, later))
    }),
  )
  proved require keeps_blocks

  starts_with_block = tx.keeps_rule(
    "only a block that arrives starts the pace or makes a filing accepted",
    all_edits(before, after, (earlier, later) => {
      (later.started_at == earlier.started_at and later.accepted_at == earlier.accepted_at)
        or later.outstanding != earlier.outstanding
    }),
  )
  proved require starts_with_block

  accepted_at_last = tx.keeps_rule(
    "a filing is accepted as its last block arrives",
    all_edits(before, after, (earlier, later) => {
      later.outstanding == earlier.outstanding
        or later.accepted_at == now
        or later.outstanding.any(size => size > 0)
    }),
  )
  proved require accepted_at_last
}

// Whether each block is outstanding as it was, or else has arrived.
fn only_arrives(was: [Size], is_now: [Size]) -> Bool {
  claim if is_now == was { result }

  is_now.size == was.size and every i, size in is_now { size == 0 or size == was[i] }
}

// Whether the filing gains no block, and keeps its pace, though it may wait again for some that it
// had.
fn only_loses(earlier: Filing, later: Filing) -> Bool {
  only_arrives(later.outstanding, earlier.outstanding)
    and later.started_at == earlier.started_at
    and later.accepted_at == earlier.accepted_at
}
