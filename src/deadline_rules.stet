// What every change has to do about deadlines. `State.rules` has these proved for every route and
// job, and none of them runs.
import ./extra_time { Conditions, Policy, Progress, calculate }
import ./filing { Filing }
import ./riyadh { Instant }
import ./window { Window }

// If an edit gives a filing extra time, that's what the policy makes of its progress at closing,
// under these conditions.
pub spec fn is_calculated_rightly(
  earlier: Filing,
  later: Filing,
  policy: Policy,
  conditions: Conditions,
  now: Instant,
) -> Bool {
  opaque

  if later.extension == earlier.extension { return true }
  given = later.extension else return false
  (earlier.extension is not none or now >= earlier.closing)
    and is_progress_at_closing(given.progress, earlier, later.attempted_at)
    and if calculate(policy, given.progress, conditions) returns right { given == right }
}

// A filing takes no block from its closing until it has been given extra time. So the first
// calculation reads the filing itself, and each later one reads the one before.
spec fn is_progress_at_closing(progress: Progress, filing: Filing, attempted_at: Instant?) -> Bool {
  remaining = filing.extension?.progress.remaining_bytes else filing.outstanding.sum()
  (declared_at, received, first_block_began) = match filing.extension?.progress {
    some(was) => (was.declared_at, was.received_bytes, was.started_at)
    none => (filing.declared_at, filing.total_bytes - remaining, filing.started_at)
  }

  progress.declared_at == declared_at
    and progress.closing == filing.closing
    and progress.received_bytes == received
    and progress.remaining_bytes == remaining
    and progress.started_at == if received > 0 { first_block_began } else { attempted_at }
}

// All that the rules need to know of a filing that a new calendar or outage has reviewed.
pub spec fn is_review_of(
  earlier: Filing,
  later: Filing,
  window: Window,
  conditions: Conditions,
  now: Instant,
) -> Bool {
  is_same_upload = later.applicant == earlier.applicant
    and later.window == earlier.window
    and later.declared_at == earlier.declared_at
    and later.total_bytes == earlier.total_bytes
    and later.outstanding == earlier.outstanding
    and later.attempted_at == earlier.attempted_at
    and later.started_at == earlier.started_at
    and later.accepted_at == earlier.accepted_at
  is_postponed = now < earlier.closing and later.closing == window.closing
  is_within_cap =
    later.extension is some(given) and given.extra_seconds <= window.policy.cap_seconds

  is_same_upload
    and later.deadline() >= earlier.deadline()
    and (later.closing == earlier.closing or is_postponed)
    and (later.extension == earlier.extension or is_within_cap)
    and is_calculated_rightly(earlier, later, window.policy, conditions, now)
}
