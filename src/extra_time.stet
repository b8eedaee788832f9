// The ministry's policy: how much extra time an upload gets when closing time catches it.
import json { Json }
import ./calendar { Calendar }
import ./riyadh { Instant, day_seconds }
import ./spans { Span, distinct_parts }

pub type CapSeconds = Int where 0 <= it <= day_seconds
pub type MarginPercent = Int where 0 <= it <= 1000
pub type SlowestPace = Int where 1 <= it <= 1 << 30

pub data Policy {
  cap_seconds: CapSeconds,        // in office time
  margin_percent: MarginPercent,  // added to the transfer time, since a link's speed varies
  slowest_pace: SlowestPace,      // in bytes a second, so that dawdling doesn't earn the whole cap
}

pub Policy is Json

// What the ministry has on record. It's the same for every upload.
pub data Conditions { calendar: Calendar, calendar_version: Int, outages: List<Span> }

// How far an upload had come at closing.
pub data Progress {
  declared_at: Instant,
  started_at: Instant?,  // when its first block began to arrive, if one has
  closing: Instant,
  received_bytes: Size,
  remaining_bytes: Size,
}

// How long the rest of an upload should take. A pace is in bytes a second.
pub data Transfer { measured_seconds: Int, observed_pace: Int, pace: Int, seconds: Int }

// A part of an outage, and the extra time that it earned.
pub data Credit { span: Span, seconds: Int }

// A deadline, with every number that led to it.
pub data Extension {
  progress: Progress,
  calendar_version: Int,
  transfer: Transfer?,  // none if the upload wasn't under way
  credits: List<Credit>,
  extra_seconds: Int,
  deadline: Instant,
}

pub fn calculate(policy: Policy, progress: Progress, conditions: Conditions) -> Extension {
  Conditions { calendar, calendar_version, outages } = conditions
  transfer = progress.started_at.map(started_at => {
    lost = distinct_parts(outages, started_at, progress.closing).sum(part => part.seconds())
    estimate(policy, progress, max(progress.closing - started_at - lost, 1))
  })

  // Uploads are taken at any hour before closing, so an outage at night counts too.
  before = distinct_parts(outages, progress.declared_at, progress.closing)
  owed = (transfer?.seconds else 0) + before.sum(part => part.seconds())
  run = run_out(calendar, outages, progress.closing, owed, policy.cap_seconds)
  Extension {
    progress,
    calendar_version,
    transfer,
    credits: before.map(span => Credit { span, seconds: span.seconds() }) + run.credits,
    extra_seconds: run.seconds,
    deadline: run.end,
  }
}

// Both divisions round in the applicant's favor.
fn estimate(policy: Policy, progress: Progress, measured_seconds: Int) -> Transfer {
  require measured_seconds > 0

  observed_pace = progress.received_bytes / measured_seconds
  pace = max(observed_pace, policy.slowest_pace)
  seconds = (progress.remaining_bytes * (100 + policy.margin_percent)).ceil_div(100 * pace)
  Transfer { measured_seconds, observed_pace, pace, seconds }
}

data Run { credits: List<Credit>, seconds: Int, end: Instant }

// Spends `owed` seconds of office time after `closing`. An outage that begins before they're spent
// gives back the office time that it takes, as far as the cap allows.
fn run_out(
  calendar: Calendar,
  outages: [Span],
  closing: Instant,
  owed: Int,
  cap: CapSeconds,
) -> Run {
  require owed >= 0

  var credits = List<Credit>(), earned = owed
  for span in distinct_parts(outages, closing, calendar.carry(closing, cap)) {
    if calendar.open_seconds(closing, span.start) >= earned { break }
    lost = calendar.open_seconds(span.start, span.end)
    if lost > 0 { credits.push(Credit { span, seconds: lost }) }
    earned += lost
  }

  seconds = min(earned, cap)
  Run { credits, seconds, end: calendar.carry(closing, seconds) }
}
