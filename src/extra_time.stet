// The ministry's policy: how much extra time an upload gets when closing time catches it.
import json { Json }
import ./calendar { Calendar }
import ./riyadh { Instant, day_seconds }
import ./spans { Span, count_covered, distinct_parts, is_covered }

pub type CapSeconds = Int where 0 <= it <= day_seconds
pub type MarginPercent = Int where 0 <= it <= 1000
pub type SlowestPace = Int where 1 <= it <= 1 << 30

pub data Policy {
  cap_seconds: CapSeconds,        // in office time
  margin_percent: MarginPercent,  // added to the transfer time, since a link's speed varies
  slowest_pace: SlowestPace,      // in bytes a second, so that dawdling doesn't earn the whole cap
}

pub Policy is Json

// What the ministry has on record. It's the same for every upload.
pub data Conditions { calendar: Calendar, calendar_version: Int, outages: List<Span> }

// How far an upload had come at closing.
pub data Progress {
  declared_at: Instant,
  started_at: Instant?,  // when its first whole block began, or else its earliest attempt
  closing: Instant,
  received_bytes: Size,
  remaining_bytes: Size,
}

// How long the rest of an upload should take. A pace is in bytes a second.
pub data Transfer { measured_seconds: Int, observed_pace: Int, pace: Int, seconds: Int }

// A part of an outage, and the extra time that it earned.
pub data Credit { span: Span, seconds: Int }

// A deadline, with every number that led to it.
pub data Extension {
  progress: Progress,
  calendar_version: Int,
  transfer: Transfer?,  // none if the upload wasn't under way
  credits: List<Credit>,
  extra_seconds: Int,
  deadline: Instant,
}

// Counts the seconds in which the office is open and there's no outage, one by one.
pub spec fn count_usable(calendar: Calendar, outages: [Span], from: Int, until: Int) -> Int {
  decreases max(until - from, 0)

  if until <= from { return 0 }
  is_usable = calendar.is_open(until - 1) and not is_covered(outages, until - 1)
  count_usable(calendar, outages, from, until - 1) + if is_usable { 1 } else { 0 }
}

// Each credit is a time from `from` until `until` that was all in an outage. They're in order, and
// no second is in two of them.
pub spec fn are_distinct_outages(
  credits: [Credit],
  outages: [Span],
  from: Int,
  until: Int,
) -> Bool {
  (every credit in credits {
    from <= credit.span.start
      and credit.span.end <= until
      and every at in credit.span.start..credit.span.end { is_covered(outages, at) }
  })
    and every i in 0..credits.size {
      every j in 0..i { credits[j].span.end <= credits[i].span.start }
    }
}

pub fn calculate(policy: Policy, progress: Progress, conditions: Conditions) -> Extension {
  claim result.progress == progress and result.calendar_version == conditions.calendar_version

  // Extra time is office time, and never more than the cap.
  claim result.extra_seconds == conditions.calendar.count_open(progress.closing, result.deadline)
  claim result.extra_seconds <= policy.cap_seconds
  claim result.deadline == progress.closing
    or (result.deadline > progress.closing and conditions.calendar.is_open(result.deadline - 1))

  // Whoever has begun and has more to send gets some time, unless the cap is 0.
  claim if progress.started_at is not none and progress.remaining_bytes > 0 {
    result.deadline > progress.closing or policy.cap_seconds == 0
  }

  // The applicant can use exactly the time for the transfer and for each second lost before
  // closing, unless the cap stops them first.
  spec owed = (result.transfer?.seconds else 0)
    + count_covered(conditions.outages, progress.declared_at, progress.closing)
  spec usable =
    count_usable(conditions.calendar, conditions.outages, progress.closing, result.deadline)
  claim usable == owed or (usable < owed and result.extra_seconds == policy.cap_seconds)
  claim result.deadline == progress.closing
    or count_usable(conditions.calendar, conditions.outages, progress.closing, result.deadline - 1)
      < owed

  // The credits are the outages from the declaration to the deadline. One before closing earns its
  // length, and one after it earns the office time that it took.
  claim are_distinct_outages(
    result.credits,
    conditions.outages,
    min(progress.declared_at, progress.closing),
    result.deadline,
  )
  claim every credit in result.credits {
    Span { start, end } = credit.span
    if end <= progress.closing {
      credit.seconds == end - start
    } else {
      start >= progress.closing and credit.seconds == conditions.calendar.count_open(start, end)
    }
  }

  // None is left out, and the extra time is their sum and the transfer's, up to the cap.
  spec credited = result.credits.sum(credit => credit.seconds)
  claim credited
    == count_covered(conditions.outages, progress.declared_at, progress.closing)
      + result.extra_seconds
      - usable
  claim result.extra_seconds
    == min((result.transfer?.seconds else 0) + credited, policy.cap_seconds)

  claim match (progress.started_at, result.transfer) {
    (some(started_at), some(transfer)) => {
      transfer.measured_seconds == max(progress.closing - started_at, 1)
        and is_fair(transfer, policy, progress)
    }
    (none, none) => true
    else => false
  }

  Conditions { calendar, calendar_version, outages } = conditions

  // Blocks may get through an outage, so the pace is measured over outages too.
  transfer = progress.started_at.map(started_at => {
    estimate(policy, progress, max(progress.closing - started_at, 1))
  })

  // Uploads are taken at any hour before closing, so an outage at night counts too.
  before = distinct_parts(outages, progress.declared_at, progress.closing)
  owed = (transfer?.seconds else 0) + before.sum(part => part.seconds())
  run = run_out(calendar, outages, progress.closing, owed, policy.cap_seconds)
  Extension {
    progress,
    calendar_version,
    transfer,
    credits: before.map(span => Credit { span, seconds: span.seconds() }) + run.credits,
    extra_seconds: run.seconds,
    deadline: run.end,
  }
}

// The harm: an outage never leaves me with an earlier deadline than I'd have without it.
pub proof fn outages_cost_no_time(
  policy: Policy,
  progress: Progress,
  fewer: Conditions,
  more: Conditions,
  given_fewer: Extension,
  given_more: Extension,
) {
  require more.calendar == fewer.calendar, covers_all(more.outages, fewer.outages)
  require given_fewer == calculate(policy, progress, fewer)
  require given_more == calculate(policy, progress, more)
  claim given_more.deadline >= given_fewer.deadline

  spec (calendar, closing) = (fewer.calendar, progress.closing)
  spec (sooner, last) = (given_more.deadline, given_fewer.deadline - 1)
  prove given_more.transfer?.seconds == given_fewer.transfer?.seconds
  covers_no_less(more.outages, fewer.outages, progress.declared_at, closing)
  if sooner <= last {
    calendar.count_adds_up(closing, sooner, last)
    leaves_no_more(calendar, more.outages, fewer.outages, closing, sooner, last)
  }
}

spec fn covers_all(more: [Span], fewer: [Span]) -> Bool {
  every at: Int { is_covered(more, at) or not is_covered(fewer, at) }
}

proof fn covers_no_less(more: [Span], fewer: [Span], from: Int, until: Int) {
  require covers_all(more, fewer)
  claim count_covered(more, from, until) >= count_covered(fewer, from, until)
  decreases max(until - from, 0)

  if from < until { covers_no_less(more, fewer, from, until - 1) }
}

// With more outages, or in less time, no more seconds can be used.
proof fn leaves_no_more(
  calendar: Calendar,
  more: [Span],
  fewer: [Span],
  from: Int,
  at: Int,
  until: Int,
) {
  require covers_all(more, fewer), from <= at <= until
  claim count_usable(calendar, more, from, at) <= count_usable(calendar, fewer, from, until)
  decreases until - from

  if from < until {
    leaves_no_more(calendar, more, fewer, from, min(at, until - 1), until - 1)
  }
}

// The pace is the observed one or the policy's slowest, and the time is the least that covers the
// remaining bytes and the margin at that pace.
spec fn is_fair(transfer: Transfer, policy: Policy, progress: Progress) -> Bool {
  Transfer { measured_seconds, observed_pace, pace, seconds } = transfer
  hundredths = progress.remaining_bytes * (100 + policy.margin_percent)
  observed_pace * measured_seconds
      <= progress.received_bytes
      < (observed_pace + 1) * measured_seconds
    and pace == max(observed_pace, policy.slowest_pace)
    and (seconds - 1) * pace * 100 < hundredths <= seconds * pace * 100
}

// Both divisions round in the applicant's favor.
fn estimate(policy: Policy, progress: Progress, measured_seconds: Int) -> Transfer {
  require measured_seconds > 0
  claim result.measured_seconds == measured_seconds and is_fair(result, policy, progress)

  // Someone who keeps up the pace that they had, and isn't below the slowest, has time to finish.
  claim if progress.received_bytes >= policy.slowest_pace * measured_seconds {
    result.seconds * progress.received_bytes >= progress.remaining_bytes * measured_seconds
  }

  // Someone with nothing in has time to send it all at the slowest pace.
  claim if progress.received_bytes == 0 {
    result.observed_pace == 0 and result.seconds * policy.slowest_pace >= progress.remaining_bytes
  }

  observed_pace = progress.received_bytes / measured_seconds
  pace = max(observed_pace, policy.slowest_pace)
  seconds = (progress.remaining_bytes * (100 + policy.margin_percent)).ceil_div(100 * pace)
  Transfer { measured_seconds, observed_pace, pace, seconds }
}

data Run { credits: List<Credit>, seconds: Int, end: Instant }

// Spends `owed` seconds of office time after `closing`. An outage that begins before they're spent
// gives back the office time that it takes, as far as the cap allows.
fn run_out(
  calendar: Calendar,
  outages: [Span],
  closing: Instant,
  owed: Int,
  cap: CapSeconds,
) -> Run {
  require owed >= 0
  claim result.seconds <= cap and result.seconds == calendar.count_open(closing, result.end)
  claim result.end == closing or (result.end > closing and calendar.is_open(result.end - 1))
  spec usable = count_usable(calendar, outages, closing, result.end)
  claim usable == owed or (usable < owed and result.seconds == cap)
  claim result.end == closing or count_usable(calendar, outages, closing, result.end - 1) < owed
  claim are_distinct_outages(result.credits, outages, closing, result.end)
  claim every credit in result.credits {
    credit.seconds == calendar.count_open(credit.span.start, credit.span.end)
  }

  claim result.credits.sum(credit => credit.seconds) == result.seconds - usable
  claim result.seconds == min(owed + result.credits.sum(credit => credit.seconds), cap)

  limit = calendar.carry(closing, cap)
  parts = distinct_parts(outages, closing, limit)
  var credits = List<Credit>(), earned = owed
  spec var done = closing  // the end of the last part that was credited
  spec var stop = limit    // the start of the first part that wasn't
  for index, span in parts {
    invariant stop == limit and done == if index == 0 { closing } else { parts[index - 1].end }
    invariant earned - owed
      == calendar.count_open(closing, done) - count_usable(calendar, outages, closing, done)
    invariant done == closing or calendar.count_open(closing, done) < earned
    invariant earned - owed == credits.sum(credit => credit.seconds)
    invariant are_distinct_outages(credits, outages, closing, done)

    if calendar.open_seconds(closing, span.start) >= earned {
      spec stop = span.start
      break
    }

    proof all_usable(calendar, outages, closing, done, span.start)
    proof none_usable(calendar, outages, closing, span.start, span.end)
    proof calendar.count_adds_up(closing, span.start, span.end)
    lost = calendar.open_seconds(span.start, span.end)
    if lost > 0 { credits.push(Credit { span, seconds: lost }) }
    earned += lost
    spec done = span.end
  }

  seconds = min(earned, cap)
  end = calendar.carry(closing, seconds)
  prove every at in done..stop { not is_covered(parts, at) }
  proof if end < done { calendar.count_adds_up(closing, end, done) }
  proof if stop < end { calendar.count_adds_up(closing, stop, end - 1) }
  proof all_usable(calendar, outages, closing, done, end)
  Run { credits, seconds, end }
}

proof fn all_usable(calendar: Calendar, outages: [Span], from: Int, at: Int, until: Int) {
  require from <= at <= until, every second in at..until { not is_covered(outages, second) }
  claim count_usable(calendar, outages, from, until) - count_usable(calendar, outages, from, at)
    == calendar.count_open(from, until) - calendar.count_open(from, at)
  decreases until - at

  if at < until { all_usable(calendar, outages, from, at, until - 1) }
}

proof fn none_usable(calendar: Calendar, outages: [Span], from: Int, at: Int, until: Int) {
  require from <= at <= until, every second in at..until { is_covered(outages, second) }
  claim count_usable(calendar, outages, from, until) == count_usable(calendar, outages, from, at)
  decreases until - at

  if at < until { none_usable(calendar, outages, from, at, until - 1) }
}
