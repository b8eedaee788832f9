// How a deadline was calculated, as an applicant is shown it.
import json { Json }
import ./extra_time { Conditions, Credit, Extension, Policy, Progress, count_usable }
import ./riyadh
import ./spans { count_covered }

pub data CreditView { start: Text, end: Text, seconds: Int }

pub data Calculation {
  policy: Policy,
  calendar_version: Int,
  started_at: Text?,
  received_bytes_at_closing: Size,
  remaining_bytes_at_closing: Size,
  measured_seconds: Int?,
  observed_pace: Int?,
  pace_used: Int?,
  transfer_seconds: Int,
  outages: List<CreditView>,
  outage_seconds: Int,
  is_capped: Bool,
  extra_seconds: Int,
  closed_seconds: Int,  // the time between closing and the deadline when the office was closed
}

pub Calculation is Json { writes_null = true }

fn credit_view(credit: Credit) -> CreditView {
  (start, end) = (riyadh.text(credit.span.start), riyadh.text(credit.span.end))
  CreditView { start, end, seconds: credit.seconds }
}

pub fn Calculation.of(extension: Extension, policy: Policy) -> Calculation {
  claim result.outages.size == extension.credits.size
  claim every i, credit in extension.credits {
    result.outages[i].start == riyadh.text(credit.span.start)
      and result.outages[i].end == riyadh.text(credit.span.end)
      and result.outages[i].seconds == credit.seconds
  }

  Extension { progress, calendar_version, transfer, credits, extra_seconds, deadline } = extension
  transfer_seconds = transfer?.seconds else 0
  outage_seconds = credits.sum(credit => credit.seconds)
  Calculation {
    policy,
    calendar_version,
    started_at: progress.started_at.map(riyadh.text),
    received_bytes_at_closing: progress.received_bytes,
    remaining_bytes_at_closing: progress.remaining_bytes,
    measured_seconds: transfer?.measured_seconds,
    observed_pace: transfer?.observed_pace,
    pace_used: transfer?.pace,
    transfer_seconds,
    outages: credits.map(credit_view),
    outage_seconds,
    is_capped: extra_seconds < transfer_seconds + outage_seconds,
    extra_seconds,
    closed_seconds: deadline - progress.closing - extra_seconds,
  }
}

// What an applicant could appeal on, in terms of the calendar and the outages on record.
pub proof fn shows_the_truth(
  policy: Policy,
  progress: Progress,
  conditions: Conditions,
  extension: Extension,
  shown: Calculation,
) {
  require extension == extra_time.calculate(policy, progress, conditions)
  require shown == Calculation.of(extension, policy)

  spec (calendar, outages) = (conditions.calendar, conditions.outages)
  spec lost_before = count_covered(outages, progress.declared_at, progress.closing)
  spec open = calendar.count_open(progress.closing, extension.deadline)
  spec usable = count_usable(calendar, outages, progress.closing, extension.deadline)

  claim shown.policy == policy and shown.calendar_version == conditions.calendar_version
  claim shown.started_at == progress.started_at.map(riyadh.text)
  claim shown.received_bytes_at_closing == progress.received_bytes
    and shown.remaining_bytes_at_closing == progress.remaining_bytes
  claim shown.outage_seconds == lost_before + open - usable
  claim shown.outage_seconds == shown.outages.sum(outage => outage.seconds)
  claim shown.extra_seconds
    == min(shown.transfer_seconds + shown.outage_seconds, policy.cap_seconds)
  claim shown.extra_seconds == open
  claim shown.closed_seconds == extension.deadline - progress.closing - open

  // It's called capped exactly if the applicant got less time than they were owed.
  claim shown.is_capped == (usable < shown.transfer_seconds + lost_before)

  claim match extension.transfer {
    some(transfer) => shown.transfer_seconds == transfer.seconds
      and shown.measured_seconds == transfer.measured_seconds
      and shown.observed_pace == transfer.observed_pace
      and shown.pace_used == transfer.pace
    none => shown.transfer_seconds == 0 and shown.pace_used is none
  }
}
