// How a deadline was calculated, as an applicant is shown it.
import json { Json }
import ./extra_time { Credit, Extension, Policy }
import ./riyadh

pub data CreditView { start: Text, end: Text, seconds: Int }

pub data Calculation {
  policy: Policy,
  calendar_version: Int,
  started_at: Text?,
  received_bytes_at_closing: Size,
  remaining_bytes_at_closing: Size,
  measured_seconds: Int?,
  observed_pace: Int?,
  pace_used: Int?,
  transfer_seconds: Int,
  outages: List<CreditView>,
  outage_seconds: Int,
  is_capped: Bool,
  extra_seconds: Int,
  closed_seconds: Int,  // the time between closing and the deadline when the office was closed
}

pub Calculation is Json { writes_null = true }

fn credit_view(credit: Credit) -> CreditView {
  (start, end) = (riyadh.text(credit.span.start), riyadh.text(credit.span.end))
  CreditView { start, end, seconds: credit.seconds }
}

pub fn Calculation.of(extension: Extension, policy: Policy) -> Calculation {
  Extension { progress, calendar_version, transfer, credits, extra_seconds, deadline } = extension
  transfer_seconds = transfer?.seconds else 0
  outage_seconds = credits.sum(credit => credit.seconds)
  Calculation {
    policy,
    calendar_version,
    started_at: progress.started_at.map(riyadh.text),
    received_bytes_at_closing: progress.received_bytes,
    remaining_bytes_at_closing: progress.remaining_bytes,
    measured_seconds: transfer?.measured_seconds,
    observed_pace: transfer?.observed_pace,
    pace_used: transfer?.pace,
    transfer_seconds,
    outages: credits.map(credit_view),
    outage_seconds,
    is_capped: extra_seconds < transfer_seconds + outage_seconds,
    extra_seconds,
    closed_seconds: deadline - progress.closing - extra_seconds,
  }
}
