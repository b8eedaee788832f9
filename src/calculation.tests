import ./calendar { Calendar }
import ./samples { at, march, sample_policy }
import ./spans { Span }

// Shows what an upload earns if its transfer needs ten minutes.
fn shown_for(cap_seconds: extra_time.CapSeconds, outages: [(Str, Str)]) -> Calculation {
  policy = Policy { ..sample_policy, cap_seconds }
  progress = Progress {
    declared_at: at("01T12:00:00"),
    started_at: at("01T14:00:00"),
    closing: at("01T14:30:00"),
    received_bytes: 0,
    remaining_bytes: 48_000,
  }

  down = outages.map(((start, end)) => Span { start: at(start), end: at(end) })
  conditions = Conditions { calendar: Calendar.usual(), calendar_version: 0, outages: down }
  Calculation.of(extra_time.calculate(policy, progress, conditions), policy)
}

test "time that just fits the cap isn't called capped" {
  outages = [("02T07:35:00", "02T07:36:00")]
  expect not shown_for(660, outages).is_capped and shown_for(659, outages).is_capped
}

test "an outage is listed in two parts if closing divides it, and only up to the cap" {
  shown = shown_for(3600, [("01T14:20:00", "09T00:00:00")])
  expect shown.outages == [
    CreditView { start: march("01T14:20:00"), end: march("01T14:30:00"), seconds: 600 },
    CreditView { start: march("01T14:30:00"), end: march("02T08:30:00"), seconds: 3600 },
  ]

  expect shown.outage_seconds == 4200 and shown.extra_seconds == 3600 and shown.is_capped
}
