import ./samples { at, ramadan, sample_policy }

// Declared at noon, and sent 3.6 MB in the last hour, which is 1,000 bytes a second.
fn caught(remaining_bytes: Size) -> Progress {
  Progress {
    declared_at: at("01T12:00:00"),
    started_at: at("01T13:30:00"),
    closing: at("01T14:30:00"),
    received_bytes: 3_600_000,
    remaining_bytes,
  }
}

fn extend(
  progress: Progress,
  outages: [(Str, Str)],
  calendar: Calendar = Calendar.usual(),
) -> Extension {
  down = outages.map(((start, end)) => Span { start: at(start), end: at(end) })
  calculate(sample_policy, progress, Conditions { calendar, calendar_version: 0, outages: down })
}

test "the rest of an upload is timed at its pace, with a margin, from the next opening" {
  extension = extend(caught(480_000), [])
  expect extension.transfer
    == Transfer { measured_seconds: 3600, observed_pace: 1000, pace: 1000, seconds: 600 }
  expect extension.deadline == at("02T07:40:00")
  expect extend(caught(480_000), [], ramadan()).deadline == at("02T10:10:00")
  expect extend(caught(1), []).extra_seconds == 1
}

test "a crawl counts as the slowest pace, and nothing earns more than the cap" {
  expect extend(Progress { ..caught(48_000), received_bytes: 1 }, []).extra_seconds == 600
  expect extend(caught(1 << 40), []).deadline == at("02T09:30:00")
  expect extend(caught(480_000), [("01T14:00:00", "20T00:00:00")]).deadline == at("02T09:30:00")
}

test "overlapping outages are credited once, and don't change the pace" {
  extension =
    extend(caught(480_000), [("01T13:50:00", "01T14:10:00"), ("01T13:40:00", "01T14:00:00")])
  expect extension.transfer?.pace == 1000
  expect extension.credits.map(credit => credit.seconds) == [1200, 600]
  expect extension.extra_seconds == 600 + 1800
}

test "an outage earns nothing before the declaration, after the deadline or overnight" {
  outage = each(
    ("01T11:00:00", "01T12:00:00"),
    ("02T07:40:00", "02T08:00:00"),
    ("01T14:30:00", "02T07:30:00"),
  )

  extension = extend(caught(480_000), [outage])
  expect extension.credits.is_empty() and extension.extra_seconds == 600
}

test "an outage in extra time is given back, and so is one in the time that it earned" {
  outages = [("02T07:39:00", "02T08:00:00"), ("02T08:00:30", "02T08:10:00")]
  expect extend(caught(480_000), outages).deadline == at("02T08:10:30")
}

test "an upload that hadn't begun is credited only for outages" {
  idle = Progress { ..caught(480_000), started_at: none, received_bytes: 0 }
  expect extend(idle, []).deadline == idle.closing
  expect extend(idle, [("01T14:00:00", "01T15:00:00")]).deadline == at("02T08:00:00")
}

test "a pace is measured over at least a second" {
  started_at = each(at("01T14:30:00"), at("01T15:00:00"))
  expect extend(Progress { ..caught(480_000), started_at }, []).transfer?.measured_seconds == 1
}
