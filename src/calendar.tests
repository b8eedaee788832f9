import ./samples { at, ramadan, ramadan_json, season }

fn closing(calendar: Calendar, day: Int) -> Instant {
  calendar.closing_for(time.Date.of(2027, 3, day) else panic("that's a date"))
}

test "filings close when the office does, or on the next day that it's open" {
  expect closing(Calendar.usual(), 1) == at("01T14:30:00")
  expect closing(Calendar.usual(), 5) == at("07T14:30:00")
  expect closing(ramadan(), 1) == at("01T14:00:00")

  // The holiday outranks Ramadan's last two days, and runs into a weekend.
  expect closing(ramadan(), 5) == at("14T14:30:00")
}

test "time is carried across nights, weekends and holidays" {
  expect Calendar.usual().carry(at("01T14:30:00"), 0) == at("01T14:30:00")
  expect Calendar.usual().carry(at("01T14:00:00"), 1800) == at("01T14:30:00")
  expect Calendar.usual().carry(at("01T14:00:00"), 1801) == at("02T07:30:01")
  expect Calendar.usual().carry(at("04T14:30:00"), 600) == at("07T07:40:00")
  expect ramadan().carry(at("01T14:00:00"), 5 * 3600) == at("03T11:00:00")
  expect ramadan().carry(at("04T14:00:00"), 600) == at("14T07:40:00")
}

test "only office hours are counted" {
  expect Calendar.usual().open_seconds(at("01T14:00:00"), at("02T08:00:00")) == 3600
  expect Calendar.usual().open_seconds(at("04T14:30:00"), at("07T07:30:00")) == 0
  expect Calendar.usual().open_seconds(at("02T09:00:00"), at("02T08:00:00")) == 0
  expect ramadan().open_seconds(at("01T00:00:00"), at("15T00:00:00")) == (4 * 4 + 7) * 3600
}

test "a calendar that makes no sense is refused" {
  overlapping = json.encode(season("2027-03-08", "2027-03-20", "09:00", "10:00"))
  (good, bad) = each(
    (`"sunday","monday","tuesday","wednesday","thursday"`, ""),
    (`"14:30"`, `"07:30"`),
    (`"14:30"`, `"14:30:05"`),
    ("2027-03-11", "2027-03-06"),
    ("2027-03-11", "2028-03-11"),
    ("2027-", "9999-"),
    (`"seasons":[`, `"seasons":[` + "{overlapping},"),
  )

  expect json.decode<Calendar>(ramadan_json().replace(good, bad)) fails e and "{e}".contains("must")
}
