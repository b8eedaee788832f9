// Times as the ministry tells them. Saudi Arabia is three hours ahead of UTC all year.
import time

// Whole seconds since the start of 1970 in UTC. The policy counts whole seconds, so that an
// applicant can redo a receipt's sums exactly.
pub type Instant = Int

// A date in Riyadh, counted as `time.Date.day_number` does.
pub type Day = Int

pub type Weekday = sunday | monday | tuesday | wednesday | thursday | friday | saturday

pub const offset_seconds = 3 * 3600
pub const day_seconds = 24 * 3600

pub fn day_of(at: Instant) -> Day { (at + offset_seconds).floor_div(day_seconds) }

pub fn start_of(day: Day) -> Instant { day * day_seconds - offset_seconds }

pub fn weekday(day: Day) -> Weekday {
  // Day 0 was a Thursday.
  Weekday.all[(day.floor_mod(7) + Int(Weekday.thursday)) % 7]
}

// An instant as it's sent, such as 2027-03-01T14:30:00+03:00.
pub fn text(at: Instant) -> Text {
  time.Timestamp.of(Moment.from_seconds(at)).format_with_offset(offset_seconds / 60)
}

expect text(0) == "1970-01-01T03:00:00+03:00"
expect text(start_of(1)) == "1970-01-02T00:00:00+03:00"
expect day_of(start_of(1)) == 1 and day_of(start_of(1) - 1) == 0

test "weekdays agree with the library's" (date: time.Date) {
  expect Int(weekday(date.day_number())) == date.weekday() % 7
}
