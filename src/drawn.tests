// Calendars and outages for a test to draw. Each office hour and outage begins and ends on a slot.
import json
import ./samples { CalendarJson, HoursJson, holiday, season }

pub const slot = 600

pub table Shift | opens: Str | closes: Str | first_minute: Int | end_minute: Int {
  usual         | "07:30"    | "14:30"     | 450               | 870
  short         | "10:00"    | "14:00"     | 600               | 840
  long          | "06:00"    | "18:00"     | 360               | 1080
  late          | "14:30"    | "16:00"     | 870               | 960
}

pub type MarchDate = Int where 3 <= it <= 9

// The season lasts three days, and the holiday two.
pub data Office {
  shift: Shift = :usual,
  works_fridays: Bool = false,
  season: (MarchDate, Shift)? = none,
  holiday: MarchDate? = none,
}

fn march_date(date: Int) -> Text { "2027-03-{date.zero_pad(2)}" }

pub fn Office.json(self) -> Text {
  var calendar = CalendarJson { hours: HoursJson { opens: @shift.opens, closes: @shift.closes } }
  if @works_fridays { calendar.working_days.push("friday") }
  if @season is some((first, shift)) {
    calendar.seasons = [season(march_date(first), march_date(first + 2), shift.opens, shift.closes)]
  }

  if @holiday is some(first) {
    calendar.holidays = [holiday(march_date(first), march_date(first + 1))]
  }

  json.encode(calendar)
}

pub type Slots = Int where -4 <= it <= 4

pub table Length | slots: Int {
  brief          | 1
  half_hour      | 3
  two_hours      | 12
  three_days     | 432
}
