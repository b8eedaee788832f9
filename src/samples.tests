// Values that several modules' tests use. 2027-03-01 is a Monday, late in Ramadan.
import json
import time
import ./calendar { Calendar }
import ./extra_time { Policy }
import ./riyadh { Instant }
import ./window { Window }

pub const sample_policy = Policy { cap_seconds: 7200, margin_percent: 25, slowest_pace: 100 }

// A time in March 2027 in Riyadh, from its day and its time of day, as in "01T14:30:00".
pub fn march(day_and_time: Str) -> Text { "2027-03-{day_and_time}+03:00" }

pub fn at(day_and_time: Str) -> Instant {
  (time.parse(march(day_and_time)) else panic("that's a time")).seconds()
}

pub const ramadan_json = `
  {
    "working_days": ["sunday", "monday", "tuesday", "wednesday", "thursday"],
    "hours": {"opens": "07:30", "closes": "14:30"},
    "seasons": [{
      "name": "Ramadan",
      "dates": {"first": "2027-02-08", "last": "2027-03-08"},
      "hours": {"opens": "10:00", "closes": "14:00"}
    }],
    "holidays": [{"name": "Eid al-Fitr", "dates": {"first": "2027-03-07", "last": "2027-03-11"}}]
  }
  `

pub fn ramadan() -> Calendar {
  json.try_decode<Calendar>(ramadan_json) else panic("that's a calendar")
}

pub fn monday_window() -> Window {
  due_on = time.Date { year: 2027, month: 3, day: 1 }
  Window { title: "Licences", due_on, policy: sample_policy, closing: at("01T14:30:00") }
}
