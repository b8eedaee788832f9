// When the office is open, and how time is counted across the hours when it isn't.
import json { Json }
import time
import ./riyadh { Day, Instant, Weekday, day_of, day_seconds, offset_seconds, start_of }
import ./spans { Span }

pub type Label = Text where 1 <= it.char_count() <= 200

pub type Date = time.Date where 2000 <= it.year <= 2200, "must be in the years 2000 to 2200"

pub type ClockTime = time.TimeOfDay where it.second == 0 and it.ms == 0, "must be a whole minute"

fn since_midnight(clock: ClockTime) -> Int { clock.hour * 3600 + clock.minute * 60 }

pub data Hours { opens: ClockTime, closes: ClockTime }
  where since_midnight(opens) < since_midnight(closes), "must close after opening"

// Both ends are included.
pub data Dates { first: Date, last: Date }
  where 0 <= last.day_number() - first.day_number() < 366, "must be 1 to 366 days, in order"

// The most days that a new holiday may last, or that a correction may add to a due date. A closing
// that was given stands, so a mistyped year has to be refused. A saved holiday may be longer.
pub const longest_delay = 60

pub fn Dates.days(self) -> Int { @last.day_number() - @first.day_number() + 1 }

fn Dates.has(self, day: Day) -> Bool { @first.day_number() <= day <= @last.day_number() }

// Dates on which working days have other hours, such as Ramadan. Its dates depend on the sighting
// of the moon, so staff enter them.
pub data Season { name: Label, dates: Dates, hours: Hours }

// Dates on which the office is closed, even in a season.
pub data Holiday { name: Label, dates: Dates }

fn has_overlap(seasons: [Season]) -> Bool {
  seasons.any(
    season => seasons.count(other => other.dates.has(season.dates.first.day_number())) > 1
  )
}

// There's always a working day, so every search for an open day ends.
pub type WorkingDays = List<Weekday> where 1 <= it.size <= 7, "must list 1 to 7 days"

pub type Seasons = List<Season>
  where it.size <= 100 and not has_overlap(it), "must be at most 100, with no overlap"

pub type Holidays = List<Holiday> where it.size <= 200, "must be at most 200"

pub data Calendar { working_days: WorkingDays, hours: Hours, seasons: Seasons, holidays: Holidays }
pub Calendar is Json

// The calendar until an admin sets another.
pub fn Calendar.usual() -> Calendar {
  Calendar {
    working_days: [:sunday, :monday, :tuesday, :wednesday, :thursday],
    hours: Hours {
      opens: time.TimeOfDay { hour: 7, minute: 30, second: 0, ms: 0 },
      closes: time.TimeOfDay { hour: 14, minute: 30, second: 0, ms: 0 },
    },
    seasons: [],
    holidays: [],
  }
}

spec fn includes(dates: Dates, day: Int) -> Bool {
  day >= dates.first.day_number() and day <= dates.last.day_number()
}

// What a calendar means, for the claims below. Day 3 was a Sunday.
spec fn Calendar.hours_meant(self, day: Int) -> Hours? {
  is_working_day = any weekday in @working_days { Int(weekday) == (day - 3).floor_mod(7) }
  is_holiday = any holiday in @holidays { includes(holiday.dates, day) }
  if is_holiday or not is_working_day { return none }
  match @seasons.first_where(season => includes(season.dates, day)) {
    some(season) => season.hours
    none => @hours
  }
}

// Returns none if the office is closed all day.
fn Calendar.hours_on(self, day: Day) -> Hours? {
  claim result == @hours_meant(day)

  if not @working_days.has(riyadh.weekday(day)) { return none }
  if @holidays.any(holiday => holiday.dates.has(day)) { return none }
  @seasons.first_where(season => season.dates.has(day))?.hours else @hours
}

fn Calendar.open_span(self, day: Day) -> Span? {
  hours = try @hours_on(day)
  midnight = start_of(day)
  Span {
    start: midnight + since_midnight(hours.opens),
    end: midnight + since_midnight(hours.closes),
  }
}

// Whether the office is open in the second that begins at `at`.
pub spec fn Calendar.is_open(self, at: Int) -> Bool {
  local = at + 3 * 3600
  @hours_meant(local.floor_div(86_400)) is some(hours)
    and since_midnight(hours.opens) <= local.floor_mod(86_400) < since_midnight(hours.closes)
}

// Counts the seconds in which the office is open, one by one.
pub spec fn Calendar.count_open(self, from: Int, until: Int) -> Int {
  claim result >= 0
  decreases max(until - from, 0)

  if until <= from { return 0 }
  @count_open(from, until - 1) + if @is_open(until - 1) { 1 } else { 0 }
}

pub proof fn Calendar.count_adds_up(self, from: Int, at: Int, until: Int) {
  require from <= at <= until
  claim @count_open(from, until) == @count_open(from, at) + @count_open(at, until)
  decreases until - at

  if at < until { @count_adds_up(from, at, until - 1) }
}

// Within one day, the count grows by the part of that day's hours that has passed.
proof fn count_in_day(calendar: Calendar, day: Int, from: Int, at: Int, until: Int) {
  require from <= at <= until
  require day * day_seconds <= at + offset_seconds,
    until + offset_seconds <= (day + 1) * day_seconds
  claim calendar.count_open(from, until) - calendar.count_open(from, at)
    == match calendar.hours_meant(day) {
      some(hours) => {
        midnight = day * day_seconds - offset_seconds
        opens = midnight + since_midnight(hours.opens)
        closes = midnight + since_midnight(hours.closes)
        max(min(closes, until) - max(opens, at), 0)
      }
      none => 0
    }

  decreases until - at

  if at < until { count_in_day(calendar, day, from, at, until - 1) }
}

// When filings that are due on `due` close: as the office does that day, or else on the next day
// that it's open.
pub fn Calendar.closing_for(self, due: Date) -> Instant {
  claim @is_open(result - 1) and not @is_open(result)
  claim day_of(result) >= due.day_number()
  claim every day in due.day_number()..day_of(result) { @hours_meant(day) is none }

  var day: Day = due.day_number()
  loop {
    if @open_span(day) is some(open) { return open.end }
    day += 1
  }
}

// How long the office is open from `from` until `until`.
pub fn Calendar.open_seconds(self, from: Instant, until: Instant) -> Int {
  claim result == @count_open(from, until)

  var total = 0, at = from
  while at < until {
    day = day_of(at)
    next = min(start_of(day + 1), until)
    proof count_in_day(self, day, from, at, next)
    if @open_span(day) is some(open) { total += open.seconds_within(at, next) }
    at = next
  }

  total
}

// The first instant by which the office has been open for `seconds` since `from`.
pub fn Calendar.carry(self, from: Instant, seconds: Int) -> Instant {
  require seconds >= 0
  claim @count_open(from, result) == seconds
  claim if seconds == 0 { result == from } else { result > from and @is_open(result - 1) }

  var left = seconds, at = from
  while left > 0 {
    invariant from <= at and left == seconds - @count_open(from, at)

    day = day_of(at)
    next = start_of(day + 1)
    proof count_in_day(self, day, from, at, next)
    if @open_span(day) is some(open) {
      today = open.seconds_within(at, next)
      if left <= today {
        end = max(at, open.start) + left
        proof count_in_day(self, day, from, at, end)
        return end
      }

      left -= today
    }

    at = next
  }

  at
}
