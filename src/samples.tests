// Values that several modules' tests use. 2027-03-01 is a Monday, late in Ramadan.
import codec
import json
import sha256
import time
import ./calendar { Calendar }
import ./deadlines
import ./declaration { Block, Checksum, Verified, Verifier }
import ./extra_time { Policy }
import ./riyadh { Instant }
import ./spans { Span }
import ./state { Outage, State }
import ./window { Window }

pub const sample_policy = Policy { cap_seconds: 7200, margin_percent: 25, slowest_pace: 100 }
pub const brisk_policy = Policy { ..sample_policy, slowest_pace: 10_000 }

// A time in March 2027 in Riyadh, from its day and its time of day, as in "01T14:30:00".
pub fn march(day_and_time: Str) -> Text { "2027-03-{day_and_time}+03:00" }

pub fn moment(day_and_time: Str) -> Moment {
  time.parse(march(day_and_time)) else panic("that's a time")
}

pub fn at(day_and_time: Str) -> Instant { moment(day_and_time).seconds() }

// A calendar as an admin sends it. These aren't the program's types, so they can hold a bad one.
pub data HoursJson { opens: Text, closes: Text }
pub data DatesJson { first: Text, last: Text }
pub data PeriodJson is json.Json { name: Text, dates: DatesJson, hours: HoursJson? = none }

pub data CalendarJson is json.Json {
  working_days: List<Text> = ["sunday", "monday", "tuesday", "wednesday", "thursday"],
  hours: HoursJson = HoursJson { opens: "07:30", closes: "14:30" },
  seasons: List<PeriodJson> = [],
  holidays: List<PeriodJson> = [],
}

pub fn season(first: Str, last: Str, opens: Str, closes: Str) -> PeriodJson {
  hours = HoursJson { opens, closes }
  PeriodJson { name: "Ramadan", dates: DatesJson { first, last }, hours }
}

pub fn holiday(first: Str, last: Str) -> PeriodJson {
  PeriodJson { name: "Eid al-Fitr", dates: DatesJson { first, last } }
}

// The usual week, with these seasons and holidays.
pub fn calendar_json(
  take seasons: List<PeriodJson> = [],
  take holidays: List<PeriodJson> = [],
) -> Text {
  json.encode(CalendarJson { seasons, holidays })
}

// Ramadan's hours last until Monday the 8th, but the office is closed for Eid from the day before.
pub fn ramadan_json(
  opens: Str = "10:00",
  closes: Str = "14:00",
  eid_first: Str = "2027-03-07",
  eid_last: Str = "2027-03-11",
) -> Text {
  calendar_json([season("2027-02-08", "2027-03-08", opens, closes)], [holiday(eid_first, eid_last)])
}

pub fn calendar_from(text: Str) -> Calendar {
  json.try_decode<Calendar>(text) else panic("that's a calendar")
}

pub fn ramadan() -> Calendar { calendar_from(ramadan_json()) }

// A saved window that closes on Monday the 1st.
pub fn sample_window() -> Window {
  due_on = time.Date { year: 2027, month: 3, day: 1 }
  Window { title: "Licences", due_on, policy: sample_policy, closing: at("01T14:30:00") }
}

// These two change a state as the routes do, for a test that has no server.
pub fn add_calendar(edit state: State, text: Str, now: Instant) {
  state.calendars.insert(state.calendar_version() + 1, calendar_from(text))
  deadlines.follow_calendar(edit state, now)
}

pub fn add_outage(edit state: State, span: Span, now: Instant) {
  outage = Outage { span, reason: "network", recorded_by: "cy" }
  state.outages.insert("{state.outages.size()}", outage)
  deadlines.credit_outage(edit state, span, now)
}

pub const block_size = 65_536

// The contents of a block of a sample file that has `file_size` bytes. Each block is different.
pub fn block_of(file: Int, block: Int, file_size: Int) -> List<u8> {
  List.filled(min(file_size - block * block_size, block_size), u8.wrap('a' + file * 8 + block))
}

pub fn checksum(bytes: [u8]) -> Text { codec.hex(sha256.sha256(bytes)) }

pub fn checksum_of(bytes: [u8]) -> Checksum { Checksum { digest: sha256.sha256(bytes) } }

pub fn verify(block: Block, bytes: [u8]) -> Verified? {
  var verifier = Verifier(block)
  verifier.add(bytes)
  verifier.finish()
}

data SampleFile is json.Json { name: Text, size: Int, blocks: List<Text> }

// Declares a sample file of each size.
pub fn declaration_json(sizes: [Int]) -> Text {
  files = List.filled_by(sizes.size, file => {
    size = sizes[file]
    blocks =
      List.filled_by(size.ceil_div(block_size), block => checksum(block_of(file, block, size)))
    SampleFile { name: "file-{file}", size, blocks }
  })

  json.object().put("block_size", block_size).put("files", files).finish()
}

// Declares one file, which has just that block.
pub fn one_block_json(block: [u8]) -> Text {
  file = SampleFile { name: "a", size: block.size, blocks: [checksum(block)] }
  json.object().put("block_size", block.size).put("files", [file]).finish()
}

// Declares one file of about 32 GiB, which has the most blocks of the largest size. None is sent.
pub fn huge_file_json(size: Int = 32 << 30) -> Text {
  file = SampleFile { name: "a", size, blocks: List.filled(4096, checksum("a")) }
  json.object().put("block_size", 8 << 20).put("files", [file]).finish()
}
