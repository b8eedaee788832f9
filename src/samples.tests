// Values that several modules' tests use. 2027-03-01 is a Monday, late in Ramadan.
import codec
import json
import sha256
import time
import ./calendar { Calendar }
import ./declaration { Block, Checksum, Verified, Verifier }
import ./extra_time { Policy }
import ./riyadh { Instant }
import ./window { Window }

pub const sample_policy = Policy { cap_seconds: 7200, margin_percent: 25, slowest_pace: 100 }

// A time in March 2027 in Riyadh, from its day and its time of day, as in "01T14:30:00".
pub fn march(day_and_time: Str) -> Text { "2027-03-{day_and_time}+03:00" }

pub fn at(day_and_time: Str) -> Instant {
  (time.parse(march(day_and_time)) else panic("that's a time")).seconds()
}

pub const ramadan_json = `
  {
    "working_days": ["sunday", "monday", "tuesday", "wednesday", "thursday"],
    "hours": {"opens": "07:30", "closes": "14:30"},
    "seasons": [{
      "name": "Ramadan",
      "dates": {"first": "2027-02-08", "last": "2027-03-08"},
      "hours": {"opens": "10:00", "closes": "14:00"}
    }],
    "holidays": [{"name": "Eid al-Fitr", "dates": {"first": "2027-03-07", "last": "2027-03-11"}}]
  }
  `

pub fn ramadan() -> Calendar {
  json.try_decode<Calendar>(ramadan_json) else panic("that's a calendar")
}

pub fn monday_window() -> Window {
  due_on = time.Date { year: 2027, month: 3, day: 1 }
  Window { title: "Licences", due_on, policy: sample_policy, closing: at("01T14:30:00") }
}

pub const block_size = 65_536

// The contents of a block of a sample file that has `file_size` bytes. Each block is different.
pub fn block_of(file: Int, block: Int, file_size: Int) -> List<u8> {
  List.filled(min(file_size - block * block_size, block_size), u8.wrap('a' + file * 8 + block))
}

pub fn checksum(bytes: [u8]) -> Text { codec.hex(sha256.sha256(bytes)) }

pub fn checksum_of(bytes: [u8]) -> Checksum { Checksum { digest: sha256.sha256(bytes) } }

pub fn verify(block: Block, bytes: [u8]) -> Verified? {
  var verifier = Verifier(block)
  verifier.add(bytes)
  verifier.finish()
}

data SampleFile is json.Json { name: Text, size: Int, blocks: List<Text> }

// Declares a sample file of each size.
pub fn declaration_json(sizes: [Int]) -> Text {
  files = List.filled_by(sizes.size, file => {
    size = sizes[file]
    blocks =
      List.filled_by(size.ceil_div(block_size), block => checksum(block_of(file, block, size)))
    SampleFile { name: "file-{file}", size, blocks }
  })

  json.object().put("block_size", block_size).put("files", files).finish()
}
