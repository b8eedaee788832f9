// Times as the ministry tells them. Saudi Arabia is three hours ahead of UTC all year.
import time

// Whole seconds since the start of 1970 in UTC. The policy counts whole seconds, so that an
// applicant can redo a receipt's sums exactly.
pub type Instant = Int

const offset_minutes = 180

// An instant as it's sent, such as 2027-03-01T14:30:00+03:00.
pub fn text(at: Instant) -> Text {
  time.Timestamp.of(Moment.from_seconds(at)).format_with_offset(offset_minutes)
}

expect text(0) == "1970-01-01T03:00:00+03:00"
