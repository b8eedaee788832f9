// Stretches of time.
import ./riyadh { Instant }

// The seconds from `start` up to but not including `end`.
pub data Span { start: Instant, end: Instant } where start < end

// How much of this span lies from `from` until `until`.
pub fn Span.seconds_within(self, from: Instant, until: Instant) -> Int {
  max(min(@end, until) - max(@start, from), 0)
}
