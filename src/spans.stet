// Stretches of time.
import ./riyadh { Instant }

// The seconds from `start` up to but not including `end`.
pub data Span { start: Instant, end: Instant } where start < end
