// Stretches of time.
import ./riyadh { Instant }

// The seconds from `start` up to but not including `end`.
pub data Span { start: Instant, end: Instant } where start < end

// How much of this span lies from `from` until `until`.
pub fn Span.seconds_within(self, from: Instant, until: Instant) -> Int {
  max(min(@end, until) - max(@start, from), 0)
}

pub fn Span.seconds(self) -> Int { @end - @start }

pub spec fn is_covered(spans: [Span], at: Int) -> Bool {
  any span in spans { span.start <= at < span.end }
}

// Counts the seconds that at least one span covers, one by one.
pub spec fn count_covered(spans: [Span], from: Int, until: Int) -> Int {
  decreases max(until - from, 0)

  if until <= from { return 0 }
  count_covered(spans, from, until - 1) + if is_covered(spans, until - 1) { 1 } else { 0 }
}

proof fn count_all(spans: [Span], from: Int, at: Int, until: Int) {
  require from <= at <= until, every second in at..until { is_covered(spans, second) }
  claim count_covered(spans, from, until) == count_covered(spans, from, at) + until - at
  decreases until - at

  if at < until { count_all(spans, from, at, until - 1) }
}

proof fn count_none(spans: [Span], from: Int, at: Int, until: Int) {
  require from <= at <= until, every second in at..until { not is_covered(spans, second) }
  claim count_covered(spans, from, until) == count_covered(spans, from, at)
  decreases until - at

  if at < until { count_none(spans, from, at, until - 1) }
}

// The time from `from` until `until` that `spans` cover, in order, and with each second just once.
// The spans may overlap, and be in any order.
pub fn distinct_parts(spans: [Span], from: Instant, until: Instant) -> List<Span> {
  claim result.sum(part => part.end - part.start) == count_covered(spans, from, until)
  claim every at in from..until { is_covered(result, at) == is_covered(spans, at) }
  claim every part in result { from <= part.start and part.end <= until }
  claim every i in 0..result.size {
    every j in 0..i { result[j].end <= result[i].start }
  }

  if until <= from { return [] }
  nearby =
    spans.filter(span => span.end > from and span.start < until).sorted_by(span => span.start)
  prove every at in from..until { is_covered(nearby, at) == is_covered(spans, at) }

  var parts = List<Span>(), done = from
  for index, span in nearby {
    invariant every earlier in nearby[..index] { min(earlier.end, until) <= done }
    invariant parts.sum(part => part.end - part.start) == count_covered(spans, from, done)
    invariant every at in from..done { is_covered(parts, at) == is_covered(spans, at) }
    invariant every part in parts { from <= part.start and part.end <= done }

    (start, end) = (max(span.start, done), min(span.end, until))
    if start < end {
      proof count_none(spans, from, done, start)
      proof count_all(spans, from, start, end)
      parts.push(Span { start, end })
      done = end
    }
  }

  proof count_none(spans, from, done, until)
  parts
}
