// Points and stretches of time, in microseconds.
import decimal

// This is the end of the year 9999, counted from 1970, so every RFC 3339 timestamp is in range.
const max_time = 253_402_300_800_000_000

pub type Time = Int where -max_time <= it <= max_time

// It has the microseconds from `start` up to `end`, but not `end` itself.
pub data Interval { start: Time, end: Time } where start <= end

pub fn Interval.length(self) -> Int { @end - @start }

// An interval encloses one that starts or ends at the same time, since clocks are often coarse.
pub fn Interval.encloses(self, other: Interval) -> Bool {
  @start <= other.start and other.end <= @end
}

pub spec fn is_hull(whole: Interval, parts: [Interval]) -> Bool {
  parts.all(part => whole.start <= part.start and part.end <= whole.end)
    and parts.any(part => part.start == whole.start)
    and parts.any(part => part.end == whole.end)
}

// Returns the shortest interval that encloses them all.
pub fn hull(intervals: [Interval]) -> Interval {
  require intervals.size > 0
  claim is_hull(result, intervals)

  var whole = intervals[0]
  for each in intervals {
    whole = Interval { start: min(whole.start, each.start), end: max(whole.end, each.end) }
  }

  whole
}

pub fn Interval.intersection(self, other: Interval) -> Interval? {
  start = max(@start, other.start)
  end = min(@end, other.end)
  if start <= end { Interval { start, end } } else { none }
}

// Formats microseconds exactly, as in "1,200.5". A total over many spans may not fit in an Int.
pub fn as_milliseconds(micros: i128) -> Text {
  decimal.text(micros, 3).without_trailing_zeros().with_commas()
}
