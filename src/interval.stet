// Points and stretches of time, in microseconds.

// This is the end of the year 9999, counted from 1970, so every RFC 3339 timestamp is in range.
const max_time = 253_402_300_800_000_000

pub type Time = Int where -max_time <= it <= max_time

// It has the microseconds from `start` up to `end`, but not `end` itself.
pub data Interval { start: Time, end: Time } where start <= end

pub fn Interval.length(self) -> Int { @end - @start }
