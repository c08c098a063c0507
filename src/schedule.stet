// Finds the most that can be saved in stretches of time, taking no two that overlap.
import ./interval { Interval }

// A stretch of time, and how much of it might be saved.
pub data Chance { time: Interval, saving: Int } where 0 <= saving <= time.length()

// It's some of the chances, listed in order of time. They may touch, but no two overlap.
pub spec fn is_schedule(chosen: [Chance], chances: [Chance]) -> Bool {
  every later, chance in chosen {
    chances.has(chance)
      and every earlier in 0..later { chosen[earlier].time.end <= chance.time.start }
  }
}

pub spec fn total(chosen: [Chance]) -> Int { chosen.sum(chance => chance.saving) }

// One schedule saves this much, and none saves more.
pub spec fn is_best(saving: Int, chances: [Chance]) -> Bool {
  (any chosen: List<Chance> { is_schedule(chosen, chances) and total(chosen) == saving })
    and every chosen: List<Chance> {
      if is_schedule(chosen, chances) { total(chosen) <= saving }
    }
}

pub fn best_saving(chances: [Chance]) -> Int {
  claim is_best(result, chances)

  // It's never less than one chance saves, or more than the time in which they all happen.
  claim every chance in chances { chance.saving <= result }
  claim every window: Interval {
    if chances.all(chance => window.encloses(chance.time)) { result <= window.length() }
  }

  by_end = chances.sorted_by(chance => chance.time.end)
  var best: List<Int> = [0]  // The most that the first n of them can save, for each n.
  for at, chance in by_end {
    invariant best.size == at + 1 and is_table(best, by_end)

    ended = by_end[..at].partition_point(other => other.time.end <= chance.time.start)
    best.push(max(best[at], best[ended] + chance.saving))
  }

  spec chosen = schedule_of(best, by_end, by_end.size)
  prove is_schedule(chosen, chances) and total(chosen) == best[by_end.size]
  prove every other: List<Chance> {
    if is_schedule(other, chances) { total(other) <= best[by_end.size] }
  } by {
    if is_schedule(other, chances) { no_schedule_saves_more(best, by_end, other, Int.max_value()) }
  }

  prove every window: Interval {
    if chances.all(chance => window.encloses(chance.time)) { best[by_end.size] <= window.length() }
  } by {
    if chances.all(chance => window.encloses(chance.time)) {
      fits_between(chosen, chances, window.start, window.end)
    }
  }

  best[by_end.size]
}

spec fn is_in_order(by_end: [Chance]) -> Bool {
  every later, chance in by_end {
    every earlier in 0..later { by_end[earlier].time.end <= chance.time.end }
  }
}

// How many of the chances have ended at that moment.
spec fn ended_by(by_end: [Chance], moment: Int) -> Int {
  opaque

  claim 0 <= result <= by_end.size
  claim if is_in_order(by_end) {
    every at, chance in by_end { (at < result) == (chance.time.end <= moment) }
  }

  by_end.find_where(chance => chance.time.end > moment) else by_end.size
}

// Each entry either leaves its chance out, or adds it to the best of those that ended before it.
spec fn is_table(best: [Int], by_end: [Chance]) -> Bool {
  1 <= best.size <= by_end.size + 1
    and best[0] == 0
    and every later in 0..best.size {
      every earlier in 0..later { best[earlier] <= best[later] }
    }
    and every at in 0..best.size - 1 {
      best[at + 1]
        == max(best[at], best[min(ended_by(by_end, by_end[at].time.start), at)] + by_end[at].saving)
    }
}

// Follows the table back, to a schedule that saves as much as the entry for `count` says.
spec fn schedule_of(best: [Int], by_end: [Chance], count: Int) -> [Chance] {
  decreases count
  require is_in_order(by_end), is_table(best, by_end), 0 <= count < best.size
  claim is_schedule(result, by_end) and total(result) == best[count] and result.size <= count
  claim every chance in result { count > 0 and chance.time.end <= by_end[count - 1].time.end }

  if count == 0 { return [] }
  if best[count] == best[count - 1] { return schedule_of(best, by_end, count - 1) }
  last = by_end[count - 1]
  schedule_of(best, by_end, min(ended_by(by_end, last.time.start), count - 1)) + [last]
}

proof fn no_schedule_saves_more(best: [Int], by_end: [Chance], chosen: [Chance], until: Int) {
  decreases chosen.size
  require is_in_order(by_end), is_table(best, by_end), best.size == by_end.size + 1
  require is_schedule(chosen, by_end), every chance in chosen { chance.time.end <= until }
  claim total(chosen) <= best[ended_by(by_end, until)]

  if chosen.last() is some(last) {
    no_schedule_saves_more(best, by_end, chosen[..chosen.size - 1], last.time.start)
  }
}

proof fn fits_between(chosen: [Chance], chances: [Chance], from: Int, to: Int) {
  decreases chosen.size
  require from <= to, is_schedule(chosen, chances)
  require every chance in chosen { from <= chance.time.start and chance.time.end <= to }
  claim total(chosen) <= to - from

  if chosen.last() is some(last) {
    fits_between(chosen[..chosen.size - 1], chances, from, last.time.start)
  }
}
