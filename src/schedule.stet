// Finds the most that can be gained from stretches of time, taking no two that overlap.
import ./interval { Interval }

// A stretch of time, and how much of it might be saved.
pub data Chance { time: Interval, saving: Int } where 0 <= saving <= time.length()

pub fn best_saving(chances: [Chance]) -> Int {
  by_end = chances.sorted_by(chance => chance.time.end)
  var best: List<Int> = [0]  // The most that the first n of them can save, for each n.
  for at, chance in by_end {
    ended = by_end[..at].partition_point(other => other.time.end <= chance.time.start)
    best.push(max(best[at], best[ended] + chance.saving))
  }

  best[by_end.size]
}
