// Separates the time that an operation spent by itself from the time that it waited for children.
import ./interval { Interval }

pub spec fn is_waiting(children: [Interval], moment: Int) -> Bool {
  any child in children { child.start <= moment < child.end }
}

// Counts the microseconds in `from..to` during which no child is running, one at a time.
pub spec fn idle_count(children: [Interval], from: Int, to: Int) -> Int {
  decreases to - from
  claim 0 <= result <= max(to - from, 0)

  if to <= from { return 0 }
  idle_count(children, from, to - 1) + if is_waiting(children, to - 1) { 0 } else { 1 }
}

// The children may be in any order, overlap each other, and reach outside `window`.
pub fn own_time(window: Interval, children: [Interval]) -> Int {
  claim result == idle_count(children, window.start, window.end)
  claim 0 <= result <= window.length()

  by_start = children.sorted_by(child => child.start)
  var own = 0, reached: Int = window.start
  for at, child in by_start {
    invariant own == idle_count(children, window.start, reached)
    invariant every done in by_start[..at] { min(done.end, window.end) <= reached }

    start = child.start.clamp(reached, window.end)
    end = child.end.clamp(start, window.end)
    proof idle_stretch(children, window.start, reached, start)
    own += start - reached
    reached = end
  }

  proof idle_stretch(children, window.start, reached, window.end)
  own + (window.end - reached)
}

proof fn idle_stretch(children: [Interval], from: Int, middle: Int, to: Int) {
  decreases to - middle
  require from <= middle <= to
  require middle == to or every child in children { child.end <= middle or to <= child.start }
  claim idle_count(children, from, to) == idle_count(children, from, middle) + (to - middle)

  if middle < to { idle_stretch(children, from, middle, to - 1) }
}
