import ./samples { Tick, between }

test "with no children, all of the time is its own" { expect own_time(between(3, 10), []) == 7 }

test "overlapping children are subtracted once" {
  expect own_time(between(0, 100), [between(40, 80), between(10, 60), between(20, 30)]) == 30
  expect own_time(between(0, 100), [between(0, 100), between(0, 100)]) == 0
}

test "only the part of a child that's inside its parent counts" {
  expect own_time(between(10, 20), [between(0, 12), between(19, 50), between(60, 70)]) == 7
}

test "the longest possible span doesn't overflow" {
  ages = between(-253_402_300_800_000_000, 253_402_300_800_000_000)
  expect own_time(ages, [between(0, 1)]) == 506_804_601_599_999_999
}

test "it agrees with crossing off each tick" (from: Tick, to: Tick, calls: List<(Tick, Tick)>) {
  var is_own = List.filled_by(12, tick => min(from, to) <= tick < max(from, to))
  for (a, b) in calls {
    for tick in min(a, b)..max(a, b) { is_own[tick] = false }
  }

  children = calls.map(((a, b)) => between(a, b))
  expect own_time(between(from, to), children) == is_own.count(own => own)
}
