import ./samples { between }

const hundred = Timeline { extent: Interval { start: 0, end: 100 }, width: 10 }

test "a bar shows where a span worked and where it waited" {
  expect hundred.span_bar(between(10, 90), [between(28, 61)]) == "| ██░░░███ |"
  expect hundred.placeholder_bar(between(50, 80)) == "|     ···  |"
}

test "a cell shows waiting only if that took more than half of it" {
  expect hundred.span_bar(between(0, 20), [between(5, 16)]) == "|█░        |"
}

test "calls that follow each other don't share a cell" {
  expect hundred.span_bar(between(0, 24), []) == "|██        |"
  expect hundred.span_bar(between(24, 50), []) == "|  ███     |"
}

test "a span that takes no time can still be seen" {
  expect hundred.span_bar(between(38, 38), []) == "|   █      |"
  expect hundred.span_bar(between(100, 100), []) == "|         █|"
  expect Timeline { extent: between(7, 7), width: 3 }.span_bar(between(7, 7), []) == "|█  |"
}

test "every bar is visible and as wide as the timeline" (moments: [Time; 4], width: Width) {
  sorted = moments.sorted()
  timeline = Timeline { extent: between(sorted[0], sorted[3]), width }
  bar = timeline.span_bar(between(sorted[1], sorted[2]), [])
  expect bar.char_count() == width + 2 and bar.contains("█")
}
