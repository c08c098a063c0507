// Draws the bars of a waterfall.
import ./interval { Interval, Time }
import ./own_time { own_time }

pub type Width = Int where 1 <= it <= 1000

// A request's time, divided into equal cells.
pub data Timeline { extent: Interval, width: Width }

pub table Fill | symbol: Str {
  own          | "█"
  waiting      | "░"
  unknown      | "·"
}

// Each cell shows whether the span spent more of that time by itself, or waiting.
pub fn Timeline.span_bar(self, time: Interval, children: [Interval]) -> Text {
  @bar(time, cell => {
    part = @cell_time(cell).intersection(time) else panic("a bar's cells touch its time")
    if 2 * own_time(part, children) >= part.length() { :own } else { :waiting }
  })
}

pub fn Timeline.placeholder_bar(self, time: Interval) -> Text { @bar(time, _ => :unknown) }

// Both ends go to the nearest edge between cells, so that calls which follow each other don't seem
// to overlap. One that's too short for that still gets the cell that it starts in.
fn Timeline.bar(self, time: Interval, fill: fn(Int) -> Fill) -> Text {
  var first = @edge(time.start, :half_up), end = @edge(time.end, :half_up)
  if first == end {
    first = min(@edge(time.start, :floor), @width - 1)
    end = first + 1
  }

  var bar = "|" + " ".repeat(first)
  for cell in first..end { bar.add(fill(cell).symbol) }
  bar + " ".repeat(@width - end) + "|"
}

fn Timeline.edge(self, moment: Time, rounding: Round) -> Int {
  if @extent.length() == 0 { return 0 }
  (moment - @extent.start).mul_div(@width, @extent.length(), rounding)
    else panic("every moment is in the extent")
}

fn Timeline.cell_time(self, cell: Int) -> Interval {
  Interval { start: @moment(cell, :floor), end: @moment(cell + 1, :ceiling) }
}

fn Timeline.moment(self, edge: Int, rounding: Round) -> Time {
  offset = @extent.length().mul_div(edge, @width, rounding) else panic("no edge is past the width")
  Time(@extent.start + offset)
}
