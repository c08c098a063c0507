// Spans for the tests of every module.
import ./interval { Interval, Time }
import ./span { Span }

// Returns a span of the request "t". A parent of "" is none, and the times are in milliseconds.
pub fn sample(id: Str, parent: Str, start: Int, end: Int, name: Str = "work") -> Span {
  Span {
    trace: "t",
    id,
    parent: if parent.is_empty() { none } else { parent },
    service: "",
    name,
    time: Interval { start: Time(start * 1000), end: Time(end * 1000) },
  }
}

// Generated spans have few ids and times, so that they often repeat, tie, loop or lose a parent.
pub type Letter = a | b | c | d | e | f | g | h
pub type Tick = Int where 0 <= it <= 12
pub data Sketch { id: Letter, parent: Letter?, from: Tick, to: Tick, is_query: Bool }

pub fn Sketch.span(self) -> Span {
  parent = if @parent is some(letter) { letter.name } else { "" }
  sample(
    @id.name,
    parent,
    min(@from, @to),
    max(@from, @to),
    if @is_query { "query" } else { "work" },
  )
}

// Returns the last span with each id.
pub fn distinct_spans(sketches: [Sketch]) -> List<Span> {
  Map.of(sketches, sketch => (sketch.id, sketch.span())).values()
}

pub fn in_request(trace: Str, spans: [Span]) -> List<Span> {
  spans.map(span => Span { ..span, trace })
}
