// Spans for the tests of every module.
import ./interval { Interval, Time }
import ./lineage { Callers }
import ./span { Span }

// The two times are in microseconds, and may be in either order.
pub fn between(a: Time, b: Time) -> Interval { Interval { start: min(a, b), end: max(a, b) } }

// Returns a span of the request "t". A parent of "" is none, and the times are in milliseconds.
pub fn span_of(
  service: Str,
  id: Str,
  parent: Str,
  start: Int,
  end: Int,
  name: Str = "work",
) -> Span {
  Span {
    trace: "t",
    id,
    parent: if parent.is_empty() { none } else { parent },
    service,
    name,
    time: Interval { start: Time(start * 1000), end: Time(end * 1000) },
  }
}

// Returns such a span with no service.
pub fn sample(id: Str, parent: Str, start: Int, end: Int, name: Str = "work") -> Span {
  span_of("", id, parent, start, end, name)
}

// Returns a request whose root starts at 0, and makes these calls back to back from then. Each has
// a name and a length. The root's id is "root", and a call's is its position.
pub fn request_of(name: Str, length: Duration, calls: [(Str, Duration)] = []) -> List<Span> {
  root = Span { ..sample("root", "", 0, 0, name), time: between(0, Time(length.micros())) }
  var spans: List<Span> = [root], now: Time = 0
  for id, (call, took) in calls {
    time = between(now, Time(now + took.micros()))
    spans.push(Span { ..sample("{id}", "root", 0, 0, call), time })
    now = time.end
  }

  spans
}

// Generated spans have few ids and times, so that they often repeat, tie, loop or lose a parent.
pub type Letter = a | b | c | d | e | f | g | h
pub type Tick = Int where 0 <= it <= 12
pub type Brief = Int where 0 <= it <= 3  // The length of a short call.

pub data Sketch {
  id: Letter,
  parent: Letter?,
  from: Tick,
  to: Tick,
  is_remote: Bool,
  is_query: Bool,
}

// The time of each tick, in microseconds. Some are negative, and they need from 0 to 3 decimal
// places in milliseconds.
const moments: [Time; 13] = [-2000, -1000, -500, 0, 1, 2, 10, 999, 1000, 1001, 2000, 3000, 4000]

pub fn Sketch.span(self) -> Span {
  Span {
    trace: "t",
    id: @id.name,
    parent: if @parent is some(letter) { letter.name } else { none },
    service: if @is_remote { "db" } else { "" },
    name: if @is_query { "query" } else { "work" },
    time: Interval { start: moments[min(@from, @to)], end: moments[max(@from, @to)] },
  }
}

// Returns the last span with each id.
pub fn distinct_spans(sketches: [Sketch]) -> List<Span> {
  Map.of(sketches, sketch => (sketch.id, sketch.span())).values()
}

// A generated request, which has at least one span.
pub data RequestSketch { first: Sketch, others: List<Sketch> }

pub fn RequestSketch.sketches(self) -> List<Sketch> { [@first] + @others }

pub fn RequestSketch.spans(self) -> List<Span> { distinct_spans(@sketches()) }

// The generated requests of one summary. One is just the first span, and the rest add others to it.
pub data GroupSketch { first: Sketch, others: List<List<Sketch>> }

pub fn GroupSketch.requests(self) -> List<List<Span>> {
  ([List<Sketch>()] + @others).map(others => RequestSketch { first: @first, others }.spans())
}

// An id for each letter. The first three are all zeros, and the rest only look like zero.
const zero_like_ids: List<Text> = ["0", "00", "0000000000000000", "0x0", "-0", "0.0", "01", "10"]

// Returns the span with those ids in place of letters.
pub fn Sketch.zero_like_span(self) -> Span {
  parent = @parent.map(letter => zero_like_ids[Int(letter)])
  Span { ..@span(), id: zero_like_ids[Int(@id)], parent }
}

pub fn is_zero_id(id: Str) -> Bool { zero_like_ids[..3].any(zero => zero == id) }

pub fn in_request(trace: Str, spans: [Span]) -> List<Span> {
  spans.map(span => Span { ..span, trace })
}

// There are few services too, so that a caller often has several spans, or none.
pub type Service = web | cart | db

pub fn callers_of(pairs: [(Service, Service)]) -> Callers {
  Frozen.of(Map.of(pairs, ((service, caller)) => ("{service.name}", "{caller.name}")))
}
