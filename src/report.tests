import random
import ./samples { Service, Sketch, callers_of, in_request, is_zero_id, request_of, sample }
import ./span { Span }

fn report_on(
  records: [Span],
  grouping: Grouping,
  slowest: Size? = none,
  callers: [(Service, Service)] = [],
) -> List<u8> {
  var collection = Collection(), output = List<u8>()
  for record in records { _ = collection.add(record) }
  write_report(
    collection,
    Settings {
      grouping,
      callers: callers_of(callers),
      min_run: 2,
      style: Style { width: 10 },
      slowest,
    },
    piece => output.extend(piece),
  )
  output
}

type Trace = p | q | r

fn records_of(drawn: [(Trace, Sketch)]) -> List<Span> {
  drawn.map(((trace, sketch)) => Span { ..sketch.span(), trace: trace.name })
}

test "with no spans, the report says so" {
  expect report_on([], :shape).utf8() == "0 spans in 0 requests of 0 shapes\n"
  expect report_on([], :page).utf8() == "0 spans in 0 requests of 0 pages\n"
}

test "shapes are numbered, and each has its slowest requests with their own runs" {
  pay = in_request("p", request_of("pay", 1ms, [("get", 1ms)]))
  carts = [2, 5, 3, 4].flat_map(calls => {
    in_request("c{calls}", request_of("cart", 1ms * calls, List.filled(calls, ("get", 1ms))))
  })

  text = report_on(pay + carts, :shape, slowest: 2).utf8_lossy()
  outline =
    text.lines().filter(line => ["===", "Request", "»", "("].any(start => line.starts_with(start)))
  expect text.lines()[0] == "20 spans in 5 requests of 2 shapes"
  expect outline.join("\n") == """
    === Shape 1: cart
    Request c5: 5 ms, 6 spans
    »1: 5 calls in a row took 5 ms, and one batch might save 4 ms: get
    Request c4: 4 ms, 5 spans
    »1: 4 calls in a row took 4 ms, and one batch might save 3 ms: get
    (2 waterfalls not shown)
    === Shape 2: pay
    Request p: 1 ms, 2 spans
    """
}

test "shuffling and repeating the records doesn't change the report" (
  drawn: List<(Trace, Sketch)>,
  seed: u64,
) {
  records = records_of(drawn)
  var shuffled = records + records, rng = random.new(seed)
  rng.shuffle(edit shuffled)
  grouping = each(Grouping.all)
  expect report_on(shuffled, grouping) == report_on(records, grouping)
  expect report_on(shuffled, grouping, callers: [(:db, :db)])
    == report_on(records, grouping, callers: [(:db, :db)])
}

test "each distinct span has one row, in its own request" (drawn: List<(Trace, Sketch)>) {
  records = records_of(drawn)
  var rows = List<Text>(), trace = ""
  for line in report_on(records, each(Grouping.all)).utf8_lossy().lines() {
    if line.strip_prefix("Request ") is some(rest) { trace = rest.cut(':').0 }
    if line.contains("|") and not line.contains("(lost parent") {
      rows.push("{trace} {line[line.find_or_end('#')..].first_bytes(2)}")
    }
  }

  expect rows.sorted() == Set.of(records.map(span => "{span.trace} #{span.id}")).keys().sorted()
}

test "a root whose parent is zero is reported just as one with no parent is" (
  drawn: List<(Trace, Sketch)>,
) {
  spans = Map
    .of(
      drawn,
      ((trace, sketch)) => (
        (trace, sketch.id),
        Span { ..sketch.zero_like_span(), trace: trace.name },
      ),
    )
    .values()
  plain = spans.map(span => {
    is_recorded =
      spans.any(other => other != span and other.trace == span.trace and other.id == span.parent)
    is_root = span.parent is some(id) and is_zero_id(id) and not is_recorded
    if is_root { Span { ..span, parent: none } } else { span }
  })

  grouping = each(Grouping.all)
  expect report_on(spans, grouping).utf8_lossy() == report_on(plain, grouping).utf8_lossy()
}
