import random
import ./samples { Sketch }
import ./span { Span }

fn report_on(records: [Span]) -> List<u8> {
  var collection = Collection(), output = List<u8>()
  for record in records { _ = collection.add(record) }
  write_report(
    collection,
    Settings { min_run: 2, style: Style { width: 10 } },
    piece => output.extend(piece),
  )
  output
}

type Trace = p | q | r

fn records_of(drawn: [(Trace, Sketch)]) -> List<Span> {
  drawn.map(((trace, sketch)) => Span { ..sketch.span(), trace: trace.name })
}

test "with no spans, the report says so" {
  expect report_on([]).utf8() == "0 spans in 0 requests of 0 shapes\n"
}

test "shuffling and repeating the records doesn't change the report" (
  drawn: List<(Trace, Sketch)>,
  seed: u64,
) {
  records = records_of(drawn)
  var shuffled = records + records, rng = random.new(seed)
  rng.shuffle(edit shuffled)
  expect report_on(shuffled) == report_on(records)
}

test "each distinct span has one row, in its own request" (drawn: List<(Trace, Sketch)>) {
  records = records_of(drawn)
  var rows = List<Text>(), trace = ""
  for line in report_on(records).utf8_lossy().lines() {
    if line.strip_prefix("Request ") is some(rest) { trace = rest.cut(':').0 }
    if line.contains("|") and not line.contains("(lost parent") {
      rows.push("{trace} {line[line.find_or_end('#')..].first_bytes(2)}")
    }
  }

  expect rows.sorted() == Set.of(records.map(span => "{span.trace} #{span.id}")).keys().sorted()
}
