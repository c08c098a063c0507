import ./interval { Interval }
import ./runs { find_runs }
import ./samples { Brief, GroupSketch, Tick, request_of, sample }
import ./span { Span }

fn summarize(requests: [List<Span>]) -> Text {
  trees = requests.map(spans => Tree(spans))
  shape_summary(1, trees, trees.map(tree => find_runs(tree, 3)))
}

// Returns a request that makes a query of 10 ms for each item.
fn cart(items: Int, length: Duration) -> List<Span> {
  names = List.filled_by(items, n => "get {n}")
  request_of("GET /cart/{items}", length, names.map(name => (name[..], 10ms)))
}

test "a summary has the durations, the own times and the runs of all the requests" {
  expect summarize([cart(9, 100ms), cart(3, 45ms), cart(2, 30ms), cart(1, 25ms)]) == """
    === Shape 1: GET /cart/?
    4 requests, median 37.5 ms, slowest 100 ms
    Most own time:
      150 ms  75%  get ?
       50 ms  25%  GET /cart/?
    Batching might save:
      100 ms  up to 9 in a row  in 2 requests  get ?

    """
}

test "the largest own times and savings come first, names break ties, and own times stop at three" {
  calls = [("add", 1ms), ("put", 5ms), ("get", 5ms), ("set", 21ms)].flat_map(call => [call; 3])
  expect summarize([request_of("page", 96ms, calls)]) == """
    === Shape 1: page
    1 request, of 96 ms
    Most own time:
      63 ms  66%  set
      15 ms  16%  get
      15 ms  16%  put
    Batching might save:
      42 ms  up to 3 in a row  in 1 request  set
      10 ms  up to 3 in a row  in 1 request  get
      10 ms  up to 3 in a row  in 1 request  put
       2 ms  up to 3 in a row  in 1 request  add

    """
}

test "two runs of one kind in a request add up unless they overlap, and count as one request" {
  (start, saving) = each((0, 10), (5, 10), (6, 14), (7, 14))
  second = [sample("b", "", start, start + 15)]
    + List.filled_by(3, n => sample("b{n}", "b", start + n * 5, start + n * 5 + 5, "get"))

  expect summarize([request_of("page", 6ms, [("get", 2ms); 3]) + second])
    .ends_with("Batching might save:\n  {saving} ms  up to 3 in a row  in 1 request  get\n")
}

test "a run that adds nothing to the saving may still be the longest" {
  slow = List.filled_by(3, n => sample("b{n}", "b", n * 20, n * 20 + 20, "get {n}"))
  expect summarize([cart(4, 60ms) + [sample("b", "", 0, 60)] + slow])
    .ends_with("Batching might save:\n  40 ms  up to 4 in a row  in 1 request  get ?\n")
}

// A root that makes three similar calls in a row, with a pause before the last.
data Worker { is_get: Bool, start: Tick, lengths: [Brief; 3], pause: Brief }
type Workers = List<Worker> where 1 <= it.size <= 8

fn Worker.name(self) -> Str {
  if @is_get { "get" } else { "put" }
}

fn Worker.end(self) -> Int { @start + @lengths.sum() + @pause }

fn Worker.saving(self) -> Int {
  @lengths.sum() - max(@lengths[0], max(@lengths[1], @lengths[2]))
}

fn spans_of(workers: [Worker]) -> List<Span> {
  var spans = List<Span>()
  for number, worker in workers {
    spans.push(sample("w{number}", "", worker.start, worker.end()))
    var now: Int = worker.start
    for at, length in worker.lengths {
      if at == 2 { now += worker.pause }
      spans.push(sample("w{number}.{at}", "w{number}", now, now + length, worker.name()))
      now += length
    }
  }

  spans
}

// Reads back each kind of call that batching might help, with its saving in milliseconds.
fn listed_savings(requests: [Workers]) -> List<(Text, Int)> {
  text = summarize(requests.map(workers => spans_of(workers)))
  text.lines().filter(line => line.contains(" in a row ")).map(line => {
    [number, .., name] = line.words().list() else panic("a row has a saving and a name")
    ("{name}", number.replace(",", "").to_int() else panic("the saving is whole"))
  })
}

test "a saving is at least that of the best run, and at most the request's length" (
  workers: Workers,
) {
  length = Tree(spans_of(workers)).extent().length() / 1000
  savings = Map.of_pairs(listed_savings([workers]))
  for worker in workers { expect worker.saving() <= savings[worker.name()] <= length }
}

// Tries every choice of workers in which no two overlap.
fn model_saving(workers: [Worker]) -> Int {
  first = workers.first() else return 0
  apart =
    workers[1..].filter(other => not (first.start < other.end() and other.start < first.end()))
  max(model_saving(workers[1..]), first.saving() + model_saving(apart))
}

test "the savings and their order are those that a slow model finds" (
  first: Workers,
  others: List<Workers>,
) {
  requests = [first] + others
  var totals = Map<Text, Int>()
  for workers in requests {
    for name, similar in workers.group_by(worker => "{worker.name()}") {
      totals.get_or_insert(name, 0) += model_saving(similar)
    }
  }

  expect listed_savings(requests)
    == totals.map((name, total) => (name, total)).sorted_by(((name, total)) => (-total, name))
}

test "the longest run may be in any request" {
  expect summarize([cart(3, 100ms), cart(5, 90ms), cart(4, 80ms)])
    .contains("up to 5 in a row  in 3 requests")
}

test "the median of an odd number of requests is the middle one" {
  expect summarize([cart(0, 90ms), cart(0, 20ms), cart(0, 10ms)]).lines()[1]
    == "3 requests, median 20 ms, slowest 90 ms"
}

test "a shape is named after the first root of its slowest request, and not an earlier orphan" {
  slowest: List<Span> = [sample("o", "x", 0, 1, "early"), sample("a", "", 5, 9, "page")]
  expect summarize([slowest, [sample("a", "", 0, 1, "other")]]).lines()[0] == "=== Shape 1: page"
}

test "each line of own time is the total for its kind, and none that's left out is larger" (
  group: GroupSketch,
) {
  trees = group.requests().map(spans => Tree(spans))
  var totals = Map<Text, Int>()
  for tree in trees {
    for node, span in tree.lineage.spans {
      totals.get_or_insert("{span.service}: {span.name}".trim_prefix(": "), 0) += tree.own_time(
        node
      )
    }
  }

  whole = totals.values().sum()
  largest = totals.values().filter(total => total > 0).sorted().reversed()
  text = own_times(trees)
  rows = text.lines().filter(line => line.starts_with(" "))
  expect rows.size == min(largest.size, 3)
  for at, row in rows {
    words = row.words().list()
    percent = (200 * largest[at] + whole) / (2 * whole)
    expect words[..3].join(" ") == "{as_milliseconds(largest[at])} ms {percent}%"
    expect totals.get(words[3..].join(" ")) == largest[at]
  }
}

test "a summary mentions lost parents exactly when there's a placeholder, with the time they cover" (
  group: GroupSketch,
) {
  requests = group.requests()
  var has_placeholder = false, covered = 0
  for spans in requests {
    tree = Tree(spans)
    has_placeholder = has_placeholder or not tree.placeholders.is_empty()
    for moment in tree.extent().start..tree.extent().end {
      covered += Int(tree.placeholders.any(lost => lost.time.start <= moment < lost.time.end))
    }
  }

  text = summarize(requests)
  expect text.lower_ascii().count("lost parent") == Int(has_placeholder)
  if has_placeholder {
    expect text.lines()[2]
      == "Lost parents cover {as_milliseconds(covered)} ms, which their callers may show as own time."
  }
}

test "a request that takes no time has nothing to list" {
  expect summarize([[sample("a", "x", 5, 5, "\u{1b}")]])
    == "=== Shape 1: \u{fffd}\n1 request, of 0 ms\n"
      + "Lost parents cover 0 ms, which their callers may show as own time.\n"
}

test "totals can be too large for an Int" {
  ages = Interval { start: 0, end: 250_000_000_000_000_000 }
  request: List<Span> = [Span { ..sample("a", "", 0, 0), time: ages }]
  expect summarize(List.filled(40, request)).contains("10,000,000,000,000,000 ms  100%")

  orphaned: List<Span> = [Span { ..request[0], parent: "x" }]
  expect summarize(List.filled(40, orphaned)).contains("cover 10,000,000,000,000,000 ms,")
}
