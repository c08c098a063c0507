import ./interval { Interval }
import ./runs { find_runs }
import ./samples { RequestSketch, Sketch, distinct_spans, sample, span_of }

fn draw(spans: [Span], has_color: Bool = false) -> Text {
  tree = Tree(spans)
  waterfall(tree, find_runs(tree, 3), Style { width: 10, has_color })
}

test "each row has a span's times, its bar and its place in the tree" {
  spans = [
    span_of("web", "a", "", 1000, 1100, "GET /cart"),
    sample("b", "a", 1010, 1060),
    sample("c", "b", 1020, 1030),
    sample("d", "a", 1040, 1080),
  ]

  expect draw(spans) == """
    Request t: 100 ms, 4 spans
    start  total  own  waiting  timeline      run  operation
        0    100   30       70  |█░░░░░░░██|       web: GET /cart #a
       10     50   40       10  | █░███    |       ├─ work #b
       20     10   10        0  |  █       |       │  └─ work #c
       40     40   40        0  |    ████  |       └─ work #d

    """
}

test "the path column is blank for a row off the path, and 0 for one that only waits" {
  tree = Tree([sample("a", "", 0, 100), sample("b", "a", 0, 100), sample("c", "a", 10, 60)])
  expect waterfall(tree, [], Style { width: 10 }, shows_path: true) == """
    Request t: 100 ms, 3 spans
    start  total  own  waiting  path  timeline      run  operation
        0    100    0      100     0  |░░░░░░░░░░|       work #a
        0    100  100        0   100  |██████████|       ├─ work #b
       10     50   50        0        | █████    |       └─ work #c

    """
}

test "lost parents, loops and late children are pointed out" {
  spans = [sample("a", "b", 0, 40), sample("b", "a", 30, 50), sample("c", "x", 70, 100)]
  expect draw(spans) == """
    Request t: 100 ms, 3 spans
    start  total  own  waiting  timeline      run  operation
        0     40   30       10  |███░      |       work #a  [cut from #b to break a loop]
       30     20   20        0  |   ██     |       └─ work #b  [runs outside its parent]
       70     30    ?        ?  |       ···|       (lost parent #x)  [no plausible parent encloses all of its children]
       70     30   30        0  |       ███|       └─ work #c

    """
}

test "an adopted orphan is marked, and its time counts as its new parent's waiting" {
  expect draw([sample("a", "", 0, 100), sample("b", "x", 20, 50)]) == """
    Request t: 100 ms, 2 spans
    start  total  own  waiting  timeline      run  operation
        0    100   70       30  |██░░░█████|       work #a
       20     30   30        0  |  ███     |       └─ work #b  [adopted: its parent #x was lost]

    """
}

fn request_with_a_run(call: Str) -> List<Span> {
  [
    sample("a", "", 0, 100),
    sample("b", "a", 0, 20, "{call} 7"),
    sample("c", "a", 20, 30, "log"),
    sample("d", "a", 30, 60, "{call} 8"),
    sample("e", "a", 60, 80, "{call} 9"),
  ]
}

test "the calls of a run are marked, and the run is explained" {
  expect draw(request_with_a_run("get")) == """
    Request t: 100 ms, 5 spans
    start  total  own  waiting  timeline      run  operation
        0    100   20       80  |░░░░░░░░██|       work #a
        0     20   20        0  |██        |  »1   ├─ get 7 #b
       20     10   10        0  |  █       |       ├─ log #c
       30     30   30        0  |   ███    |  »1   ├─ get 8 #d
       60     20   20        0  |      ██  |  »1   └─ get 9 #e
    »1: 3 calls in a row took 70 ms, and one batch might save 40 ms: get ?

    """
}

test "each run is explained under its own mark" {
  puts = List.filled_by(3, n => sample("{n}", "a", 80 + n, 81 + n, "put"))
  expect draw(request_with_a_run("get") + puts).ends_with("""
    »1: 3 calls in a row took 70 ms, and one batch might save 40 ms: get ?
    »2: 3 calls in a row took 3 ms, and one batch might save 2 ms: put

    """)
}

test "a child is marked if it starts early or ends late, but not if it ties" {
  (start, end, is_outside) = each((9, 20, true), (10, 21, true), (10, 20, false))
  drawn = draw([sample("a", "", 10, 20), sample("b", "a", start, end)])
  expect drawn.contains("#b  [runs outside its parent]") == is_outside
}

test "in color, only the calls of a run are yellow" {
  lines = draw(request_with_a_run("get"), has_color: true).lines().map(line => "{line}")
  expect lines.filter(line => line.starts_with("\u{1b}[33m")).map(line => line.last_bytes(6))
    == ["#b\u{1b}[0m", "#d\u{1b}[0m", "#e\u{1b}[0m"]
}

test "times have as many decimal places as the request needs" {
  brief = Span { ..sample("b", "a", 0, 0), time: Interval { start: 0, end: 250 } }
  expect draw([sample("a", "", 0, 2000), brief]).lines()[2]
    == " 0.00  2,000.00  1,999.75     0.25  |██████████|       work #a"
}

test "times are counted from the request's start, which needs no decimal places itself" {
  late = Span { ..sample("a", "", 0, 0), time: Interval { start: 7, end: 2007 } }
  expect draw([late]).lines()[2].starts_with("    0      2    2        0  |")
}

test "a name can't add a row or control the terminal" {
  drawn = draw([Span { ..sample("a\n", "", 0, 1, "x\n\u{1b}[2J"), trace: "\u{1b}\n" }])
  expect drawn.lines().size == 3 and not drawn.contains("\u{1b}")
  expect not draw(request_with_a_run("\u{1b}")).contains("\u{1b}")
}

test "indenting stops in a very deep tree" {
  chain = List.filled_by(100, n => sample("{n}", if n == 0 { "" } else { "{n - 1}" }, 0, 1))
  expect draw(chain).ends_with("|       " + " ".repeat(120) + "└─ (depth 99) work #99\n")
  expect draw(chain).contains("└─ work #41\n") and draw(chain).contains("└─ (depth 42) work #42\n")
}

test "each span has exactly one row" (request: RequestSketch) {
  spans = request.spans()
  drawn = draw(spans)
  for span in spans { expect drawn.count("{span.name} #{span.id}") == 1 }
}

// A row as a reader sees it, with its start, total, own and waiting times in microseconds.
data Row { id: Text, depth: Int, times: List<Int?>, mark: Text }

fn read_row(line: Str) -> Row {
  [numbers, _, rest] = line.split('|').list() else panic("a row has one bar")
  times = numbers.words()
    .map(word => word.to_float().map(ms => (ms * 1000.0).round().to_int_clamped(0, 9999)))
  operation = rest.char_list()[7..]
  indent = operation.find_where(symbol => symbol is 'a'..='z' | '(') else panic("a row has a name")
  mark = rest.words().first_where(word => word.starts_with("»")) else ""
  Row { id: rest[rest.find_or_end('#') + 1..].first_bytes(1), depth: indent / 3, times, mark }
}

test "the rows read back as the tree, with each span's times and run" (request: RequestSketch) {
  RequestSketch { first, others } = request

  // With fewer parents to choose from, there are often runs.
  crowded = others.map(sketch => Sketch { ..sketch, parent: first.id, to: sketch.from })
  tree = Tree(distinct_spans(each(others, crowded) + [first]))
  runs = find_runs(tree, 2)
  text = waterfall(tree, runs, Style { width: 10 })
  rows = text.lines().filter(line => line.contains("|")).map(line => read_row(line))
  expect rows.size == tree.forest.places.size

  ids = tree.lineage.spans.map(span => span.id) + tree.placeholders.map(lost => lost.id)
  origin = tree.lineage.spans.map(span => span.time.start).min() else panic("there's a span")
  for node, id in ids {
    at = rows.find_where(row => row.id == id) else panic("{id} has no row")
    row = rows[at]
    above = rows[..at].last_where(earlier => earlier.depth < row.depth)
    expect above?.id == tree.forest.places[node].parent.map(parent => ids[parent])

    time = tree.time(node)
    own: Int? = if node < tree.lineage.spans.size { tree.own_time(node) } else { none }
    expect row.times
      == [time.start - origin, time.length(), own, own.map(spent => time.length() - spent)]

    run = runs.find_where(run => run.calls.any(call => call.node == node))
    expect row.mark == if run is some(number) { "»{number + 1}" } else { "" }
  }
}

test "the path column reads back as the path, adds up to the page time, and changes nothing else" (
  request: RequestSketch,
) {
  tree = Tree(request.spans())
  runs = find_runs(tree, 2)
  plain = waterfall(tree, runs, Style { width: 10 })
  lines = waterfall(tree, runs, Style { width: 10 }, shows_path: true).lines()
  rows = lines.filter(line => line.contains("|")).map(line => read_row(line))
  steps = critical_path(tree)
  for at, node in tree.forest.order {
    expect rows[at].times[4..]
      == steps.filter(step => step.node == node).map(step => some(step.path_time))
  }

  expect rows.flat_map(row => row.times[4..].filter_map(time => time)).sum() == rows[0].times[1]

  from = lines[1].find_bytes("waiting") else panic("there's a heading")
  to = lines[1].find_bytes("  timeline") else panic("there's a heading")
  for at, line in lines {
    is_in_table = 1 <= at <= rows.size + 1
    without_path = if is_in_table { line[..from + "waiting".size] + line[to..] } else { "{line}" }
    expect without_path == plain.lines()[at]
  }
}
