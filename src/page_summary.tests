import ./interval { Interval }
import ./runs { find_runs }
import ./samples { Brief, GroupSketch, Tick, request_of, sample }
import ./span { Span }

fn summarize(requests: [List<Span>], min_run: MinRun = 3) -> Text {
  trees = requests.map(spans => Tree(spans)).sorted_by(tree => -tree.page_time())
  page_summary(1, trees, trees.map(tree => find_runs(tree, min_run)), min_run)
}

test "a kind is listed from exactly 1%, and the others come last however much they add up to" {
  calls = [("one", 1ms), ("less", 999us), ("also", 999us)]
  expect summarize([request_of("page", 100ms, calls)]) == """
    === Page 1: page
    1 request, of 100 ms
    Critical path, mean of all and of the slowest 1:
      97.002 ms  97%  97.002 ms  97%  page
           1 ms   1%       1 ms   1%  one
       1.998 ms   2%   1.998 ms   2%  (others)

    """
}

test "1% of either all the requests or the slowest is enough to be listed" {
  slowest = request_of("page", 1ms, [("slow", 10us), ("rare", 9us)])
  text = summarize([slowest, request_of("page", 900us, [("fast", 19us)])])
  expect text.lines()[4..].map(line => line.cut_last(' ').1) == ["fast", "slow", "(others)"]
}

test "kinds go by their exact totals, even where their means are equal" {
  slowest = request_of("page", 5us, [("a", 2us), ("b", 3us)])
  expect summarize([slowest, request_of("page", 0ms)]).ends_with("""
      0.001 ms  60%  0.003 ms  60%  b
      0.001 ms  40%  0.002 ms  40%  a

    """)
}

test "the slowest tenth is rounded up" {
  (requests, slowest) = each((1, "1"), (10, "1"), (11, "2"), (20, "2"), (10_000, "1,000"))
  expect summarize(List.filled(requests, request_of("page", 1us)))
    .contains("of the slowest {slowest}:\n")
}

test "a page that takes no time has nothing to list, and its name can't control the terminal" {
  expect summarize([[sample("a", "", 5, 5, "\u{1b}")]])
    == "=== Page 1: \u{fffd}\n1 request, of 0 ms\n"
  expect not summarize([request_of("page", 9us, [("\u{1b}", 5us)])]).contains("\u{1b}")
}

test "lost parents count only while the entry is running" {
  (start, end, covered) = each((5, 15, "0"), (1, 15, "0"), (-5, 0, "0"), (-5, 15, "0.333"))
  orphan = sample("o", "x", start, end)
  request = request_of("page", 1ms)
  expect summarize([request + [orphan], request, request]).lines()[2]
    == "Lost parents cover {covered} ms per request, which their callers may show as path time."
}

test "a placeholder that's the entry covers just the page time" {
  expect summarize([[sample("o", "x", 0, 10), sample("p", "y", 5, 30)]])
    .contains("1 request, of 10 ms\nLost parents cover 10 ms per request")
}

test "totals can be too large for an Int" {
  expect summarize(List.filled(400, request_of("page", 250_000_000_000s)))
    .ends_with("  250,000,000,000,000 ms  100%  250,000,000,000,000 ms  100%  page\n")
}

// Returns the rows of the list below a heading, with one space between their words.
fn rows_below(heading: Str, text: Str) -> List<Text> {
  (_, some(rest)) = text.cut_text(heading) else return []
  rows = rest.lines()[1..].split_where(line => not line.starts_with(" ")).first() else return []
  rows.map(row => row.words().list().join(" "))
}

// The path time of each service and name, added up over these requests.
fn model_totals(trees: [Tree]) -> Map<(Text, Text), Int> {
  var totals = Map<(Text, Text), Int>()
  for tree in trees {
    for step in critical_path(tree) {
      span = tree.lineage.spans.get(step.node)
      kind: (Text, Text) = (span?.service else "", span?.name else "(lost parent)")
      if step.path_time > 0 { totals.get_or_insert(kind, 0) += step.path_time }
    }
  }

  totals
}

// Cuts the entry wherever a placeholder starts or ends, and adds up the pieces that one covers.
fn model_lost_time(tree: Tree) -> Int {
  entry = tree.time(tree.forest.order[0])
  lost = tree.placeholders.map(placeholder => placeholder.time)
  cuts = (lost + [entry]).flat_map(time => [time.start, time.end]).sorted()
  List
    .filled_by(cuts.size - 1, at => Interval { start: cuts[at], end: cuts[at + 1] })
    .filter(piece => entry.encloses(piece) and lost.any(time => time.encloses(piece)))
    .sum(piece => piece.length())
}

fn model_cells(total: Int, whole: Int, requests: Int) -> Text {
  "{as_milliseconds(total / requests)} ms {(200 * total + whole) / (2 * whole)}%"
}

test "the path's list and the line on lost parents are those that a slow model finds" (
  group: GroupSketch,
) {
  requests = group.requests()
  trees = requests.map(spans => Tree(spans)).sorted_by(tree => -tree.page_time())
  tenth = (trees.size + 9) / 10
  all = model_totals(trees)
  slow = model_totals(trees[..tenth])
  whole = all.values().sum()
  slow_whole = slow.values().sum()
  var rows = List<(Text, Int, Int)>(), small = List<(Int, Int)>()
  for kind in all.keys().sorted().sorted_by(kind => -all[kind]) {
    slow_total = slow.get(kind) else 0
    if all[kind] * 100 / whole == 0 and slow_total * 100 / slow_whole == 0 {
      small.push((all[kind], slow_total))
    } else {
      rows.push(("{kind.0}: {kind.1}".trim_prefix(": "), all[kind], slow_total))
    }
  }

  if small.size > 0 {
    rows.push(("(others)", small.sum(each => each.0), small.sum(each => each.1)))
  }

  text = summarize(requests)
  expect text.contains("Critical path") == (rows.size > 0)
  expect rows_below("Critical path", text) == rows.map(((label, total, slow_total)) => {
    "{model_cells(total, whole, trees.size)} {model_cells(slow_total, slow_whole, tenth)} {label}"
  })

  has_placeholder = trees.any(tree => not tree.placeholders.is_empty())
  covered = as_milliseconds(trees.sum(tree => model_lost_time(tree)) / trees.size)
  expect text.count("Lost parents") == Int(has_placeholder)
  if has_placeholder {
    expect text.lines()[2].starts_with("Lost parents cover {covered} ms per")
  }
}

test "a run keeps the calls on both sides of one that's off the path, if enough remain" {
  gets = request_of("page", 40ms, List.filled(4, ("get", 10ms)))
  spans = gets + [sample("cover", "root", 10, 30, "cover")]
  expect rows_below("Batching", summarize([spans], 2))
    == ["10 ms 10 ms up to 2 in a row in 1 request get"]
  expect not summarize([spans], 3).contains("Batching")
}

test "a call with no length doesn't count toward a run" {
  calls = [("get", 4us), ("get", 0us), ("get", 4us)]
  expect not summarize([request_of("page", 9us, calls)]).contains("Batching")
}

test "a run that only faster requests waited for saves the slowest nothing" {
  faster = request_of("page", 9ms, List.filled(3, ("get", 1ms)))
  expect rows_below("Batching", summarize([request_of("page", 10ms), faster, faster]))
    == ["1.333 ms 0 ms up to 3 in a row in 2 requests get"]
}

// Similar calls that are made back to back, below the root or an earlier call.
data Burst { parent: u8, is_get: Bool, start: Tick, lengths: [Brief; 3], is_wide: Bool }
type Bursts = List<Burst> where it.size <= 6

// Wide calls have room for a whole run below them.
fn spans_of(end: Tick, bursts: [Burst]) -> List<Span> {
  var spans: List<Span> = [sample("root", "", 1, 1 + 8 * end, "page")]
  for burst in bursts {
    parent = copy spans[Int(burst.parent) % spans.size]
    var now = parent.time.start / 1000 + burst.start - 1
    for brief in burst.lengths {
      length = brief * if burst.is_wide { 8 } else { 1 }
      name: Str = if burst.is_get { "get" } else { "put" }
      spans.push(sample("{spans.size}", parent.id, now, now + length, name))
      now += length
    }
  }

  spans
}

// Returns the times of the calls that each run of this name keeps.
fn model_runs(tree: Tree, name: Str) -> List<List<Interval>> {
  steps = critical_path(tree)
  uncut = steps.filter(step => step.stretch == tree.time(step.node)).map(step => step.node)
  find_runs(tree, 2)
    .filter(run => run.calls[0].kind.pattern == name)
    .map(run => run.calls.filter(call => uncut.has(call.node)).map(call => call.time))
    .filter(times => times.size >= 2)
}

// Tries every choice of runs in which no two overlap.
fn model_saving(runs: [List<Interval>]) -> Int {
  first = runs.first() else return 0
  apart = runs[1..].filter(
    other => other.all(call => call.end <= first[0].start)
      or first.all(call => call.end <= other[0].start)
  )
  lengths = first.map(call => call.end - call.start).sorted()
  max(model_saving(runs[1..]), lengths[..lengths.size - 1].sum() + model_saving(apart))
}

test "the savings on the path are those that a slow model finds, and none exceeds its page time" (
  first: (Tick, Bursts),
  others: List<(Tick, Bursts)>,
) {
  requests = ([first] + others).map(((end, bursts)) => spans_of(end, bursts))
  trees = requests.map(spans => Tree(spans)).sorted_by(tree => -tree.page_time())
  tenth = (trees.size + 9) / 10
  var rows = List<(Int, Text)>()
  for name in ["get", "put"] {
    runs = trees.map(tree => model_runs(tree, name))
    savings = runs.map(kept => model_saving(kept))
    for rank, tree in trees { expect savings[rank] <= tree.page_time() }

    longest = runs.flat_map(kept => kept.map(calls => calls.size)).max() else continue
    count = runs.count(kept => kept.size > 0).with_noun("request", "requests")
    all = as_milliseconds(savings.sum() / trees.size)
    slow = as_milliseconds(savings[..tenth].sum() / tenth)
    rows.push((savings.sum(), "{all} ms {slow} ms up to {longest} in a row in {count} {name}"))
  }

  expect rows_below("Batching", summarize(requests, 2))
    == rows.sorted_by(row => -row.0).map(row => row.1)
}
