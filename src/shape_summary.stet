// Says where the time goes in a group of requests that have one shape.
import printf
import unicode
import ./interval { as_milliseconds }
import ./kind { Kind }
import ./runs { Run, combined_saving }
import ./tree { Tree }

// The summary lists this many of the operations with the most own time.
const listed_operations = 3

// The trees are slowest first, and `runs` has the runs in each.
pub fn shape_summary(number: Int, trees: [Tree], runs: [List<Run>]) -> Text {
  require trees.size > 0, runs.size == trees.size

  lengths = trees.map(tree => tree.extent().length())
  "=== Shape {number}: {title(trees[0])}\n{durations(lengths)}\n"
    + lost_parents(trees)
    + own_times(trees)
    + repeated_calls(runs)
}

// A shape is named after the first span of its slowest request.
fn title(tree: Tree) -> Text {
  printf.replace_control_chars(Kind.of(tree.first_span()).label())
}

// There's a length for each request, longest first.
pub fn durations(lengths: [Int]) -> Text {
  slowest = as_milliseconds(lengths[0])
  if lengths.size == 1 { return "1 request, of {slowest} ms" }

  median = (lengths[(lengths.size - 1) / 2] + lengths[lengths.size / 2]) / 2
  "{lengths.size.with_commas()} requests, median {as_milliseconds(median)} ms, slowest {slowest} ms"
}

pub fn percentage(part: i128, whole: i128) -> Text {
  percent = part.mul_div(100, whole, :half_up) else panic("the whole has this part in it")
  "{percent}%"
}

// The records can't say who waited for a lost parent, so its time may be in any span's own time.
fn lost_parents(trees: [Tree]) -> Text {
  claim result.is_empty() == trees.all(tree => tree.placeholders.is_empty())

  times = trees.filter_map(tree => tree.lost_time())
  if times.is_empty() { return "" }

  total = as_milliseconds(times.sum(time => i128(time)))
  "Lost parents cover {total} ms, which their callers may show as own time.\n"
}

fn own_times(trees: [Tree]) -> Text {
  var totals = Map<Kind, i128>()
  for tree in trees {
    for node, span in tree.lineage.spans {
      totals.get_or_insert(Kind.of(span), 0) += tree.own_time(node)
    }
  }

  whole = totals.values().sum()
  ranked = totals.entry_list()
    .filter(entry => entry.value > 0)
    .sorted_by(entry => (-entry.value, entry.key))
  rows = ranked.first_items(listed_operations).map(entry => {
    percent = percentage(entry.value, whole)
    row: List<Text> = ["", "{as_milliseconds(entry.value)} ms", percent, entry.key.label()]
    row
  })

  if rows.is_empty() {
    ""
  } else {
    "Most own time:\n" + unicode.format_table(rows, [:left, :right, :right])
  }
}

// What the runs of one kind of call add up to.
pub data Tally { requests: Size = 0, longest: Size = 0, saving: i128 = 0 }

// `runs` has each request's. The kinds come in order of their savings, largest first.
pub fn tally_runs(runs: [List<Run>]) -> List<(Kind, Tally)> {
  var tallies = Map<Kind, Tally>()
  for request_runs in runs {
    for kind, similar in request_runs.group_by(run => run.kind()) {
      edit tally = tallies.get_or_insert(kind, Tally {})
      tally.requests += 1
      for run in similar { tally.longest = max(tally.longest, run.calls.size) }
      tally.saving += combined_saving(similar)
    }
  }

  tallies.map((kind, tally) => (kind, tally)).sorted_by(((kind, tally)) => (-tally.saving, kind))
}

// Returns the cells that follow the saving in a kind's row.
pub fn Tally.cells(self, kind: Kind) -> List<Text> {
  [
    "up to {@longest.with_commas()} in a row",
    "in {@requests.with_noun("request", "requests")}",
    kind.label(),
  ]
}

fn repeated_calls(runs: [List<Run>]) -> Text {
  rows = tally_runs(runs).map(((kind, tally)) => {
    saving: List<Text> = ["", "{as_milliseconds(tally.saving)} ms"]
    saving + tally.cells(kind)
  })

  if rows.is_empty() {
    ""
  } else {
    "Batching might save:\n" + unicode.format_table(rows, [:left, :right])
  }
}
