// Says what the requests of one page waited for.
import printf
import ./critical_path { Step, critical_path, runs_on_path }
import ./interval { as_milliseconds }
import ./kind { Kind }
import ./pages { page_of, total_page_time }
import ./runs { MinRun, Run }
import ./summary_parts {
  ListRow, durations, list_under, percentage, rank_kinds, savings_list, tally_runs,
}
import ./tree { Tree }

// The trees are in order of page time, longest first, and `runs` has the runs in each.
pub fn page_summary(number: Int, trees: [Tree], runs: [List<Run>], min_run: MinRun) -> Text {
  require trees.size > 0, runs.size == trees.size

  title = printf.replace_control_chars(page_of(trees[0]).label())
  paths = trees.map(tree => critical_path(tree))
  waited_for = List.filled_by(trees.size, rank => runs_on_path(runs[rank], paths[rank], min_run))
  "=== Page {number}: {title}\n{durations(trees.map(tree => tree.page_time()))}\n"
    + lost_parents(trees)
    + path_times(trees, paths)
    + path_savings(waited_for)
}

// Each list has means over all of the requests, and over this many of the slowest.
fn slowest_tenth(requests: Size) -> Size { requests.ceil_div(10) }

// It's rounded down to a microsecond.
fn mean(total: i128, requests: Size) -> Text { "{as_milliseconds(total / requests)} ms" }

// The records can't say who waited for a lost parent, so its time may be in any row's path time.
fn lost_parents(trees: [Tree]) -> Text {
  claim result.is_empty() == trees.all(tree => tree.placeholders.is_empty())

  if trees.all(tree => tree.placeholders.is_empty()) { return "" }

  covered = as_milliseconds(mean_lost_time(trees))
  "Lost parents cover {covered} ms per request, which their callers may show as path time.\n"
}

// Only time within the entries counts, since no row can show the rest as path time.
fn mean_lost_time(trees: [Tree]) -> i128 {
  require trees.size > 0

  // It's never more than the mean page time.
  claim if total_page_time(trees) returns total { 0 <= result <= total / trees.size }

  trees.sum(tree => i128(tree.lost_page_time())) / trees.size
}

// A time that's added up over all of a page's requests, and over its slowest tenth.
data Totals { all: i128 = 0, slowest: i128 = 0 }

fn path_times(trees: [Tree], paths: [List<Step>]) -> Text {
  slow_count = slowest_tenth(trees.size)
  var totals = Map<Kind, Totals>()
  for rank, tree in trees {
    for step in paths[rank] {
      edit total = totals.get_or_insert(row_kind(tree, step.node), Totals {})
      total.all += step.path_time
      if rank < slow_count { total.slowest += step.path_time }
    }
  }

  whole = Totals { all: total_page_time(trees), slowest: total_page_time(trees[..slow_count]) }
  rows = listed_kinds(totals, whole).map(((label, total)) => ListRow {
    figures: [
      mean(total.all, trees.size),
      percentage(total.all, whole.all),
      mean(total.slowest, slow_count),
      percentage(total.slowest, whole.slowest),
    ],
    words: [label],
  })

  list_under("Critical path, mean of all and of the slowest {slow_count.with_commas()}", rows)
}

// A page's summary names placeholders too, so here they have a kind.
fn row_kind(tree: Tree, node: Size) -> Kind {
  tree.kind(node) else Kind { service: "", pattern: "(lost parent)" }
}

// Returns the kinds that have path time, with those under 1% of both wholes added up at the end.
fn listed_kinds(take totals: Map<Kind, Totals>, whole: Totals) -> List<(Text, Totals)> {
  totals.retain((_, total) => total.all > 0)
  var listed = List<(Text, Totals)>(), others = Totals {}
  for (kind, total) in rank_kinds(totals, total => total.all) {
    if 100 * total.all < whole.all and 100 * total.slowest < whole.slowest {
      others.all += total.all
      others.slowest += total.slowest
    } else {
      listed.push((kind.label(), total))
    }
  }

  if others.all > 0 { listed.push(("(others)", others)) }
  listed
}

// `runs` has the runs that each request waited for, starting with the slowest request's.
fn path_savings(runs: [List<Run>]) -> Text {
  slow_count = slowest_tenth(runs.size)
  slowest = tally_runs(runs[..slow_count])
  savings_list("Batching on the path might save", runs, (kind, saving) => {
    [mean(saving, runs.size), mean(slowest.get(kind)?.saving else 0, slow_count)]
  })
}
