// Says where the time goes in a group of requests that have one shape.
import printf
import ./interval { as_milliseconds }
import ./kind { Kind }
import ./runs { Run }
import ./summary_parts { ListRow, durations, list_under, percentage, rank_kinds, savings_list }
import ./tree { Tree }

// The summary lists this many of the operations with the most own time.
const listed_operations = 3

// The trees are slowest first, and `runs` has the runs in each.
pub fn shape_summary(number: Int, trees: [Tree], runs: [List<Run>]) -> Text {
  require trees.size > 0, runs.size == trees.size

  lengths = trees.map(tree => tree.extent().length())
  "=== Shape {number}: {title(trees[0])}\n{durations(lengths)}\n"
    + lost_parents(trees)
    + own_times(trees)
    + savings_list("Batching might save", runs, (_, saving) => [in_ms(saving)])
}

// A shape is named after the first span of its slowest request.
fn title(tree: Tree) -> Text {
  printf.replace_control_chars(Kind.of(tree.first_span()).label())
}

fn in_ms(total: i128) -> Text { "{as_milliseconds(total)} ms" }

// The records can't say who waited for a lost parent, so its time may be in any span's own time.
fn lost_parents(trees: [Tree]) -> Text {
  claim result.is_empty() == trees.all(tree => tree.placeholders.is_empty())

  if trees.all(tree => tree.placeholders.is_empty()) { return "" }

  total = as_milliseconds(trees.sum(tree => i128(tree.lost_time())))
  "Lost parents cover {total} ms, which their callers may show as own time.\n"
}

fn own_times(trees: [Tree]) -> Text {
  var totals = Map<Kind, i128>()
  for tree in trees {
    for node, span in tree.lineage.spans {
      totals.get_or_insert(Kind.of(span), 0) += tree.own_time(node)
    }
  }

  whole = totals.values().sum()
  totals.retain((_, total) => total > 0)
  ranked = rank_kinds(totals, total => total)
  rows = ranked.first_items(listed_operations).map(((kind, total)) => ListRow {
    figures: [in_ms(total), percentage(total, whole)],
    words: [kind.label()],
  })

  list_under("Most own time", rows)
}
