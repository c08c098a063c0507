// Puts the whole report together: each shape's summary, followed by its waterfalls.
import ./collection { Collection }
import ./runs { MinRun, find_runs }
import ./shapes { group_by_shape }
import ./summary { summary }
import ./timeline { Fill }
import ./tree { Tree }
import ./waterfall { Style, waterfall }

// `slowest` is how many waterfalls to print for each shape, or none for all of them.
pub data Settings { min_run: MinRun, style: Style, slowest: Size? = none }

// Passes the report to `add` a piece at a time.
pub fn write_report<E>(collection: Collection, settings: Settings, add: fn([u8]) fails E) {
  trees = collection.requests.map((_, spans) => Tree(spans.values()))
  spans = trees.sum(tree => tree.lineage.spans.size).with_noun("span", "spans")
  requests = trees.size.with_noun("request", "requests")
  groups = group_by_shape(trees)
  add("{spans} in {requests} of {groups.size.with_noun("shape", "shapes")}\n")
  if not groups.is_empty() { add("{legend()}\n") }

  for at, group in groups {
    runs = group.trees.map(tree => find_runs(tree, settings.min_run))
    add("\n{summary(at + 1, group.trees, runs)}")
    shown = group.trees.first_items(settings.slowest else group.trees.size)
    for rank, tree in shown { add("\n{waterfall(tree, runs[rank], settings.style)}") }

    hidden = group.trees.size - shown.size
    if hidden > 0 {
      add("({hidden.with_noun("waterfall", "waterfalls")} not shown)\n")
    }
  }
}

fn legend() -> Text {
  "Times are in ms. {Fill.own.symbol} is own time, {Fill.waiting.symbol} is waiting for children, "
    + "and {Fill.unknown.symbol} is a lost parent."
}
