// Puts the whole report together: each shape's summary, followed by its waterfalls.
import ./collection { Collection }
import ./runs { MinRun, find_runs }
import ./shapes { group_by_shape }
import ./summary { summary }
import ./tree { Tree }
import ./waterfall { Style, waterfall }

pub data Settings { min_run: MinRun, style: Style }

// Passes the report to `add` a piece at a time.
pub fn write_report<E>(collection: Collection, settings: Settings, add: fn([u8]) fails E) {
  trees = collection.requests.map((_, spans) => Tree(spans.values()))
  spans = trees.sum(tree => tree.lineage.spans.size).with_noun("span", "spans")
  requests = trees.size.with_noun("request", "requests")
  groups = group_by_shape(trees)
  add("{spans} in {requests} of {groups.size.with_noun("shape", "shapes")}\n")

  for at, group in groups {
    runs = group.trees.map(tree => find_runs(tree, settings.min_run))
    add("\n{summary(at + 1, group.trees, runs)}")
    for rank, tree in group.trees { add("\n{waterfall(tree, runs[rank], settings.style)}") }
  }
}
