// Finds the calls that a request's page waited for. Nothing here recurses, so a tree can be as deep
// as the input makes it.
import ./interval { Interval }
import ./runs { MinRun, Run }
import ./tree { Tree }

// A node, and the part of its time that's left once it's cut to its parent's stretch.
data Cut { node: Size, stretch: Interval }

// A row on the path. Its path time is the part of its stretch that no child on the path has.
pub data Step { node: Size, stretch: Interval, path_time: Int }

// Returns a step for each row that's on the path, starting with the entry.
pub fn critical_path(tree: Tree) -> List<Step> {
  entry = tree.entry()
  var steps = List<Step>(), pending: List<Cut> = [Cut { node: entry, stretch: tree.time(entry) }]
  while pending.pop() is some(row) {
    taken = last_to_end(cut_children(tree, row))
    path_time = row.stretch.length() - taken.sum(child => child.stretch.length())
    steps.push(Step { node: row.node, stretch: row.stretch, path_time })
    pending.append(taken)
  }

  steps
}

// Leaves out the children that have no length within the row's stretch.
fn cut_children(tree: Tree, row: Cut) -> List<Cut> {
  tree.forest.children[row.node].filter_map(node => {
    stretch = try tree.time(node).intersection(row.stretch)
    if stretch.length() > 0 { Cut { node, stretch } } else { none }
  })
}

// Takes the child that ends last, then the last to end by the time that one starts, and so on.
// Siblings are listed in order of their nodes, so the lowest wins a tie.
fn last_to_end(children: [Cut]) -> List<Cut> {
  by_end = children.sorted_by(child => (-child.stretch.end, child.node))
  var taken = List<Cut>(), point = Int.max_value()
  for child in by_end {
    if child.stretch.end <= point {
      taken.push(child)
      point = child.stretch.start
    }
  }

  taken
}

// Batching only helps a page with calls that it waited for. So each run keeps just its calls that
// are on the path uncut, and is dropped if too few remain.
pub fn runs_on_path(runs: [Run], path: [Step], min_run: MinRun) -> List<Run> {
  stretches = Map.of(path, step => (step.node, step.stretch))
  runs.filter_map(run => {
    calls = run.calls.filter(call => stretches.get(call.node) == call.time)
    if calls.size >= min_run { Run { parent: run.parent, calls } } else { none }
  })
}
