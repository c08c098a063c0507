// Finds the calls that a request's page waited for. Nothing here recurses, so a tree can be as deep
// as the input makes it.
import ./interval { Interval }
import ./kind { Kind }
import ./runs { MinRun, Run, combined_saving, find_runs }
import ./tree { Tree }

// A node, and the part of its time that's left once it's cut to its parent's stretch.
data Cut { node: Size, stretch: Interval }

// A row on the path. Its path time is the part of its stretch that no child on the path has.
pub data Step { node: Size, stretch: Interval, path_time: Int }

// Returns a step for each row that's on the path, starting with the entry.
pub fn critical_path(tree: Tree) -> List<Step> {
  // The path times are never negative, and add up exactly to the page time.
  claim every step in result { step.path_time >= 0 }
  claim result.sum(step => step.path_time) == tree.page_time()

  // No row is on the path twice, or for any time outside its own and the entry's.
  claim every node: Size { result.count(step => step.node == node) <= 1 }
  claim every step in result {
    tree.time(step.node).encloses(step.stretch) and tree.time(tree.entry()).encloses(step.stretch)
  }

  entry = tree.entry()
  var steps = List<Step>(), pending: List<Cut> = [Cut { node: entry, stretch: tree.time(entry) }]
  while pending.pop() is some(row) {
    invariant steps.sum(step => step.path_time) + pending.sum(cut => cut.stretch.length())
      == tree.page_time()
    invariant every step in steps {
      step.path_time >= 0 and is_within(tree, step.node, step.stretch)
    }

    invariant every cut in pending { is_within(tree, cut.node, cut.stretch) }

    // A node is reached at most once, since it's only reached from its parent.
    invariant every node: Size {
      steps.count(step => step.node == node) + pending.count(cut => cut.node == node) <= 1
    }

    invariant every node: Size {
      if steps.count(step => step.node == node) + pending.count(cut => cut.node == node) > 0 {
        node == entry
          or (tree.forest.places.get(node)?.parent is some(above)
            and steps.count(step => step.node == above) > 0)
      }
    }

    taken = last_to_end(cut_children(tree, row), row.stretch)
    prove steps.count(step => step.node == row.node) == 0
    prove every node: Size {
      taken.count(cut => cut.node == node) <= Int(tree.forest.places.get(node)?.parent == row.node)
    }

    prove tree.forest.places[entry].parent is none
    path_time = row.stretch.length() - taken.sum(child => child.stretch.length())
    steps.push(Step { node: row.node, stretch: row.stretch, path_time })
    pending.append(taken)
  }

  steps
}

spec fn is_within(tree: Tree, node: Size, stretch: Interval) -> Bool {
  node < tree.forest.places.size
    and tree.time(node).encloses(stretch)
    and tree.time(tree.entry()).encloses(stretch)
}

spec fn has_length_in(time: Interval, stretch: Interval) -> Bool {
  max(time.start, stretch.start) < min(time.end, stretch.end)
}

// Leaves out the children that have no length within the row's stretch.
fn cut_children(tree: Tree, row: Cut) -> List<Cut> {
  claim every child in result {
    tree.forest.places.get(child.node)?.parent == row.node
      and child.stretch.start == max(tree.time(child.node).start, row.stretch.start)
      and child.stretch.end == min(tree.time(child.node).end, row.stretch.end)
      and child.stretch.length() > 0
  }

  claim every node, place in tree.forest.places {
    if place.parent == row.node and has_length_in(tree.time(node), row.stretch) {
      result.any(child => child.node == node)
    }
  }

  claim every node: Size { result.count(child => child.node == node) <= 1 }

  children = tree.forest.children[row.node]
  var cuts = List<Cut>()
  for done, node in children {
    invariant every each: Size {
      cuts.count(cut => cut.node == each) <= children[..done].count_of(each)
    }

    // No child that has some length in the stretch is left out.
    invariant every each in children[..done] {
      if has_length_in(tree.time(each), row.stretch) { cuts.any(cut => cut.node == each) }
    }

    stretch = tree.time(node).intersection(row.stretch) else continue
    if stretch.length() > 0 { cuts.push(Cut { node, stretch }) }
  }

  cuts
}

// The search begins at the stretch's end, and moves to the start of each child that it takes.
spec fn point_after(taken: [Cut], stretch: Interval) -> Int {
  if taken.last() is some(last) { last.stretch.start } else { stretch.end }
}

// It's the child that ends last but not after the point, and of equals, the lowest node.
spec fn is_next(chosen: Cut, children: [Cut], point: Int) -> Bool {
  children.has(chosen) and chosen.stretch.end <= point and every other in children {
    other.stretch.end > point
      or other.stretch.end < chosen.stretch.end
      or (other.stretch.end == chosen.stretch.end and chosen.node <= other.node)
  }
}

// Takes the child that ends last, then the last to end by the time that one starts, and so on.
// Siblings are listed in order of their nodes, so the lowest wins a tie.
fn last_to_end(children: [Cut], stretch: Interval) -> List<Cut> {
  proved require every child in children {
    stretch.encloses(child.stretch) and child.stretch.length() > 0
  }

  claim every at, chosen in result {
    is_next(chosen, children, point_after(result[..at], stretch))
  }

  claim every child in children { child.stretch.end > point_after(result, stretch) }
  claim result.sum(child => child.stretch.length()) <= stretch.length()
  claim every node: Size {
    result.count(child => child.node == node) <= children.count(child => child.node == node)
  }

  by_end = children.sorted_by(child => (-child.stretch.end, child.node))
  var taken = List<Cut>(), point = stretch.end
  for done, child in by_end {
    invariant point == point_after(taken, stretch) and point >= stretch.start
    invariant every each in by_end[..done] { each.stretch.end > point }
    invariant taken.sum(each => each.stretch.length()) <= stretch.end - point
    invariant every node: Size {
      taken.count(each => each.node == node) <= by_end[..done].count(each => each.node == node)
    }

    if child.stretch.end <= point {
      taken.push(child)
      point = child.stretch.start
    }
  }

  taken
}

// Batching only helps a page with calls that it waited for. So each run keeps just its calls that
// are on the path uncut, and is dropped if too few remain.
pub fn runs_on_path(runs: [Run], path: [Step], min_run: MinRun) -> List<Run> {
  claim every run in result {
    run.calls.size >= min_run and every call in run.calls {
      path.any(step => step.node == call.node and step.stretch == call.time)
    }
  }

  stretches = Map.of(path, step => (step.node, step.stretch))
  runs.filter_map(run => {
    calls = run.calls.filter(call => stretches.get(call.node) == call.time)
    if calls.size >= min_run { Run { parent: run.parent, calls } } else { none }
  })
}

// A page never promises that one kind of call could save a request more than its page time.
pub proof fn saving_fits_in_page_time(tree: Tree, min_run: MinRun, kind: Kind) {
  claim if runs_on_path(find_runs(tree, min_run), critical_path(tree), min_run) returns kept {
    combined_saving(kept.filter(run => run.kind() == kind)) <= tree.page_time()
  }

  if tree.time(tree.entry()) returns page
      and runs_on_path(find_runs(tree, min_run), critical_path(tree), min_run) returns kept {
    prove every run in kept {
      every call in run.calls { page.encloses(call.time) }
    }

    similar = kept.filter(run => run.kind() == kind)
    prove similar.all(run => run.calls.all(call => page.encloses(call.time)))
    prove combined_saving(similar) <= page.length()
  }
}
