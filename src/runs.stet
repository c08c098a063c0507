// Finds similar calls that one operation made one after another, and so might have batched.
import ./interval { Interval }
import ./kind { Kind }
import ./schedule { Chance, best_saving }
import ./tree { Tree }

pub type MinRun = Int where it >= 2

pub data Call { node: Size, kind: Kind, time: Interval }
pub data Run { parent: Size, calls: List<Call> }

pub fn Run.kind(self) -> Kind { @calls[0].kind }

// A run lasts from its first call's start to its last call's end, with any pauses.
fn Run.time(self) -> Interval {
  Interval { start: @calls[0].time.start, end: @calls[@calls.size - 1].time.end }
}

// The calls don't overlap, so this is at most the length of the request.
pub fn Run.time_in_calls(self) -> Int { @calls.sum(call => call.time.length()) }

// Estimates what batching would save, supposing that one batch takes as long as the slowest call.
pub fn Run.saving(self) -> Int {
  slowest = @calls.map(call => call.time.length()).max() else panic("a run has calls")
  @time_in_calls() - slowest
}

// Estimates what batching would save in one request. Shortening two runs that overlap only helps
// once, so this is the largest sum of savings from runs that don't.
pub fn combined_saving(runs: [Run]) -> Int {
  // It's never less than one run saves, or more than any stretch of time that has all the calls.
  claim every run in runs { run.saving() <= result }
  claim every window: Interval {
    if runs.all(run => run.calls.all(call => window.encloses(call.time))) {
      result <= window.length()
    }
  }

  best_saving(runs.map(run => Chance { time: run.time(), saving: run.saving() }))
}

pub spec fn is_one_after_another(calls: [Call]) -> Bool {
  every at in 1..calls.size {
    calls[at - 1].kind == calls[at].kind and calls[at - 1].time.end <= calls[at].time.start
  }
}

spec fn are_apart(a: Interval, b: Interval) -> Bool { a.end <= b.start or b.end <= a.start }

spec fn count_in(calls: [Call], node: Int) -> Int { calls.count(call => call.node == node) }

// The call is a child of `parent`, and has that span's own kind and time.
spec fn is_call_below(tree: Tree, parent: Size, call: Call) -> Bool {
  span = tree.lineage.spans.get(call.node) else return false
  tree.forest.places[call.node].parent == parent
    and tree.kind(call.node) == call.kind
    and span.time == call.time
}

spec fn overlaps_no_similar_child(tree: Tree, parent: Size, call: Call) -> Bool {
  every node, span in tree.lineage.spans {
    if node != call.node and tree.forest.places[node].parent == parent {
      tree.kind(node) is some(kind) and (kind != call.kind or are_apart(span.time, call.time))
    }
  }
}

// Returns the runs in the order of their parents in the tree.
pub fn find_runs(tree: Tree, min_run: MinRun) -> List<Run> {
  claim every run in result {
    run.calls.size >= min_run and is_one_after_another(run.calls)
  }

  claim every run in result {
    every call in run.calls { is_call_below(tree, run.parent, call) }
  }

  // No span is counted twice, in one run or in two.
  claim every node: Size { result.sum(run => count_in(run.calls, node)) <= 1 }

  // A call that was already made alongside a similar one is never said to be waiting its turn.
  claim every run in result {
    every call in run.calls { overlaps_no_similar_child(tree, run.parent, call) }
  }

  var runs = List<Run>()
  for at, parent in tree.forest.order {
    invariant every node: Size {
      runs.sum(run => count_in(run.calls, node))
        <= if tree.forest.places.get(node)?.parent is some(above) {
          tree.forest.order[..at].count_of(above)
        } else {
          0
        }
    }

    if tree.forest.children[parent].size >= min_run {
      runs.append(runs_below(tree, parent, min_run))
    }
  }

  runs
}

fn runs_below(tree: Tree, parent: Size, min_run: MinRun) -> List<Run> {
  claim every run in result {
    run.parent == parent
      and run.calls.size >= min_run
      and is_one_after_another(run.calls)
      and every call in run.calls {
        is_call_below(tree, parent, call) and overlaps_no_similar_child(tree, parent, call)
      }
  }

  claim every node: Size {
    result.sum(run => count_in(run.calls, node))
      <= Int(tree.forest.places.get(node)?.parent == parent)
  }

  calls = calls_below(tree, parent)
  prove every call in calls {
    if is_alone_among(calls, call) { overlaps_no_similar_child(tree, parent, call) }
  }

  var runs = List<Run>()
  found = streaks(calls, min_run)
  for at, streak in found {
    invariant every node: Size {
      runs.sum(run => count_in(run.calls, node)) == found[..at].sum(each => count_in(each, node))
    }

    runs.push(Run { parent, calls: streak })
  }

  runs
}

fn calls_below(tree: Tree, parent: Size) -> List<Call> {
  claim every call in result { is_call_below(tree, parent, call) }
  claim every node: Size {
    count_in(result, node) == Int(tree.forest.places.get(node)?.parent == parent)
  }

  children = tree.forest.children[parent]
  var calls = List<Call>()
  for at, node in children {
    invariant every child: Size { count_in(calls, child) == children[..at].count_of(child) }

    kind = tree.kind(node) else panic("a placeholder is nobody's child")
    calls.push(Call { node, kind, time: tree.time(node) })
  }

  calls
}

spec fn is_alone_among(calls: [Call], call: Call) -> Bool {
  every other in calls {
    other == call or other.kind != call.kind or are_apart(other.time, call.time)
  }
}

// Calls of another kind don't end a run, since a loop often makes several calls each time around. A
// call that overlaps a similar one does end it, and is in no run: those two were made concurrently.
fn streaks(calls: [Call], min_run: MinRun) -> List<List<Call>> {
  claim every streak in result {
    streak.size >= min_run and is_one_after_another(streak) and streak.all(call => calls.has(call))
  }

  claim every node: Size {
    result.sum(streak => count_in(streak, node)) <= count_in(calls, node)
  }

  claim every streak in result {
    every call in streak { is_alone_among(calls, call) }
  }

  sorted = calls.sorted_by(call => (call.kind, call.time.start, call.time.end))
  var found = List<List<Call>>(), streak = List<Call>(), busy_until = Int.min_value()
  for at, call in sorted {
    invariant is_one_after_another(streak) and streak.all(each => calls.has(each))
    invariant if streak.last() is some(last) {
      at == sorted.size or (last.kind == sorted[at].kind and last.time.end <= busy_until)
    }

    invariant every node: Size {
      found.sum(each => count_in(each, node)) + count_in(streak, node)
        <= count_in(sorted[..at], node)
    }

    invariant every done in 0..at {
      at == sorted.size
        or sorted[done].kind != sorted[at].kind
        or sorted[done].time.end <= busy_until
    }

    invariant every each in streak { is_alone_among(calls, each) }
    invariant every ended in found {
      every each in ended { is_alone_among(calls, each) }
    }

    is_last_of_kind = sorted.get(at + 1)?.kind != call.kind
    is_alone = busy_until <= call.time.start
      and (is_last_of_kind or call.time.end <= sorted[at + 1].time.start)
    prove if is_alone { is_alone_among(sorted, call) }
    busy_until = if is_last_of_kind { Int.min_value() } else { max(busy_until, call.time.end) }
    if is_alone { streak.push(call) }
    if is_last_of_kind or not is_alone {
      ended = replace(edit streak, [])
      if ended.size >= min_run { found.push(ended) }
    }
  }

  found.sorted_by(each => each[0].node)
}
