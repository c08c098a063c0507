// Finds similar calls that one operation made one after another, and so might have batched.
import ./interval { Interval }
import ./kind { Kind }
import ./tree { Tree }

pub type MinRun = Int where it >= 2

pub data Call { node: Size, kind: Kind, time: Interval }
pub data Run { parent: Size, calls: List<Call> }

pub fn Run.kind(self) -> Kind { @calls[0].kind }

// The calls don't overlap, so this is at most the length of the request.
pub fn Run.time_in_calls(self) -> Int { @calls.sum(call => call.time.length()) }

// Estimates what batching would save, supposing that one batch takes as long as the slowest call.
pub fn Run.saving(self) -> Int {
  slowest = @calls.map(call => call.time.length()).max() else panic("a run has calls")
  @time_in_calls() - slowest
}

pub spec fn is_one_after_another(calls: [Call]) -> Bool {
  every at in 1..calls.size {
    calls[at - 1].kind == calls[at].kind and calls[at - 1].time.end <= calls[at].time.start
  }
}

// Returns the runs in the order of their parents in the tree.
pub fn find_runs(tree: Tree, min_run: MinRun) -> List<Run> {
  var runs = List<Run>()
  for parent in tree.forest.order {
    children = tree.forest.children[parent]
    if children.size < min_run { continue }
    calls = children.map(node => {
      span = tree.lineage.spans[node]
      Call { node, kind: Kind.of(span), time: span.time }
    })

    for streak in streaks(calls, min_run) { runs.push(Run { parent, calls: streak }) }
  }

  runs
}

// Calls of another kind don't end a run, since a loop often makes several calls each time around. A
// call that overlaps a similar one does end it, and is in no run: those two were made concurrently.
fn streaks(calls: [Call], min_run: MinRun) -> List<List<Call>> {
  claim every streak in result {
    streak.size >= min_run and is_one_after_another(streak) and streak.all(call => calls.has(call))
  }

  sorted = calls.sorted_by(call => (call.kind, call.time.start, call.time.end))
  var found = List<List<Call>>(), streak = List<Call>(), busy_until = Int.min_value()
  for at, call in sorted {
    invariant is_one_after_another(streak) and streak.all(each => calls.has(each))
    invariant if streak.last() is some(last) {
      at == sorted.size or (last.kind == sorted[at].kind and last.time.end <= busy_until)
    }

    is_last_of_kind = sorted.get(at + 1)?.kind != call.kind
    is_alone = busy_until <= call.time.start
      and (is_last_of_kind or call.time.end <= sorted[at + 1].time.start)
    busy_until = if is_last_of_kind { Int.min_value() } else { max(busy_until, call.time.end) }
    if is_alone { streak.push(call) }
    if is_last_of_kind or not is_alone {
      ended = replace(edit streak, [])
      if ended.size >= min_run { found.push(ended) }
    }
  }

  found.sorted_by(each => each[0].node)
}
