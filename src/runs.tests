import ./samples { Brief, Tick, sample }
import ./span { Span }

// Returns each run's ids, for calls below one root. A call's id is its position, and ends its name.
fn runs_among(calls: [(Str, Int, Int)], min_run: MinRun = 3) -> List<Text> {
  var spans: List<Span> = [sample("root", "", 0, 100)]
  for id, (name, start, end) in calls {
    spans.push(sample("{id}", "root", start, end, "{name} {id}"))
  }

  tree = Tree(spans)
  find_runs(tree, min_run)
    .map(run => run.calls.map(call => tree.lineage.spans[call.node].id).join(" "))
}

test "three similar calls in a row are a run, and two aren't unless that's asked for" {
  expect runs_among([("get", 0, 10), ("get", 10, 20), ("get", 25, 30)]) == ["0 1 2"]
  expect runs_among([("get", 0, 10), ("get", 10, 20), ("put", 25, 30)]) == []
  expect runs_among([("get", 0, 10), ("get", 10, 20), ("put", 25, 30)], 2) == ["0 1"]
}

test "concurrent calls aren't a run" {
  expect runs_among([("get", 0, 10), ("get", 9, 20), ("get", 19, 30)]) == []
  expect runs_among([
    ("get", 0, 9),
    ("get", 1, 9),
    ("get", 10, 19),
    ("get", 20, 29),
    ("get", 21, 29),
  ]) == []
}

test "a loop that makes two calls each time around has two runs" {
  calls = [("put", 0, 1), ("get", 1, 2), ("put", 2, 3), ("get", 3, 4), ("put", 4, 5), ("get", 5, 6)]
  expect runs_among(calls) == ["0 2 4", "1 3 5"]
}

test "calls that are too quick for the clock still make a run" {
  expect runs_among([("get", 5, 9), ("get", 5, 5), ("get", 5, 5)]) == ["1 2 0"]
}

test "calls with different parents aren't a run" {
  spans = [
    sample("a", "", 0, 1),
    sample("b", "", 1, 2),
    sample("c", "x", 2, 3),
    sample("d", "y", 3, 4),
  ]
  expect find_runs(Tree(spans), 2) == []
}

test "a lost parent's calls can be a run, and batching saves all but the slowest" {
  [run] = find_runs(
    Tree([sample("a", "x", 0, 5), sample("b", "x", 6, 20), sample("c", "x", 20, 23)]),
    3,
  ) else panic("there's one run")
  expect run.parent == 3 and run.time_in_calls() == 22_000 and run.saving() == 8000
}

test "an adopted orphan can complete a run" {
  spans = [sample("a", "", 0, 9), sample("b", "a", 0, 1, "get"), sample("c", "x", 2, 3, "get")]
  expect find_runs(Tree(spans), 2).map(run => run.calls.map(call => call.node)) == [[1, 2]]
}

test "the runs are those that a slow model finds" (drawn: List<(Bool, Tick, Brief)>) {
  calls = drawn.map(((is_get, start, length)) => {
    name: Str = if is_get { "get" } else { "put" }
    (name, Int(start), start + length)
  })

  ids = List.filled_by(calls.size, id => id).sorted_by(id => (calls[id].1, calls[id].2, "{id}"))
  var expected = List<Text>()
  for name in ["get", "put"] {
    similar = ids.filter(id => calls[id].0 == name)
    streaks = similar.split_where(
      id => similar.any(
        other => other != id and calls[other].1 < calls[id].2 and calls[id].1 < calls[other].2
      )
    )
    for streak in streaks {
      if streak.size >= 2 { expected.push(streak.map(id => "{id}").join(" ")) }
    }
  }

  expect runs_among(calls, 2).sorted() == expected.sorted()
}

type Caller = root | inner | lost

test "each parent has the runs that its calls would make alone, in the tree's order" (
  drawn: List<(Caller, Tick, Brief)>,
) {
  // The calls of the lost parent are adopted by the root, unless `inner` encloses one too.
  var spans: List<Span> = [sample("root", "", -1, 100), sample("inner", "root", 0, 3, "load")]
  for id, (caller, start, length) in drawn {
    spans.push(sample("{id}", caller.name, start, start + length, "get {id}"))
  }

  tree = Tree(spans)
  var expected = List<(Size, List<Interval>)>()
  for parent in tree.forest.order {
    calls = tree.forest.children[parent]
      .map(node => tree.lineage.spans[node])
      .filter(span => span.id != "inner")
    alone = Tree(calls.map(span => Span { ..span, parent: "root" }) + [spans[0]])
    for run in find_runs(alone, 2) { expected.push((parent, run.calls.map(call => call.time))) }
  }

  expect find_runs(tree, 2).map(run => (run.parent, run.calls.map(call => call.time))) == expected
}
