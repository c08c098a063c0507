import ./samples { Sketch, distinct_spans, in_request, sample, span_of }
import ./span { Span }

// Returns each group's traces. A request's trace is its position.
fn groups_of(requests: [List<Span>]) -> List<Text> {
  trees = List.filled_by(requests.size, at => Tree(in_request("{at}", requests[at])))
  group_by_shape(trees).map(group => group.trees.map(tree => tree.trace()).join(" "))
}

// Returns a request whose root makes these calls in turn.
fn page(calls: [Str], end: Int = 100) -> List<Span> {
  var spans: List<Span> = [sample("root", "", 0, end)]
  for at, name in calls { spans.push(sample("{at}", "root", at, at + 1, name)) }
  spans
}

test "values, the order of calls and their number don't change a shape" {
  expect groups_of([page(["auth", "get 1"]), page(["get 2", "get 3", "get 4", "auth"])]) == ["0 1"]
}

test "another kind of call changes a shape" {
  expect groups_of([page(["get"]), page(["get", "put"]), page([])]) == ["0", "1", "2"]
}

test "the same call to another service changes a shape" {
  elsewhere = page([]) + [span_of("cache", "0", "root", 0, 1, "get")]
  expect groups_of([page(["get"]), elsewhere]) == ["0", "1"]
}

test "the same calls with other parents are another shape" {
  nested = page(["auth"]) + [sample("x", "0", 0, 1, "get")]
  expect groups_of([page(["auth", "get"]), nested]) == ["0", "1"]
}

test "the id of a lost parent doesn't change a shape" {
  expect groups_of([[sample("a", "x", 0, 1)], [sample("a", "", 0, 1)], [sample("a", "y", 0, 1)]])
    == ["0 2", "1"]
}

test "the costliest shape comes first, and within it the slowest request" {
  expect groups_of([page(["put"], 100), page(["get"], 50), page(["get"], 60)]) == ["2 1", "0"]
  expect groups_of([page(["get"], 40), page(["get"], 50), page(["put"], 100)]) == ["2", "1 0"]
}

// Spells a shape out in full.
fn spelled(tree: Tree, above: Size?) -> Text {
  nodes = tree.forest.order.filter(node => tree.forest.places[node].parent == above)
  parts = nodes.map(node => {
    name = if tree.lineage.spans.get(node) is some(span) {
      "{span.service}/{span.name}"
    } else {
      "lost"
    }

    "{name}({spelled(tree, node)})"
  })

  Set.of(parts).keys().sorted().join(" ")
}

test "two requests share a group exactly when their shapes are spelled alike" (
  drawn: List<(Sketch, List<Sketch>)>,
) {
  requests = drawn.map(((first, others)) => distinct_spans([first] + others))
  shapes = requests.map(spans => spelled(Tree(spans), none))
  expected = List.filled_by(requests.size, at => at).group_by(at => shapes[at]).values()
  found = groups_of(requests).map(group => group.words().filter_map(word => word.to_int()).sorted())
  expect found.sorted() == expected.sorted()
}
