import ./samples { RequestSketch, in_request, request_of, sample, span_of }
import ./span { Span }

// Returns each group's traces. A request's trace is its position.
fn groups_of(requests: [List<Span>]) -> List<Text> {
  trees = List.filled_by(requests.size, at => Tree(in_request("{at}", requests[at])))
  group_by_shape(trees).map(group => group.trees.map(tree => tree.trace()).join(" "))
}

// Only the names of the calls matter to a shape.
fn calling(names: [Str], length: Duration = 100ms) -> List<Span> {
  request_of("work", length, names.map(name => (name, 1ms)))
}

test "values, the order of calls and their number don't change a shape" {
  expect groups_of([calling(["auth", "get 1"]), calling(["get 2", "get 3", "get 4", "auth"])])
    == ["0 1"]
}

test "another kind of call changes a shape" {
  expect groups_of([calling(["get"]), calling(["get", "put"]), calling([])]) == ["0", "1", "2"]
}

test "the same call to another service changes a shape" {
  elsewhere = calling([]) + [span_of("cache", "0", "root", 0, 1, "get")]
  expect groups_of([calling(["get"]), elsewhere]) == ["0", "1"]
}

test "the same calls with other parents are another shape" {
  nested = calling(["auth"]) + [sample("x", "0", 0, 1, "get")]
  expect groups_of([calling(["auth", "get"]), nested]) == ["0", "1"]
}

test "the id of a lost parent doesn't change a shape" {
  expect groups_of([[sample("a", "x", 0, 1)], [sample("a", "", 0, 1)], [sample("a", "y", 0, 1)]])
    == ["0 2", "1"]
}

test "the costliest shape comes first, and within it the slowest request" {
  expect groups_of([calling(["put"], 100ms), calling(["get"], 50ms), calling(["get"], 60ms)])
    == ["2 1", "0"]
  expect groups_of([calling(["get"], 40ms), calling(["get"], 50ms), calling(["put"], 100ms)])
    == ["2", "1 0"]
}

// Spells a shape out in full.
fn spelled(tree: Tree, above: Size?) -> Text {
  nodes = tree.forest.order.filter(node => tree.forest.places[node].parent == above)
  parts = nodes.map(node => {
    name = if tree.lineage.spans.get(node) is some(span) {
      "{span.service}/{span.name}"
    } else {
      "lost"
    }

    "{name}({spelled(tree, node)})"
  })

  Set.of(parts).keys().sorted().join(" ")
}

test "two requests share a group exactly when their shapes are spelled alike" (
  drawn: List<RequestSketch>,
) {
  requests = drawn.map(request => request.spans())
  shapes = requests.map(spans => spelled(Tree(spans), none))
  expected = List.filled_by(requests.size, at => at).group_by(at => shapes[at]).values()
  found = groups_of(requests).map(group => group.words().filter_map(word => word.to_int()).sorted())
  expect found.sorted() == expected.sorted()
}
