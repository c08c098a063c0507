import random
import ./samples { Sketch, distinct_spans, sample }

// Writes a tree as in "a(b c) ?x(d)", where ?x is the placeholder for x.
fn outline(spans: [Span]) -> Text {
  tree = Tree(spans)
  tops = tree.forest.order.filter(node => tree.forest.places[node].parent is none)
  outline_nodes(tree, tops)
}

fn outline_nodes(tree: Tree, nodes: [Size]) -> Text {
  parts = nodes.map(node => {
    name = match tree.node(node) {
      :recorded(span) => "{span.id}"
      :lost(placeholder) => "?{placeholder.id}"
    }

    children = tree.forest.children[node]
    if children.is_empty() { name } else { "{name}({outline_nodes(tree, children)})" }
  })

  parts.join(" ")
}

test "children are put below their parents, in order of their starts" {
  spans = [
    sample("b", "a", 50, 60),
    sample("d", "c", 20, 30),
    sample("c", "a", 10, 40),
    sample("a", "", 0, 100),
  ]

  expect outline(spans) == "a(c(d) b)"
}

test "a request may have several roots" {
  expect outline([sample("a", "", 0, 100), sample("b", "", 10, 20)]) == "a b"
}

test "the orphans of one lost parent share a placeholder that covers them" {
  spans = [sample("a", "x", 10, 20), sample("b", "x", 30, 45), sample("c", "y", 50, 60)]
  expect outline(spans) == "?x(a b) ?y(c)"
  expect Tree(spans).placeholders[0].time == Interval { start: 10_000, end: 45_000 }
}

test "a loop of parents is cut at the span that starts first" {
  expect outline([sample("a", "a", 0, 9)]) == "a"
  expect outline([sample("a", "b", 2, 3), sample("b", "c", 0, 9), sample("c", "a", 4, 5)])
    == "b(a(c))"
}

test "own time leaves out children, but not grandchildren that outlast them" {
  tree = Tree([sample("a", "", 0, 100), sample("b", "a", 10, 40), sample("c", "b", 30, 120)])
  expect [tree.own_time(0), tree.own_time(1), tree.own_time(2)] == [70_000, 20_000, 90_000]
  expect tree.extent().length() == 120_000
}

test "the order of the spans doesn't matter" (first: Sketch, others: List<Sketch>, seed: u64) {
  var spans = distinct_spans([first] + others), rng = random.new(seed)
  in_order = outline(spans)
  rng.shuffle(edit spans)
  expect outline(spans) == in_order
}
