import ./samples { RequestSketch, Tick, sample }
import ./span { Span }

// Writes each row on the path with its path time in milliseconds, in the waterfall's order.
fn path_of(spans: [Span]) -> Text {
  tree = Tree(spans)
  times = Map.of(critical_path(tree), step => (step.node, step.path_time))
  rows = tree.forest.order.filter(node => times.has(node))
  rows.map(node => "{tree.lineage.spans.get(node)?.id else "?"}={times[node] / 1000}").join(" ")
}

test "the path goes back from the child that ends last, to one that has ended when it starts" {
  spans = [sample("a", "", 0, 100), sample("b", "a", 10, 40), sample("c", "a", 40, 90)]
  expect path_of(spans) == "a=20 b=30 c=50"
}

test "a sibling that overlaps the one taken is off the path, with all that's below it" {
  spans = [sample("a", "", 0, 100), sample("b", "a", 10, 41), sample("c", "a", 40, 90)]
  expect path_of(spans + [sample("d", "b", 20, 30)]) == "a=50 c=50"
}

test "of children whose cut times end together, the one listed first is taken" {
  late_end = each(100, 150)
  spans = [sample("a", "", 0, 100), sample("b", "a", 20, 100), sample("c", "a", 50, late_end)]
  expect path_of(spans) == "a=20 b=80"
}

test "a child is cut to its parent's stretch, and not to its parent's whole time" {
  spans = [sample("a", "", 0, 100), sample("b", "a", 90, 190), sample("c", "b", 95, 120)]
  expect path_of(spans + [sample("d", "b", 120, 180)]) == "a=90 b=5 c=5"
}

test "a child with no length left is off the path, but an entry with none is on it" {
  (start, end) = each((0, 10), (15, 15), (20, 30), (25, 30))
  expect path_of([sample("a", "", 10, 20), sample("b", "a", start, end)]) == "a=10"
  expect path_of([sample("a", "", 15, 15), sample("b", "a", start, end)]) == "a=0"
}

test "the entry is the first root, or the first placeholder if there's no root" {
  orphans = [sample("o", "x", 0, 10), sample("p", "x", 15, 20)]
  expect path_of(orphans + [sample("a", "", 30, 31), sample("b", "", 40, 90)]) == "a=1"
  expect path_of(orphans + [sample("q", "y", 30, 90)]) == "?=5 o=10 p=5"
}

test "an adopted orphan counts as a child" {
  expect path_of([sample("a", "", 0, 100), sample("o", "x", 20, 50)]) == "a=70 o=30"
}

// Follows README.md's rule for the path, and searches all of the children again for each one taken.
fn model_path(tree: Tree, node: Size, from: Int, to: Int) -> List<(Size, Int, Int, Int)> {
  var rows = List<(Size, Int, Int, Int)>(), point = to, rest = to - from
  loop {
    var best: (Size, Int, Int)? = none
    for child in tree.forest.order.filter(other => tree.forest.places[other].parent == node) {
      start = max(tree.time(child).start, from)
      end = min(tree.time(child).end, to)
      if start >= end or end > point { continue }
      if not (best is some((_, _, latest)) and latest >= end) { best = (child, start, end) }
    }

    (child, start, end) = best else break
    rows.append(model_path(tree, child, start, end))
    rest -= end - start
    point = start
  }

  rows + [(node, from, to, rest)]
}

// Returns a tree in which each span is below an earlier one, so that most can be on the path.
fn connected(drawn: [(u8, Tick, Tick)]) -> List<Span> {
  var spans: List<Span> = [sample("s0", "", 1, 11)]
  for (parent, from, to) in drawn {
    spans.push(sample("s{spans.size}", "s{Int(parent) % spans.size}", min(from, to), max(from, to)))
  }

  spans
}

test "the path is the one that a slow model finds, and its times add up to the page time" (
  request: RequestSketch,
  drawn: List<(u8, Tick, Tick)>,
) {
  tree = Tree(each(request.spans(), connected(drawn)))
  top = tree.forest.order[0]
  time = tree.time(top)
  steps = critical_path(tree)
  found =
    steps.map(step => (step.node, Int(step.stretch.start), Int(step.stretch.end), step.path_time))
  expect found.sorted() == model_path(tree, top, time.start, time.end).sorted()
  expect steps.all(step => step.path_time >= 0)
  expect steps.sum(step => step.path_time) == time.end - time.start
}
