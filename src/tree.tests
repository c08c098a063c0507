import random
import ./samples { Letter, RequestSketch, Service, Tick, callers_of, is_zero_id, sample, span_of }

// Writes a tree as in "a(b c) ?x(d)", where ?x is the placeholder for x.
fn outline(spans: [Span]) -> Text {
  tree = Tree(spans)
  tops = tree.forest.order.filter(node => tree.forest.places[node].parent is none)
  outline_nodes(tree, tops)
}

fn name_of(tree: Tree, node: Size) -> Text {
  match tree.node(node) {
    :recorded(span) => span.id
    :lost(placeholder) => "?{placeholder.id}"
  }
}

fn outline_nodes(tree: Tree, nodes: [Size]) -> Text {
  parts = nodes.map(node => {
    name = name_of(tree, node)
    children = tree.forest.children[node]
    if children.is_empty() { name } else { "{name}({outline_nodes(tree, children)})" }
  })

  parts.join(" ")
}

test "children are put below their parents, in order of their starts" {
  spans = [
    sample("b", "a", 50, 60),
    sample("d", "c", 20, 30),
    sample("c", "a", 10, 40),
    sample("a", "", 0, 100),
  ]

  expect outline(spans) == "a(c(d) b)"
}

test "a request may have several roots" {
  expect outline([sample("a", "", 0, 100), sample("b", "", 10, 20)]) == "a b"
}

test "the orphans of one lost parent share a placeholder that covers them" {
  spans = [sample("a", "x", 10, 20), sample("b", "x", 30, 45), sample("c", "y", 50, 60)]
  expect outline(spans) == "?x(a b) ?y(c)"
  expect Tree(spans).placeholders[0].time == Interval { start: 10_000, end: 45_000 }
}

test "an adopted orphan takes its descendants along, and needs no placeholder" {
  spans = [sample("a", "", 0, 99), sample("b", "a", 50, 60), sample("o", "x", 10, 20)]
  expect outline(spans + [sample("c", "o", 12, 14)]) == "a(o(c) b)"
  expect outline(spans + [sample("c", "a", 5, 25)]) == "a(c b) ?x(o)"
}

test "a loop of parents is cut at the span that starts first" {
  expect outline([sample("a", "a", 0, 9)]) == "a"
  expect outline([sample("a", "b", 2, 3), sample("b", "c", 0, 9), sample("c", "a", 4, 5)])
    == "b(a(c))"
}

test "a span whose id and parent are both 0 is a root, and is no other zero's parent" {
  spans = [sample("0", "0", 0, 9), sample("a", "0", 1, 2), sample("b", "00", 3, 4)]
  expect outline(spans) == "0(a) b"
  expect Tree(spans).lineage.spans[0].parent is none
}

test "own time leaves out children, but not grandchildren that outlast them" {
  tree = Tree([sample("a", "", 0, 100), sample("b", "a", 10, 40), sample("c", "b", 30, 120)])
  expect [tree.own_time(0), tree.own_time(1), tree.own_time(2)] == [70_000, 20_000, 90_000]
  expect tree.extent().length() == 120_000
}

test "the order of the spans doesn't matter" (request: RequestSketch, seed: u64) {
  var spans = request.spans(), rng = random.new(seed)
  in_order = outline(spans)
  rng.shuffle(edit spans)
  expect outline(spans) == in_order
}

// What follows is a slow model of the rules, in which a parent is an id and "?x" is a placeholder.

// Returns the ids that a span's parents lead to, one after another. It gives up on a loop.
fn ancestors(parents: Map<Text, Text>, id: Str) -> List<Text> {
  var found = List<Text>(), at: Text = id
  for _ in 0..=parents.size {
    at = parents.get(at) else break
    found.push(at)
  }

  found
}

fn comes_first(a: Span, b: Span) -> Bool {
  (a.time.start, b.time.end, a.id) <= (b.time.start, a.time.end, b.id)
}

fn model_parents(spans: [Span], callers: Map<Text, Text> = Map()) -> Map<Text, Text> {
  var named = Map<Text, Text>()
  for span in spans {
    parent = span.parent else continue
    if not is_zero_id(parent) or spans.any(other => other != span and other.id == parent) {
      named[span.id] = parent
    }
  }

  var known = copy named
  for span in spans {
    above = ancestors(named, span.id)
    if above.has(span.id)
        and spans.all(other => not above.has(other.id) or comes_first(span, other)) {
      _ = known.swap_remove(span.id)
    }
  }

  orphans =
    spans.filter(span => named.get(span.id) is some(id) and spans.all(other => other.id != id))
  var guessed = copy known
  for orphan in orphans {
    lost = named[orphan.id]
    choices = orphans
      .filter(other => other.parent == lost)
      .map(
        sibling => spans.filter(
          span => not ancestors(known, span.id).has(lost)
            and callers.all(
              (service, caller) => sibling.service != service or span.service == caller
            )
            and span.time.start <= sibling.time.start
            and span.time.end >= sibling.time.end
        )
      )
    is_clear = choices.all(choice => choice.size == 1 and choice == choices[0])
    guessed[orphan.id] = if is_clear { choices[0][0].id } else { "?{lost}" }
  }

  var parents = copy guessed
  for orphan in orphans {
    if orphans.any(
      other => other.parent == orphan.parent and ancestors(guessed, other.id).has(other.id)
    ) {
      parents[orphan.id] = "?{named[orphan.id]}"
    }
  }

  parents
}

fn parents_in(tree: Tree) -> Map<Text, Text> {
  var parents = Map<Text, Text>()
  for node, place in tree.forest.places {
    if place.parent is some(above) { parents[name_of(tree, node)] = name_of(tree, above) }
  }

  parents
}

test "every span gets the parent that a slow model gives it" (request: RequestSketch) {
  zero_like = Map.of(request.sketches(), sketch => (sketch.id, sketch.zero_like_span())).values()
  spans = each(request.spans(), zero_like)
  expect parents_in(Tree(spans)) == model_parents(spans)
}

// The parents g and h are always lost, so most requests have orphans.
test "with callers too, every span gets the parent that the model gives it" (
  drawn: [(Service, Letter?, Tick, Tick); 6],
  pairs: List<(Service, Service)>,
) {
  spans = List.filled_by(drawn.size, at => {
    (service, parent, from, to) = drawn[at]
    span_of(service.name, Letter.all[at].name, parent?.name else "", min(from, to), max(from, to))
  })

  for count in 1..=spans.size {
    for given in 1..=3 {
      callers = callers_of(pairs.first_items(given))
      expect parents_in(Tree(spans[..count], callers))
        == model_parents(spans[..count], callers.value)
    }
  }
}

// As text, 10 comes before 9. The times are few, so that placeholders often start or end together.
table Named | id: Str {
  nothing   | ""
  nine      | "9"
  ten       | "10"
  letter    | "x"
}

type Instant = Int where 0 <= it <= 3

// Orders a row that covers these spans by its start, then the longer first, and then by its id.
fn row_rank(covered: [Span], id: Str) -> (Int, Int, Text) {
  times = covered.flat_map(span => [span.time.start, span.time.end]).sorted()
  (times[0], times[0] - times[times.size - 1], id)
}

test "the top rows are the roots and then the placeholders, each by start, length and id" (
  drawn: [(Named, Instant, Instant); 6],
) {
  spans = List.filled_by(drawn.size, at => {
    (parent, from, to) = drawn[at]
    sample(Letter.all[at].name, parent.id, min(from, to), max(from, to))
  })

  parents = model_parents(spans)
  roots = spans.filter(span => span.parent is none)
  placeholders = Set.of(parents.values().filter(id => id.starts_with("?"))).keys()
  expected = roots.sorted_by(root => row_rank([root], root.id)).map(root => root.id)
    + placeholders.sorted_by(id => row_rank(spans.filter(span => parents.get(span.id) == id), id))

  tree = Tree(spans)
  listed = tree.forest.order.filter(node => tree.forest.places[node].parent is none)
  expect listed.map(node => name_of(tree, node)) == expected
}
