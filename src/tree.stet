// One request's call tree.
part tree_proofs

import ./adoption {
  Family, Refusal, adopter, is_justified, is_only_candidate, is_true_of, judge_families,
  lists_families, proposed_parents,
}
import ./forest { Forest, forest_has_no_loop }
import ./interval { Interval, hull, is_hull }
import ./kind { Kind }
import ./lineage { Callers, Lineage, recorded_parents, without_zero_parents }
import ./loops { are_in_range, is_loop, is_on_a_loop }
import ./own_time { idle_count, own_time }
import ./span { Span }

// Stands in for a lost parent whose children weren't adopted. Its time is the stretch that they
// cover.
pub data Placeholder { id: Text, time: Interval, refusal: Refusal }

// The forest's nodes are the spans, followed by the placeholders.
pub type Tree {
  pub readonly lineage: Lineage,
  pub readonly placeholders: List<Placeholder>,
  pub readonly forest: Forest,
}
  claim @forest.places.size == @lineage.spans.size + @placeholders.size
  claim every node in 0..@lineage.spans.size {
    is_right_parent(@lineage, @placeholders, node, @forest.places[node].parent)
  }
  // A placeholder has no parent.
  claim every node in @lineage.spans.size..@forest.places.size {
    @forest.places[node].parent is none
  }
  claim every placeholder in @placeholders { is_needed(@lineage, placeholder) }
  claim @placeholders.all_distinct(placeholder => placeholder.id)
  claim are_in_order(@placeholders)

// They go by their own starts. Those that tie are longest first, and then by their ids.
pub spec fn are_in_order(placeholders: [Placeholder]) -> Bool {
  every later, b in placeholders {
    every a in placeholders[..later] {
      a.time.start <= b.time.start
        and if a.time.start == b.time.start { a.time.length() >= b.time.length() }
        and if a.time == b.time { a.id <= b.id }
    }
  }
}

// This is the rule for a span's parent. An orphan goes below the span that adopts it, or if none
// does, below its parent's placeholder. Any other span stays where the records put it.
pub spec fn is_right_parent(
  lineage: Lineage,
  placeholders: [Placeholder],
  node: Int,
  parent: Size?,
) -> Bool {
  span = lineage.spans.get(node) else return false
  named = span.parent else return parent is none
  orphans = lineage.orphans.get(named) else return parent == lineage.forest.places[node].parent
  if adopter(lineage, orphans) is some(chosen) { return parent == chosen }
  parent is some(above)
    and placeholders.get(above - lineage.spans.size) is some(lost)
    and lost.id == named
}

// It stands for a parent that was lost and whose orphans aren't adopted. It gives a true reason for
// that, and covers just their times.
pub spec fn is_needed(lineage: Lineage, placeholder: Placeholder) -> Bool {
  orphans = lineage.orphans.get(placeholder.id) else return false
  adopter(lineage, orphans) is none
    and is_true_of(placeholder.refusal, lineage, orphans)
    and is_hull(placeholder.time, orphans.map(orphan => lineage.spans[orphan].time))
}

// The spans have to be one request's, each with an id of its own.
pub fn Tree.new(take spans: List<Span>, callers: Callers = Frozen.of(Map())) -> Tree {
  require spans.size > 0
  proved require spans.all_distinct(span => span.id)

  // With the forest's claims, this says that a walk of the tree meets each span once.
  claim is_permutation(result.lineage.spans, without_zero_parents(old spans))
  claim identical(result.lineage.callers, callers)

  lineage = Lineage(spans, callers)
  var families = judge_families(lineage)
  families.sort_by(family => (family.time.start, -family.time.end, family.lost_id[..]))

  var parents = lineage.forest.parents(), placeholders = List<Placeholder>()
  for at, family in families {
    invariant are_placed(lineage, families[..at], Placing { placeholders, parents })

    spec before = Placing { placeholders, parents }
    new_parent: Size = match family.verdict {
      :adopted(parent) => parent
      :refused(refusal) => {
        placeholders.push(Placeholder { id: family.lost_id, time: family.time, refusal })
        parents.push(none)
        parents.size - 1
      }
    }

    for orphan in family.orphans { parents[orphan] = new_parent }
    proof next_family_is_placed(lineage, families, at, before, Placing { placeholders, parents })
  }

  proof every_span_is_placed(lineage, families, Placing { placeholders, parents })
  proof adoption_makes_no_loop(lineage, placeholders, parents)
  Tree { lineage, placeholders, forest: Forest(parents) }
}

// A span that's below another either names that one, or is an orphan that no other plausible parent
// encloses.
pub proof fn only_its_sole_candidate_adopts_a_span(tree: Tree, node: Size, above: Size) {
  require node < tree.lineage.spans.size, above < tree.lineage.spans.size
  require tree.forest.places[node].parent == above

  claim tree.lineage.spans[node].parent is some(named)
    and if tree.lineage.spans.any(span => span.id == named) {
      tree.lineage.spans[above].id == named
    } else {
      is_only_candidate(tree.lineage, above, node)
    }
}

// A span that names a parent never looks like a root, unless the records themselves have a loop.
pub proof fn only_a_loop_leaves_a_span_at_the_top(tree: Tree, node: Size) {
  require node < tree.lineage.spans.size, tree.lineage.spans[node].parent is not none
  claim tree.forest.places[node].parent is not none
    or is_on_a_loop(recorded_parents(tree.lineage.spans), node)
}

// A span whose service has a caller is never below another service's span, unless it names that
// one.
pub proof fn only_its_caller_adopts_a_span(tree: Tree, node: Size, above: Size) {
  require node < tree.lineage.spans.size, above < tree.lineage.spans.size
  require tree.forest.places[node].parent == above

  spec child = tree.lineage.spans[node]
  spec parent = tree.lineage.spans[above]
  claim if tree.lineage.callers.get(child.service) is some(caller) {
    parent.service == caller or child.parent == parent.id
  }
}

pub type Node = recorded(read Span) | lost(read Placeholder)

pub fn Tree.node(self, node: Size) -> Node {
  span_count = @lineage.spans.size
  if node < span_count {
    :recorded(@lineage.spans[node])
  } else {
    :lost(@placeholders[node - span_count])
  }
}

pub fn Tree.time(self, node: Size) -> Interval {
  claim if @lineage.spans.get(node) is some(span) { result == span.time }

  match @node(node) {
    :recorded(span) => span.time
    :lost(placeholder) => placeholder.time
  }
}

// Returns none for a placeholder.
pub fn Tree.kind(self, node: Size) -> Kind? {
  claim if @lineage.spans.get(node) is some(span) {
    result == Kind.of(span)
  } else {
    result is none
  }

  Kind.of(try @lineage.spans.get(node))
}

pub fn Tree.child_times(self, node: Size) -> List<Interval> {
  // It has the time of every node that's directly below this one, and no others.
  claim every child, place in @forest.places {
    if place.parent == node { result.has(@time(child)) }
  }

  claim every time in result {
    any child, place in @forest.places { place.parent == node and time == @time(child) }
  }

  @forest.children[node].map(child => @time(child))
}

pub fn Tree.own_time(self, node: Size) -> Int {
  claim result == idle_count(@child_times(node), @time(node).start, @time(node).end)
  claim 0 <= result <= @time(node).length()

  own_time(@time(node), @child_times(node))
}

pub fn Tree.trace(self) -> Str { @lineage.spans[0].trace }

// The entry is the first row of the request's waterfall.
pub fn Tree.entry(self) -> Size { @forest.order[0] }

// Returns the first row of the waterfall that isn't a placeholder.
pub fn Tree.first_span(self) -> read Span {
  node =
    @forest.order.first_where(node => node < @lineage.spans.size) else panic("a request has a span")
  @lineage.spans[node]
}

pub fn Tree.page_time(self) -> Int { @time(@entry()).length() }

// A request lasts from its first start to its last end, even if that's after its root has ended.
pub fn Tree.extent(self) -> Interval { hull(@lineage.spans.map(span => span.time)) }

// Returns how long at least one placeholder is running.
pub fn Tree.lost_time(self) -> Int {
  claim result == @lost_count(@extent())
  claim every placeholder in @placeholders { @extent().encloses(placeholder.time) }

  prove every placeholder in @placeholders {
    (any span in @lineage.spans { span.time.start == placeholder.time.start })
      and any span in @lineage.spans { span.time.end == placeholder.time.end }
  }

  @lost_time_in(@extent())
}

// Returns how much of that is within the entry.
pub fn Tree.lost_page_time(self) -> Int {
  claim result == @lost_count(@time(@entry()))
  claim 0 <= result <= @page_time()

  @lost_time_in(@time(@entry()))
}

fn Tree.lost_time_in(self, window: Interval) -> Int {
  window.length() - own_time(window, @placeholders.map(placeholder => placeholder.time))
}

// Counts the microseconds in the window during which at least one placeholder is running.
pub spec fn Tree.lost_count(self, window: Interval) -> Int {
  times = @placeholders.map(placeholder => placeholder.time)
  window.length() - idle_count(times, window.start, window.end)
}
