// One request's call tree.
import ./adoption { Refusal, is_only_candidate, judge_families }
import ./forest { Forest }
import ./interval { Interval, hull }
import ./kind { Kind }
import ./lineage { Lineage }
import ./own_time { idle_count, own_time }
import ./span { Span }

// Stands in for a lost parent whose children weren't adopted. Its time is the stretch that they
// cover.
pub data Placeholder { id: Text, time: Interval, refusal: Refusal }

// The forest's nodes are the spans, followed by the placeholders.
pub type Tree {
  pub readonly lineage: Lineage,
  pub readonly placeholders: List<Placeholder>,
  pub readonly forest: Forest,
}
  claim @forest.places.size == @lineage.spans.size + @placeholders.size
  claim every node, place in @forest.places {
    if place.parent is some(above) { may_link(@lineage, @placeholders, node, above) }
  }

// A span may only go below the parent that it names, or that parent's placeholder. An orphan may
// also go below the only plausible parent that encloses it.
pub spec fn may_link(lineage: Lineage, placeholders: [Placeholder], node: Int, above: Int) -> Bool {
  child = lineage.spans.get(node) else return false
  named = child.parent else return false
  if above >= lineage.spans.size {
    return placeholders.get(above - lineage.spans.size) is some(lost) and lost.id == named
  }

  if lineage.spans.any(span => span.id == named) {
    lineage.spans.get(above) is some(parent) and parent.id == named
  } else {
    is_only_candidate(lineage, above, node)
  }
}

// The spans have to be one request's, each with an id of its own.
pub fn Tree.new(take spans: List<Span>) -> Tree {
  require spans.size > 0
  proved require spans.all_distinct(span => span.id)

  // With the forest's claims, this says that a walk of the tree meets each span once.
  claim is_permutation(result.lineage.spans, old spans)

  lineage = Lineage(spans)
  var parents = lineage.forest.parents()
  var placeholders = List<Placeholder>()
  for family in judge_families(lineage) {
    invariant parents.size == lineage.spans.size + placeholders.size
    invariant every node, parent in parents {
      if parent is some(above) { may_link(lineage, placeholders, node, above) }
    }

    new_parent: Size = match family.verdict {
      :adopted(parent) => parent
      :refused(refusal) => {
        time = hull(family.orphans.map(orphan => lineage.spans[orphan].time))
        placeholders.push(Placeholder { id: family.lost_id, time, refusal })
        parents.push(none)
        parents.size - 1
      }
    }

    for orphan in family.orphans { parents[orphan] = new_parent }
  }

  Tree { lineage, placeholders, forest: Forest(parents) }
}

pub type Node = recorded(read Span) | lost(read Placeholder)

pub fn Tree.node(self, node: Size) -> Node {
  span_count = @lineage.spans.size
  if node < span_count {
    :recorded(@lineage.spans[node])
  } else {
    :lost(@placeholders[node - span_count])
  }
}

pub fn Tree.time(self, node: Size) -> Interval {
  claim if @lineage.spans.get(node) is some(span) { result == span.time }

  match @node(node) {
    :recorded(span) => span.time
    :lost(placeholder) => placeholder.time
  }
}

// Returns none for a placeholder.
pub fn Tree.kind(self, node: Size) -> Kind? { Kind.of(try @lineage.spans.get(node)) }

pub fn Tree.child_times(self, node: Size) -> List<Interval> {
  // It has the time of every node that's directly below this one, and no others.
  claim every child, place in @forest.places {
    if place.parent == node { result.has(@time(child)) }
  }

  claim every time in result {
    any child, place in @forest.places { place.parent == node and time == @time(child) }
  }

  @forest.children[node].map(child => @time(child))
}

pub fn Tree.own_time(self, node: Size) -> Int {
  claim result == idle_count(@child_times(node), @time(node).start, @time(node).end)
  claim 0 <= result <= @time(node).length()

  own_time(@time(node), @child_times(node))
}

pub fn Tree.trace(self) -> Str { @lineage.spans[0].trace }

// A request lasts from its first start to its last end, even if that's after its root has ended.
pub fn Tree.extent(self) -> Interval { hull(@lineage.spans.map(span => span.time)) }
