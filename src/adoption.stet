// Decides whether the orphans of a lost parent can be given another one.
import ./interval { Interval, hull, is_hull }
import ./lineage { Lineage }
import ./loops { is_on_a_loop, on_loops }
import ./shortlist { are_shortlists, is_of, qualifies, shortlists, started_by }

pub table Refusal | reason: Str {
  not_enclosed    | "no plausible parent encloses all of its children"
  ambiguous       | "more than one plausible parent"
  would_loop      | "adopting its children would make a loop"
}

pub type Verdict = adopted(parent: Size) | refused(Refusal)

// The orphans of one lost parent. They're known to be siblings, so they get one verdict. `time` is
// the stretch that they cover.
pub data Family { lost_id: Text, orphans: List<Size>, time: Interval, verdict: Verdict }

// Any span of the request is a plausible parent, unless it's below the orphan's own lost parent.
// That rules out the orphan, its siblings and their descendants. If the orphan's service has a
// caller, the spans of every other service are ruled out too.
pub spec fn is_plausible_and_encloses(lineage: Lineage, candidate: Int, orphan: Int) -> Bool {
  outer = lineage.spans.get(candidate) else return false
  inner = lineage.spans.get(orphan) else return false
  top = lineage.spans.get(lineage.forest.places[candidate].top) else return false
  if lineage.callers.get(inner.service) is some(caller) and outer.service != caller { return false }
  top.parent != inner.parent
    and outer.time.start <= inner.time.start
    and inner.time.end <= outer.time.end
}

pub spec fn is_only_candidate(lineage: Lineage, parent: Int, orphan: Int) -> Bool {
  is_plausible_and_encloses(lineage, parent, orphan) and every other in 0..lineage.spans.size {
    other == parent or not is_plausible_and_encloses(lineage, other, orphan)
  }
}

// The span that's the only candidate for each of the orphans, if there's one.
pub spec fn sole_candidate(lineage: Lineage, orphans: [Size]) -> Size? {
  opaque

  claim every parent: Size {
    if orphans.size > 0 {
      (result == parent) == every orphan in orphans { is_only_candidate(lineage, parent, orphan) }
    }
  }

  found = range_list(0, lineage.spans.size)
    .find_where(parent => orphans.all(orphan => is_only_candidate(lineage, parent, orphan)))
  Size.of(try found)
}

// The parent that each span would have if all orphans were adopted by their sole candidates.
pub spec fn proposed_parents(lineage: Lineage) -> [Size?] {
  range_list(0, lineage.spans.size).map(node => proposed_parent(lineage, node))
}

spec fn proposed_parent(lineage: Lineage, node: Int) -> Size? {
  id = try (try lineage.spans.get(node)).parent
  if lineage.orphans.get(id) is some(orphans) { return sole_candidate(lineage, orphans) }
  (try lineage.forest.places.get(node)).parent
}

pub spec fn would_make_a_loop(lineage: Lineage, orphans: [Size]) -> Bool {
  any orphan in orphans { is_on_a_loop(proposed_parents(lineage), orphan) }
}

// The orphans of one lost parent are adopted by their sole candidate, unless that makes a loop.
pub spec fn adopter(lineage: Lineage, orphans: [Size]) -> Size? {
  if would_make_a_loop(lineage, orphans) { none } else { sole_candidate(lineage, orphans) }
}

// What the user is told about these orphans is so.
pub spec fn is_true_of(refusal: Refusal, lineage: Lineage, orphans: [Size]) -> Bool {
  match refusal {
    :not_enclosed => every parent in 0..lineage.spans.size {
      any orphan in orphans { not is_plausible_and_encloses(lineage, parent, orphan) }
    }
    :ambiguous => any orphan in orphans { has_two_candidates(lineage, orphan) }
    :would_loop => would_make_a_loop(lineage, orphans)
  }
}

spec fn has_two_candidates(lineage: Lineage, orphan: Int) -> Bool {
  any second in 0..lineage.spans.size {
    is_plausible_and_encloses(lineage, second, orphan)
      and any first in 0..second { is_plausible_and_encloses(lineage, first, orphan) }
  }
}

pub spec fn is_justified(lineage: Lineage, family: Family) -> Bool {
  lineage.orphans.get(family.lost_id) == family.orphans and match family.verdict {
    :adopted(parent) => adopter(lineage, family.orphans) == parent
      and every orphan in family.orphans { is_only_candidate(lineage, parent, orphan) }
    :refused(refusal) =>
      adopter(lineage, family.orphans) is none and is_true_of(refusal, lineage, family.orphans)
  }
}

// Each lost parent has one family, with all of its orphans.
pub spec fn lists_families(families: [Family], lineage: Lineage) -> Bool {
  families.all_distinct(family => family.lost_id)
    and every family in families { lineage.orphans.get(family.lost_id) == family.orphans }
    and every lost_id, _ in lineage.orphans {
      any family in families { family.lost_id == lost_id }
    }
}

spec fn Verdict.parent(self) -> Size? {
  if self is :adopted(parent) { parent } else { none }
}

// Each family is judged on the lineage alone, so that no guess rests on another.
pub fn judge_families(lineage: Lineage) -> List<Family> {
  claim lists_families(result, lineage)
  claim every family in result { is_justified(lineage, family) }
  claim every family in result {
    is_hull(family.time, family.orphans.map(orphan => lineage.spans[orphan].time))
  }

  // Most requests have no orphans, and so need no shortlists.
  lists: List<List<Size>> = if lineage.orphans.is_empty() { [] } else { shortlists(lineage) }
  families = lineage.orphans.map((lost_id, orphans) => Family {
    lost_id,
    orphans,
    time: hull(orphans.map(orphan => lineage.spans[orphan].time)),
    verdict: judge(lineage, lists, orphans),
  })

  // Two families can each be enclosed by the other, and then neither guess is better.
  is_looping = on_loops(parents_if_adopted(lineage, families))
  families.map(family => {
    would_loop = family.orphans.any(orphan => is_looping[orphan])
    if would_loop { Family { ..family, verdict: :refused(:would_loop) } } else { family }
  })
}

fn parents_if_adopted(lineage: Lineage, families: [Family]) -> List<Size?> {
  proved require lists_families(families, lineage)
  proved require every family in families {
    family.verdict.parent() == sole_candidate(lineage, family.orphans)
  }

  claim result == proposed_parents(lineage)

  var parents = lineage.forest.parents()
  for at, family in families {
    invariant parents.size == lineage.spans.size
    invariant every node, parent in parents {
      parent == proposed_parent(lineage, node) or parent == lineage.forest.places[node].parent
    }

    invariant every done in families[..at] {
      every orphan in done.orphans { parents[orphan] == proposed_parent(lineage, orphan) }
    }

    :adopted(parent) = family.verdict else continue
    for orphan in family.orphans { parents[orphan] = parent }
  }

  parents
}

fn judge(lineage: Lineage, lists: [List<Size>], orphans: [Size]) -> Verdict {
  require orphans.size > 0
  proved require lists.size == lineage.spans.size and are_shortlists(lineage, lists)

  // They're adopted by a span exactly when it's the only candidate for each of them.
  claim every parent: Size {
    (result == :adopted(parent))
      == every orphan in orphans { is_only_candidate(lineage, parent, orphan) }
  }

  claim result.parent() == sole_candidate(lineage, orphans)
  claim if result is :refused(refusal) { is_true_of(refusal, lineage, orphans) }

  first = judge_one(lineage, lists, orphans[0])
  if first is :refused(_) { return first }
  for orphan in orphans[1..] {
    verdict = judge_one(lineage, lists, orphan)
    if verdict is :refused(_) { return verdict }
    if verdict != first { return :refused(:not_enclosed) }
  }

  first
}

fn judge_one(lineage: Lineage, lists: [List<Size>], orphan: Size) -> Verdict {
  proved require lists.size == lineage.spans.size and are_shortlists(lineage, lists)
  claim every parent: Size {
    (result == :adopted(parent)) == is_only_candidate(lineage, parent, orphan)
  }

  claim if result is :refused(refusal) {
    is_true_of(refusal, lineage, [orphan]) and refusal != :would_loop
  }

  child = lineage.spans[orphan]
  candidates = lists[orphan].filter(node => {
    top = lineage.spans[lineage.forest.places[node].top]
    top.parent != child.parent and child.time.end <= lineage.spans[node].time.end
  })

  prove every node in 0..lineage.spans.size {
    is_plausible_and_encloses(lineage, node, orphan)
      == (node < started_by(lineage, orphan)
        and is_of(lineage, node, lineage.caller_of(orphan))
        and qualifies(lineage, node, child.parent, child.time.end))
  }

  prove candidates.size
    == lists[orphan].count(node => qualifies(lineage, node, child.parent, child.time.end))
  prove every node in 0..lineage.spans.size {
    if is_plausible_and_encloses(lineage, node, orphan) {
      candidates.has(node) or candidates.size >= 2
    }
  }

  match candidates {
    [] => :refused(:not_enclosed)
    [parent] => :adopted(parent)
    else => :refused(:ambiguous)
  }
}
