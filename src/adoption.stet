// Decides whether the orphans of a lost parent can be given another one.
import ./forest { on_loops }
import ./lineage { Lineage }

pub table Refusal | reason: Str {
  not_enclosed    | "no plausible parent encloses all of its children"
  ambiguous       | "more than one plausible parent"
  would_loop      | "adopting its children would make a loop"
}

pub type Verdict = adopted(parent: Size) | refused(Refusal)

// The orphans of one lost parent. They're known to be siblings, so they get one verdict.
pub data Family { lost_id: Text, orphans: List<Size>, verdict: Verdict }

// Any span of the request is a plausible parent, unless it's below the orphan's own lost parent.
// That rules out the orphan, its siblings and their descendants.
pub spec fn is_plausible_and_encloses(lineage: Lineage, candidate: Int, orphan: Int) -> Bool {
  outer = lineage.spans.get(candidate) else return false
  inner = lineage.spans.get(orphan) else return false
  top = lineage.spans.get(lineage.forest.places[candidate].top) else return false
  top.parent != inner.parent
    and outer.time.start <= inner.time.start
    and inner.time.end <= outer.time.end
}

pub spec fn is_only_candidate(lineage: Lineage, parent: Int, orphan: Int) -> Bool {
  is_plausible_and_encloses(lineage, parent, orphan) and every other in 0..lineage.spans.size {
    other == parent or not is_plausible_and_encloses(lineage, other, orphan)
  }
}

pub spec fn is_justified(lineage: Lineage, family: Family) -> Bool {
  lineage.orphans.get(family.lost_id) == family.orphans
    and if family.verdict is :adopted(parent) {
      every orphan in family.orphans { is_only_candidate(lineage, parent, orphan) }
    }
}

// Each family is judged on the records alone, so that no guess rests on another.
pub fn judge_families(lineage: Lineage) -> List<Family> {
  claim every family in result { is_justified(lineage, family) }

  families = lineage.orphans.map((lost_id, orphans) => Family {
    lost_id,
    orphans,
    verdict: judge(lineage, orphans),
  })

  // Two families can each be enclosed by the other, and then neither guess is better.
  is_looping = on_loops(parents_if_adopted(lineage, families))
  families.map(family => {
    would_loop = family.orphans.any(orphan => is_looping[orphan])
    if would_loop { Family { ..family, verdict: :refused(:would_loop) } } else { family }
  })
}

fn parents_if_adopted(lineage: Lineage, families: [Family]) -> List<Size?> {
  var parents = lineage.forest.parents()
  for family in families {
    :adopted(parent) = family.verdict else continue
    for orphan in family.orphans { parents[orphan] = parent }
  }

  parents
}

fn judge(lineage: Lineage, orphans: [Size]) -> Verdict {
  require orphans.size > 0

  // They're adopted by a span exactly when it's the only candidate for each of them.
  claim every parent: Size {
    (result == :adopted(parent))
      == every orphan in orphans { is_only_candidate(lineage, parent, orphan) }
  }

  first = judge_one(lineage, orphans[0])
  if first is :refused(_) { return first }
  for orphan in orphans[1..] {
    verdict = judge_one(lineage, orphan)
    if verdict is :refused(_) { return verdict }
    if verdict != first { return :refused(:not_enclosed) }
  }

  first
}

fn judge_one(lineage: Lineage, orphan: Size) -> Verdict {
  claim every parent: Size {
    (result == :adopted(parent)) == is_only_candidate(lineage, parent, orphan)
  }

  child = lineage.spans[orphan]
  var found: Size? = none
  for candidate, span in lineage.spans {
    invariant if found is some(parent) { parent < candidate }
    invariant every seen in 0..candidate {
      is_plausible_and_encloses(lineage, seen, orphan) == (found == seen)
    }

    if not span.time.encloses(child.time) { continue }
    if lineage.spans[lineage.forest.places[candidate].top].parent == child.parent { continue }
    if found is some(earlier) {
      prove is_plausible_and_encloses(lineage, earlier, orphan)
      prove is_plausible_and_encloses(lineage, candidate, orphan)
      return :refused(:ambiguous)
    }

    found = candidate
  }

  if found is some(parent) { :adopted(parent) } else { :refused(:not_enclosed) }
}
