// Decides whether the orphans of a lost parent can be given another one.
import ./lineage { Lineage }
import ./loops { on_loops }
import ./span { Span }

pub table Refusal | reason: Str {
  not_enclosed    | "no plausible parent encloses all of its children"
  ambiguous       | "more than one plausible parent"
  would_loop      | "adopting its children would make a loop"
}

pub type Verdict = adopted(parent: Size) | refused(Refusal)

// The orphans of one lost parent. They're known to be siblings, so they get one verdict.
pub data Family { lost_id: Text, orphans: List<Size>, verdict: Verdict }

// Any span of the request is a plausible parent, unless it's below the orphan's own lost parent.
// That rules out the orphan, its siblings and their descendants.
pub spec fn is_plausible_and_encloses(lineage: Lineage, candidate: Int, orphan: Int) -> Bool {
  outer = lineage.spans.get(candidate) else return false
  inner = lineage.spans.get(orphan) else return false
  top = lineage.spans.get(lineage.forest.places[candidate].top) else return false
  top.parent != inner.parent
    and outer.time.start <= inner.time.start
    and inner.time.end <= outer.time.end
}

pub spec fn is_only_candidate(lineage: Lineage, parent: Int, orphan: Int) -> Bool {
  is_plausible_and_encloses(lineage, parent, orphan) and every other in 0..lineage.spans.size {
    other == parent or not is_plausible_and_encloses(lineage, other, orphan)
  }
}

pub spec fn is_justified(lineage: Lineage, family: Family) -> Bool {
  lineage.orphans.get(family.lost_id) == family.orphans
    and if family.verdict is :adopted(parent) {
      every orphan in family.orphans { is_only_candidate(lineage, parent, orphan) }
    }
}

// Each family is judged on the records alone, so that no guess rests on another.
pub fn judge_families(lineage: Lineage) -> List<Family> {
  claim every family in result { is_justified(lineage, family) }

  skips = skip_table(lineage.spans)
  families = lineage.orphans.map((lost_id, orphans) => Family {
    lost_id,
    orphans,
    verdict: judge(lineage, skips, orphans),
  })

  // Two families can each be enclosed by the other, and then neither guess is better.
  is_looping = on_loops(parents_if_adopted(lineage, families))
  families.map(family => {
    would_loop = family.orphans.any(orphan => is_looping[orphan])
    if would_loop { Family { ..family, verdict: :refused(:would_loop) } } else { family }
  })
}

fn parents_if_adopted(lineage: Lineage, families: [Family]) -> List<Size?> {
  var parents = lineage.forest.parents()
  for family in families {
    :adopted(parent) = family.verdict else continue
    for orphan in family.orphans { parents[orphan] = parent }
  }

  parents
}

fn judge(lineage: Lineage, skips: [Size], orphans: [Size]) -> Verdict {
  require orphans.size > 0
  proved require is_skip_table(skips, lineage.spans, lineage.spans.size)

  // They're adopted by a span exactly when it's the only candidate for each of them.
  claim every parent: Size {
    (result == :adopted(parent))
      == every orphan in orphans { is_only_candidate(lineage, parent, orphan) }
  }

  first = judge_one(lineage, skips, orphans[0])
  if first is :refused(_) { return first }
  for orphan in orphans[1..] {
    verdict = judge_one(lineage, skips, orphan)
    if verdict is :refused(_) { return verdict }
    if verdict != first { return :refused(:not_enclosed) }
  }

  first
}

// Searches backward from the last span that starts early enough to enclose the orphan.
fn judge_one(lineage: Lineage, skips: [Size], orphan: Size) -> Verdict {
  proved require is_skip_table(skips, lineage.spans, lineage.spans.size)
  claim every parent: Size {
    (result == :adopted(parent)) == is_only_candidate(lineage, parent, orphan)
  }

  child = lineage.spans[orphan]
  var found: Size? = none
  var remaining = lineage.spans.partition_point(span => span.time.start <= child.time.start)
  while remaining > 0 {
    invariant if found is some(parent) { remaining <= parent < lineage.spans.size }
    invariant every seen in remaining..lineage.spans.size {
      is_plausible_and_encloses(lineage, seen, orphan) == (found == seen)
    }

    candidate = remaining - 1
    if lineage.spans[candidate].time.end < child.time.end {
      remaining = skips[candidate]
      continue
    }

    remaining = candidate
    if lineage.spans[lineage.forest.places[candidate].top].parent == child.parent { continue }
    if found is some(other) {
      // Each of these two keeps any other span from being the only candidate.
      prove is_plausible_and_encloses(lineage, other, orphan)
      prove is_plausible_and_encloses(lineage, candidate, orphan)
      return :refused(:ambiguous)
    }

    found = candidate
  }

  if found is some(parent) { :adopted(parent) } else { :refused(:not_enclosed) }
}

// Says of the first `count` spans that none in `skips[node]..node` ends later than span `node`. So
// if that one ends too early to enclose an orphan, they all do.
spec fn is_skip_table(skips: [Size], spans: [Span], count: Int) -> Bool {
  skips.size == count and count <= spans.size and every node, from in skips {
    from <= node and every skipped in from..node { spans[skipped].time.end <= spans[node].time.end }
  }
}

fn skip_table(spans: [Span]) -> List<Size> {
  claim is_skip_table(result, spans, spans.size)

  var skips = List<Size>()
  for node, span in spans {
    var from: Size = node
    while from > 0 and spans[from - 1].time.end <= span.time.end { from = skips[from - 1] }

    skips.push(from)
  }

  skips
}
