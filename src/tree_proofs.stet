// The steps that show that `Tree.new` gives each span the right parent. None of this runs.
part of tree

// What `Tree.new` has built so far.
spec data Placing { placeholders: List<Placeholder>, parents: List<Size?> }

// The orphans of these families have their right parents, and only orphans have moved.
spec fn are_placed(lineage: Lineage, done: [Family], placing: Placing) -> Bool {
  placeholders = placing.placeholders
  parents = placing.parents
  parents.size == lineage.spans.size + placeholders.size
    and are_in_range(parents)
    and every node in lineage.spans.size..parents.size { parents[node] is none }
    and every node, span in lineage.spans {
      parents[node] == lineage.forest.places[node].parent
        or (span.parent is some(id) and lineage.orphans.has(id))
    }
    and every family in done {
      every orphan in family.orphans {
        is_right_parent(lineage, placeholders, orphan, parents[orphan])
      }
    }
    and every placeholder in placeholders {
      is_needed(lineage, placeholder) and any family in done {
        family.lost_id == placeholder.id and family.time == placeholder.time
      }
    }
    and placeholders.all_distinct(placeholder => placeholder.id)
    and are_in_order(placeholders)
}

// The family's orphans have gone below their adopter or a new placeholder, and nothing else has
// changed.
spec fn is_step(family: Family, before: Placing, after: Placing) -> Bool {
  new_parent: Int = if family.verdict is :adopted(parent) { parent } else { before.parents.size }
  is_extended = match family.verdict {
    :adopted(_) =>
      after.placeholders == before.placeholders and after.parents.size == before.parents.size
    :refused(refusal) => after.placeholders
        == before.placeholders + [Placeholder { id: family.lost_id, time: family.time, refusal }]
      and after.parents.size == before.parents.size + 1
      and after.parents[new_parent] is none
  }

  is_extended and every node, parent in before.parents {
    if family.orphans.any(orphan => orphan == node) {
      after.parents[node] is some(above) and above == new_parent
    } else {
      after.parents[node] == parent
    }
  }
}

proof fn next_family_is_placed(
  lineage: Lineage,
  families: [Family],
  at: Int,
  before: Placing,
  after: Placing,
) {
  require 0 <= at < families.size, lists_families(families, lineage)

  spec family = families[at]

  require is_justified(lineage, family)
  require is_hull(family.time, family.orphans.map(orphan => lineage.spans[orphan].time))
  require every earlier in families[..at] {
    (earlier.time.start, -earlier.time.end, earlier.lost_id)
      <= (family.time.start, -family.time.end, family.lost_id)
  }

  require are_placed(lineage, families[..at], before), is_step(family, before, after)

  claim are_placed(lineage, families[..at + 1], after)

  prove every orphan in family.orphans {
    is_right_parent(lineage, after.placeholders, orphan, after.parents[orphan])
  }

  prove every node in 0..lineage.spans.size {
    if is_right_parent(lineage, before.placeholders, node, before.parents[node]) {
      is_right_parent(lineage, after.placeholders, node, after.parents[node])
    }
  }
}

proof fn every_span_is_placed(lineage: Lineage, families: [Family], placing: Placing) {
  require lists_families(families, lineage), are_placed(lineage, families, placing)
  claim every node in 0..lineage.spans.size {
    is_right_parent(lineage, placing.placeholders, node, placing.parents[node])
  }
}

// So the tree's forest has nothing to cut, and keeps every parent that it's given.
proof fn adoption_makes_no_loop(lineage: Lineage, placeholders: [Placeholder], parents: [Size?]) {
  require parents.size >= lineage.spans.size
  require every node, parent in parents {
    if node < lineage.spans.size {
      is_right_parent(lineage, placeholders, node, parent)
    } else {
      parent is none
    }
  }

  claim every nodes: List<Size> { not is_loop(parents, nodes) }

  prove every nodes: List<Size> { not is_loop(parents, nodes) } by {
    if is_loop(parents, nodes) {
      prove every at in 0..nodes.size {
        nodes[at] < lineage.spans.size
          and parents[nodes[at]] is some(above)
          and above < lineage.spans.size
      }

      // An orphan on it would have been refused, so it's a loop of the lineage's own forest.
      prove every node in nodes { parents[node] == proposed_parents(lineage)[node] }
      prove every node in nodes { is_on_a_loop(proposed_parents(lineage), node) }
      prove every node in nodes { parents[node] == lineage.forest.places[node].parent }
      forest_has_no_loop(lineage.forest, nodes)
    }
  }
}
