// Finds the loops among numbered nodes, given the parent that each one names.

pub spec fn are_in_range(parents: [Size?]) -> Bool {
  every parent in parents {
    if parent is some(above) { above < parents.size }
  }
}

// Each of the nodes names the next as its parent.
pub spec fn is_path(parents: [Size?], nodes: [Size]) -> Bool {
  every at, node in nodes {
    node < parents.size
      and if at > 0 {
        parents.get(nodes[at - 1]) is some(parent) and parent == node
      }
  }
}

// It's a path whose last node names the first. That may be a single node that names itself.
pub spec fn is_loop(parents: [Size?], nodes: [Size]) -> Bool {
  nodes.size > 0 and is_path(parents, nodes) and parents[nodes[nodes.size - 1]] == nodes[0]
}

pub spec fn is_on_a_loop(parents: [Size?], node: Size) -> Bool {
  any nodes: List<Size> { is_loop(parents, nodes) and nodes.has(node) }
}

pub spec fn is_lowest_on_a_loop(parents: [Size?], node: Size) -> Bool {
  any nodes: List<Size> {
    is_loop(parents, nodes) and nodes.has(node) and every other in nodes { node <= other }
  }
}

// Each node of `kept` has the parent that it names, except that the lowest on each loop has none.
pub spec fn is_cut(kept: [Size?], parents: [Size?]) -> Bool {
  kept.size == parents.size and every node, parent in parents {
    if Size.of(node) is some(n) and is_lowest_on_a_loop(parents, n) {
      kept[node] is none
    } else {
      kept[node] == parent
    }
  }
}

pub fn cut_loops(parents: [Size?]) -> List<Size?> {
  proved require are_in_range(parents)
  claim is_cut(result, parents)

  var kept = copy parents
  loops = find_loops(parents)
  for at, nodes in loops {
    invariant every node, parent in kept {
      parent == parents[node] or (parent is none and is_lowest_on_a_loop(parents, node))
    }

    invariant every done in loops[..at] {
      every node in done {
        if is_lowest_on_a_loop(parents, node) { kept[node] is none }
      }
    }

    lowest = nodes.min() else panic("a loop has a node")
    prove every node in nodes {
      if is_lowest_on_a_loop(parents, node) { node == lowest }
    } by {
      lowest_is_lowest_on_every_loop(parents, nodes, node)
    }

    kept[lowest] = none
  }

  kept
}

// Says for each node whether following its parents leads back to it.
pub fn on_loops(parents: [Size?]) -> List<Bool> {
  proved require are_in_range(parents)
  claim result.size == parents.size
  claim every node, is_looping in result { is_looping == is_on_a_loop(parents, node) }

  var is_looping = List.filled(parents.size, false)
  loops = find_loops(parents)
  for at, nodes in loops {
    invariant every node, is_marked in is_looping {
      if is_marked { is_on_a_loop(parents, node) }
    }

    invariant every done in loops[..at] {
      every node in done { is_looping[node] }
    }

    for node in nodes { is_looping[node] = true }
  }

  is_looping
}

// Climbs from each node in turn, as far as a node that's been seen. If it was this climb that saw
// it, the climb has gone round a loop.
fn find_loops(parents: [Size?]) -> List<List<Size>> {
  proved require are_in_range(parents)
  claim every found in result { is_loop(parents, found) }
  claim every node in 0..parents.size {
    if is_on_a_loop(parents, node) {
      any found in result { found.has(node) }
    }
  }

  var loops = List<List<Size>>(), is_seen = List.filled(parents.size, false), path = List<Size>()
  for start in 0..parents.size {
    // Earlier climbs went all the way up, so nothing that they saw leads to this one's path.
    invariant is_closed(parents, is_seen)
    invariant every node in 0..start { is_seen[node] }
    invariant every node in 0..parents.size {
      if is_seen[node] and is_on_a_loop(parents, node) {
        any found in loops { found.has(node) }
      }
    }

    spec was_seen = is_seen
    path.clear()
    var next: Size? = start
    while next is some(node) and not is_seen[node] {
      invariant is_seen.size == parents.size and is_path(parents, path)
      invariant next == if path.size > 0 { parents[path[path.size - 1]] } else { Size.of(start) }
      invariant path.size == 0 or path[0] == start
      invariant every each in 0..parents.size {
        is_seen[each] == (was_seen[each] or path.has(each))
      }

      is_seen[node] = true
      path.push(node)
      next = parents[node]
    }

    first = path.find_where(node => next == node) else path.size
    prove every at in 0..first { not is_on_a_loop(parents, path[at]) } by {
      climb_never_returns(parents, was_seen, path, first, at)
    }

    if first < path.size { loops.push(copy path[first..]) }
  }

  loops
}

// The parent of each node that's marked is marked too.
spec fn is_closed(parents: [Size?], is_marked: [Bool]) -> Bool {
  is_marked.size == parents.size and every node, parent in parents {
    if is_marked[node] and parent is some(above) { is_marked.get(above) == true }
  }
}

proof fn loop_is_all_marked(parents: [Size?], is_marked: [Bool], nodes: [Size]) {
  require is_closed(parents, is_marked), is_loop(parents, nodes)
  require any node in nodes { is_marked[node] }
  claim every node in nodes { is_marked[node] }

  if nodes.find_where(node => is_marked[node]) is some(at) {
    path_stays_marked(parents, is_marked, nodes, at, nodes.size - 1)
  }
}

proof fn path_stays_marked(parents: [Size?], is_marked: [Bool], nodes: [Size], from: Int, to: Int) {
  decreases to - from
  require is_closed(parents, is_marked), is_path(parents, nodes)
  require 0 <= from <= to < nodes.size, is_marked[nodes[from]]
  claim is_marked[nodes[to]]

  if from < to { path_stays_marked(parents, is_marked, nodes, from, to - 1) }
}

// From `path[at]`, parents only lead to the rest of the path and to what was seen before it.
proof fn climb_never_returns(
  parents: [Size?],
  was_seen: [Bool],
  path: [Size],
  first: Int,
  at: Int,
) {
  require is_closed(parents, was_seen), is_path(parents, path), 0 <= at < first <= path.size
  require path.all_distinct(node => node), not was_seen[path[at]]
  require if parents[path[path.size - 1]] is some(next) {
    was_seen.get(next) == true or path.get(first) == next
  }

  claim not is_on_a_loop(parents, path[at])

  rest = path[at + 1..]
  is_ahead = range_list(0, parents.size)
    .map(node => was_seen.get(node) == true or rest.any(later => later == node))
  prove is_closed(parents, is_ahead)
  prove not is_ahead[path[at]]
  prove if parents[path[at]] is some(above) { is_ahead.get(above) == true }
  prove every nodes: List<Size> {
    if is_loop(parents, nodes) { not nodes.has(path[at]) }
  } by {
    if nodes.find(path[at]) is some(here) { loop_is_all_marked(parents, is_ahead, nodes) }
  }
}

proof fn lowest_is_lowest_on_every_loop(parents: [Size?], nodes: [Size], lowest: Size) {
  require is_loop(parents, nodes), nodes.has(lowest), is_lowest_on_a_loop(parents, lowest)
  claim every node in nodes { lowest <= node }

  prove every others: List<Size> {
    if is_loop(parents, others) and others.has(lowest) {
      every node in nodes { others.has(node) }
    }
  } by {
    is_other = range_list(0, parents.size).map(node => others.any(other => other == node))
    prove is_other[lowest]
    loop_is_all_marked(parents, is_other, nodes)
  }
}

// Once the loops are cut, every node is below a top. So if the tops are marked, and so is each
// child of a marked node, then all are.
pub proof fn every_node_is_below_a_top(kept: [Size?], parents: [Size?], is_marked: [Bool]) {
  require is_cut(kept, parents), is_marked.size == kept.size, are_in_range(kept)
  require every node, parent in kept {
    is_marked[node] or (parent is some(above) and not is_marked[above])
  }

  claim every node in 0..kept.size { is_marked[node] }

  if is_marked.find(false) is some(node) { climb_is_not_endless(kept, parents, is_marked, [node]) }
}

// A path of unmarked nodes could always be made longer, until it went round a loop that wasn't cut.
proof fn climb_is_not_endless(kept: [Size?], parents: [Size?], is_marked: [Bool], path: [Size]) {
  decreases kept.size - path.size
  require is_cut(kept, parents), is_marked.size == kept.size, are_in_range(kept)
  require path.size > 0,
    path.size <= kept.size,
    is_path(parents, path),
    path.all_distinct(node => node)
  require every node in path { not is_marked[node] }
  claim any node, parent in kept {
    not is_marked[node] and if parent is some(above) { is_marked[above] }
  }

  if kept[path[path.size - 1]] is some(next) and not is_marked[next] {
    if path.find(next) is some(first) {
      nodes = path[first..]
      prove is_loop(parents, nodes)
      if nodes.min() is some(lowest) { prove is_lowest_on_a_loop(parents, lowest) }
    } else {
      pigeonhole_in_range(path + [next], node => node, 0, kept.size)
      climb_is_not_endless(kept, parents, is_marked, path + [next])
    }
  }
}
