// Arranges numbered nodes into trees, given the parent that each one names. Nothing here recurses,
// so a tree can be as deep as the input makes it.
import ./loops { on_loops }

// Where a node is. `top` is the node with no parent that it's below, or else the node itself.
pub data Place { parent: Size?, top: Size, depth: Size }

pub type Forest {
  pub readonly places: List<Place>,
  pub readonly children: List<List<Size>>,  // Each node's are in order of their numbers.
  pub readonly order: List<Size>,  // Each node is directly followed by all that's below it.
}
  claim every node in 0..@places.size { is_well_placed(@places, node) }
  claim lists_children(@children, @places.map(place => place.parent))
  // The order has every node once, and nothing else.
  claim every node in 0..@places.size { @order.count_of(node) == 1 }
  claim every node in @order { node < @places.size }

pub spec fn is_well_placed(places: [Place], node: Int) -> Bool {
  place = places.get(node) else return false
  parent = place.parent else return place.depth == 0 and place.top == node
  places.get(parent) is some(above) and place.depth == above.depth + 1 and place.top == above.top
}

pub spec fn lists_children(children: [List<Size>], parents: [Size?]) -> Bool {
  children.size == parents.size
    and every node, parent in parents {
      if parent is some(above) { above < children.size and children[above].has(node) }
    }
    and every node, below in children {
      every child in below { child < parents.size and parents[child] == node }
    }
}

pub fn Forest.parents(self) -> List<Size?> { @places.map(place => place.parent) }

// Returns where `steps` moves from child to parent lead, or none if that's past the top.
spec fn Forest.ancestor(self, node: Size, steps: Int) -> Size? {
  decreases steps

  if steps <= 0 { return node }
  place = try @places.get(node)
  @ancestor(try place.parent, steps - 1)
}

pub proof fn no_node_is_its_own_ancestor(forest: Forest, node: Size, steps: Int) {
  require node < forest.places.size, steps > 0
  claim forest.ancestor(node, steps) != node

  ancestors_are_shallower(forest, node, steps)
}

proof fn ancestors_are_shallower(forest: Forest, node: Size, steps: Int) {
  decreases steps
  require node < forest.places.size, steps >= 0
  claim if forest.ancestor(node, steps) is some(above) {
    above < forest.places.size and forest.places[above].depth == forest.places[node].depth - steps
  }

  if steps > 0 and forest.places[node].parent is some(parent) {
    ancestors_are_shallower(forest, parent, steps - 1)
  }
}

// A node that's waiting to be placed, and the node that the walk reached it from.
type Visit { node: Size, parent: Size? }

// Each loop of parents is cut by making its lowest node a top.
pub fn Forest.new(parents: [Size?]) -> Forest {
  require every parent in parents {
    if parent is some(above) { above < parents.size }
  }

  // A node is never put below any parent but the one that it names.
  claim result.places.size == parents.size
  claim every node, place in result.places { place.parent is none or place.parent == parents[node] }

  named_children = children_of(parents)
  var places = List.filled_by(parents.size, node => Place { parent: none, top: node, depth: 0 })
  var is_placed = List.filled(parents.size, false), order = List<Size>()
  var stack = first_visits(parents)
  while stack.pop() is some(visit) {
    invariant places.size == parents.size and is_placed.size == parents.size
    invariant every node in order { node < parents.size }
    invariant every node in 0..parents.size { order.count_of(node) == Int(is_placed[node]) }
    invariant every node in 0..parents.size {
      is_placed[node] or any waiting in stack { waiting.node == node }
    }

    invariant every waiting in stack {
      waiting.node < parents.size
        and if waiting.parent is some(above) { parents[waiting.node] == above and is_placed[above] }
    }

    invariant every node, place in places {
      is_well_placed(places, node)
        and if place.parent is some(above) {
          parents[node] == above and is_placed[above] and is_placed[node]
        }
    }

    if is_placed[visit.node] { continue }
    if visit.parent is some(parent) {
      above = places[parent]
      places[visit.node] = Place { parent, top: above.top, depth: above.depth + 1 }
    }

    is_placed[visit.node] = true
    order.push(visit.node)
    stack.append(named_children[visit.node].reversed()
      .map(node => Visit { node, parent: visit.node }))
  }

  children = children_of(places.map(place => place.parent))
  Forest { places, children, order }
}

// Returns the stack that the walk starts with, which has every node. The ones that have no parent
// or are on a loop come off first, and all the others are found below one of those.
fn first_visits(parents: [Size?]) -> List<Visit> {
  claim every visit in result { visit.node < parents.size and visit.parent is none }
  claim every node in 0..parents.size {
    any visit in result { visit.node == node }
  }

  is_looping = on_loops(parents)
  visits = List.filled_by(parents.size, node => Visit { node, parent: none })
  visits.sorted_by(visit => (parents[visit.node] is none or is_looping[visit.node], -visit.node))
}

fn children_of(parents: [Size?]) -> List<List<Size>> {
  require every parent in parents {
    if parent is some(above) { above < parents.size }
  }

  claim lists_children(result, parents)

  var children = List.filled(parents.size, List<Size>())
  for node, parent in parents {
    if parent is some(above) { children[above].push(node) }
  }

  children
}
