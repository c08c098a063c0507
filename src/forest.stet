// Arranges numbered nodes into trees, given the parent that each one names. Nothing here recurses,
// so a tree can be as deep as the input makes it.
import ./loops { are_in_range, cut_loops, every_node_is_below_a_top, is_cut, is_loop }

// Where a node is. `top` is the node with no parent that it's below, or else the node itself.
pub data Place { parent: Size?, top: Size, depth: Size }

pub type Forest {
  pub readonly places: List<Place>,
  pub readonly children: List<List<Size>>,  // Each node's are in order of their numbers.
  pub readonly order: List<Size>,  // Each node is directly followed by all that's below it.
}
  claim every node in 0..@places.size { is_well_placed(@places, node) }
  claim lists_children(@children, @places.map(place => place.parent))
  // The order has every node once, and nothing else.
  claim every node in 0..@places.size { @order.count_of(node) == 1 }
  claim every node in @order { node < @places.size }
  // It starts with a top.
  claim if @order.first() is some(first) { @places[first].parent is none }
  // The tops come in order of their numbers.
  claim every later, node in @order {
    every earlier in @order[..later] {
      if @places[earlier].parent is none and @places[node].parent is none { earlier < node }
    }
  }

pub spec fn is_well_placed(places: [Place], node: Int) -> Bool {
  place = places.get(node) else return false
  parent = place.parent else return place.depth == 0 and place.top == node
  places.get(parent) is some(above) and place.depth == above.depth + 1 and place.top == above.top
}

pub spec fn lists_children(children: [List<Size>], parents: [Size?]) -> Bool {
  children.size == parents.size
    and every node, parent in parents {
      if parent is some(above) {
        above < children.size and children[above].count_of(node) == 1
      }
    }
    and every node, below in children {
      every child in below { child < parents.size and parents[child] == node }
    }
}

pub fn Forest.parents(self) -> List<Size?> { @places.map(place => place.parent) }

// Returns where `steps` moves from child to parent lead, or none if that's past the top.
spec fn Forest.ancestor(self, node: Size, steps: Int) -> Size? {
  decreases steps

  if steps <= 0 { return node }
  place = try @places.get(node)
  @ancestor(try place.parent, steps - 1)
}

pub proof fn no_node_is_its_own_ancestor(forest: Forest, node: Size, steps: Int) {
  require node < forest.places.size, steps > 0
  claim forest.ancestor(node, steps) != node

  ancestors_are_shallower(forest, node, steps)
}

proof fn ancestors_are_shallower(forest: Forest, node: Size, steps: Int) {
  decreases steps
  require node < forest.places.size, steps >= 0
  claim if forest.ancestor(node, steps) is some(above) {
    above < forest.places.size and forest.places[above].depth == forest.places[node].depth - steps
  }

  if steps > 0 and forest.places[node].parent is some(parent) {
    ancestors_are_shallower(forest, parent, steps - 1)
  }
}

pub proof fn forest_has_no_loop(forest: Forest, nodes: [Size]) {
  claim not is_loop(forest.places.map(place => place.parent), nodes)

  if is_loop(forest.places.map(place => place.parent), nodes) {
    prove every at in 0..nodes.size {
      forest.places[nodes[at]].depth == forest.places[nodes[0]].depth - at
    }
  }
}

// Each loop of parents is cut by making its lowest node a top.
pub fn Forest.new(parents: [Size?]) -> Forest {
  proved require are_in_range(parents)

  // A node is never put below any parent but the one that it names.
  claim result.places.size == parents.size
  claim every node, place in result.places { place.parent is none or place.parent == parents[node] }

  // It's always put below that one, unless it's where a loop is cut.
  claim is_cut(result.places.map(place => place.parent), parents)

  kept = cut_loops(parents)
  children = children_of(kept)
  var places = List.filled_by(kept.size, node => Place { parent: none, top: node, depth: 0 })
  var stack = tops_of(kept).reversed(), order = List<Size>()
  spec var is_placed = kept.map(_ => false)
  while stack.pop() is some(node) {
    invariant places.size == kept.size and is_placed.size == kept.size
    invariant every each in order { each < kept.size }
    invariant if order.first() is some(first) { kept[first] is none }
    invariant every each in stack { each < kept.size }
    invariant every each in 0..kept.size { order.count_of(each) == Int(is_placed[each]) }

    // The tops are placed in order, and the lowest that's waiting is next.
    invariant every later, each in order {
      every earlier in order[..later] {
        if kept[earlier] is none and kept[each] is none { earlier < each }
      }
    }

    invariant every higher, each in stack {
      if kept[each] is none {
        (every lower in stack[..higher] {
          if kept[lower] is none { each < lower }
        })
          and every done in order {
            if kept[done] is none { done < each }
          }
      }
    }

    // A node is placed or waiting, just once, from when its parent is placed.
    invariant every each, parent in kept {
      Int(is_placed[each]) + stack.count_of(each)
        == Int(if parent is some(above) { is_placed[above] })
    }

    invariant every each, place in places {
      if is_placed[each] {
        place.parent == kept[each] and is_well_placed(places, each)
      } else {
        place.parent is none and place.top == each and place.depth == 0
      }
    }

    if kept[node] is some(parent) {
      above = places[parent]
      places[node] = Place { parent, top: above.top, depth: above.depth + 1 }
    }

    spec is_placed[node] = true
    order.push(node)
    stack.append(children[node].reversed())
  }

  proof every_node_is_below_a_top(kept, parents, is_placed)
  Forest { places, children, order }
}

fn tops_of(parents: [Size?]) -> List<Size> {
  claim every node in result { node < parents.size }
  claim every later, node in result {
    every earlier in result[..later] { earlier < node }
  }

  claim every node, parent in parents { result.count_of(node) == Int(parent is none) }

  var tops = List<Size>()
  for node, parent in parents {
    if parent is none { tops.push(node) }
  }

  tops
}

fn children_of(parents: [Size?]) -> List<List<Size>> {
  proved require are_in_range(parents)
  claim lists_children(result, parents)

  var children = List.filled(parents.size, List<Size>())
  for node, parent in parents {
    if parent is some(above) { children[above].push(node) }
  }

  children
}
