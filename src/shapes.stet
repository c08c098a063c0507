// Groups requests by the shape of their trees.
import ./groups { Group, group_by_keys, is_partition }
import ./kind { Kind }
import ./tree { Tree }

// A node's shape is its kind, which is none for a placeholder, and the set of its children's
// shapes. So it doesn't matter in which order the calls were made, or how often a loop went around.
data Shape { kind: Kind?, children: List<ShapeId> }
type ShapeId = distinct Size

// Numbering the shapes lets two trees be compared without recursion, however deep they are.
type Catalog { ids: Map<Shape, ShapeId> = Map() }

// Returns the set of the shapes of the tree's tops.
fn Catalog.classify(edit self, tree: Tree) -> List<ShapeId> {
  var shapes = Map<Size, ShapeId>(), tops = List<ShapeId>()
  for node in reverse tree.forest.order {
    children = as_set(tree.forest.children[node].map(child => shapes[child]))
    next_id = ShapeId(@ids.size)
    id = @ids.get_or_insert(Shape { kind: tree.kind(node), children }, next_id)
    shapes[node] = id
    if tree.forest.places[node].parent is none { tops.push(id) }
  }

  as_set(tops)
}

fn as_set(take ids: List<ShapeId>) -> List<ShapeId> {
  ids.sort()
  ids.dedup()
  ids
}

// The group that took the most time in all comes first. Traces break ties.
pub fn group_by_shape(take trees: List<Tree>) -> List<Group> {
  claim is_partition(result, old trees)

  trees.sort_by(tree => (-tree.extent().length(), tree.trace()))
  var catalog = Catalog {}
  shapes = trees.map(tree => catalog.classify(tree))
  var groups = group_by_keys(trees, shapes)
  groups.sort_by(group => -group.trees.sum(tree => i128(tree.extent().length())))

  groups
}
