test "a child may come before its parent" {
  forest = Forest([2, none, 1, 1, none])
  expect forest.order == [1, 2, 0, 3, 4]
  expect forest.children[1] == [2, 3]
  expect forest.places[0] == Place { parent: 2, top: 1, depth: 2 }
}

test "a node that names itself becomes a top" { expect Forest([1, 1]).parents() == [1, none] }

test "a loop is cut at its lowest node, and what hangs from it stays" {
  expect Forest([3, 2, 3, 1]).parents() == [3, none, 3, 1]
}

test "a very deep tree doesn't overflow the stack" {
  chain = List.filled_by(100_000, node => Size.of(node - 1))
  expect Forest(chain).places[99_999].depth == 99_999
}

// Climbing from a node either ends, or comes back to it within one step for each node.
fn is_lowest_on_a_loop(parents: [Size?], node: Size) -> Bool {
  var at = node
  for _ in parents {
    at = parents[at] else return false
    if at <= node { return at == node }
  }

  false
}

fn preorder(parents: [Size?], above: Size?) -> List<Size> {
  var order = List<Size>()
  for node, parent in parents {
    if parent == above { order += [node] + preorder(parents, node) }
  }

  order
}

test "every way for five nodes to name parents agrees with a plain model" {
  for code in 0..6.pow(5) {
    parents = List.filled_by(5, node => Size.of(code / 6.pow(node) % 6 - 1))
    var expected = copy parents
    for node in 0..5 {
      if is_lowest_on_a_loop(parents, node) { expected[node] = none }
    }

    forest = Forest(parents)
    expect forest.parents() == expected
    expect forest.order == preorder(expected, none)
  }
}
