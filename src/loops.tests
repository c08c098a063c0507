test "a node that hangs from a loop isn't on it" {
  expect on_loops([1, 2, 1, none, 3, 5]) == [false, true, true, false, false, true]
}

test "a very long loop is found" {
  ring = List.filled_by(100_000, node => Size.of((node + 1) % 100_000))
  expect on_loops(ring).all(is_looping => is_looping)
}

fn leads_back(parents: [Size?], node: Size) -> Bool {
  var at = node
  for _ in parents {
    at = parents[at] else return false
    if at == node { return true }
  }

  false
}

test "every way for five nodes to name parents has the loops that climbing finds" {
  for code in 0..6.pow(5) {
    parents = List.filled_by(5, node => Size.of(code / 6.pow(node) % 6 - 1))
    expect on_loops(parents) == List.filled_by(5, node => leads_back(parents, node))
  }
}
