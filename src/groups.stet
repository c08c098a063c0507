// Gathers the requests that a report sums up together.
import ./tree { Tree }

// The requests of one shape or one page, slowest first.
pub data Group { trees: List<Tree> }

// Every request is in exactly one group, and no group is empty.
pub spec fn is_partition(groups: [Group], trees: [Tree]) -> Bool {
  (every tree: Tree {
    groups.sum(group => group.trees.count_of(tree)) == trees.count_of(tree)
  })
    and every tree in trees {
      any group in groups {
        any each in group.trees { identical(each, tree) }
      }
    }
    and groups.sum(group => group.trees.size) == trees.size
    and every group in groups { group.trees.size > 0 }
}

// The tree is one of `trees`, and has this key there.
pub spec fn has_key<K: Exact>(tree: Tree, key: K, trees: [Tree], keys: [K]) -> Bool {
  opaque

  any at, each in trees { identical(each, tree) and keys.get(at) == key }
}

// `keys` has a key for each tree. The groups and their trees keep the order that they came in.
pub fn group_by_keys<K: Key + Copy>(take trees: List<Tree>, keys: [K]) -> List<Group> {
  require keys.size == trees.size
  claim is_partition(result, old trees)

  // A group's trees have one key.
  claim every group in result {
    any key in keys {
      every tree in group.trees { has_key(tree, key, old trees, keys) }
    }
  }

  var groups = List<Group>(), positions = Map<K, Size>()
  spec var group_keys = List<K>()
  for done, tree in take trees {
    invariant every each: Tree {
      groups.sum(group => group.trees.count_of(each)) == (old trees)[..done].count_of(each)
    }

    invariant groups.sum(group => group.trees.size) == done
    invariant group_keys.size == groups.size
    invariant every key, at in positions { group_keys.get(at) == key }
    invariant every at, group in groups {
      keys.has(group_keys[at])
        and every each in group.trees { has_key(each, group_keys[at], old trees, keys) }
    }

    at = positions.get_or_insert(keys[done], groups.size)
    if at == groups.size {
      groups.push(Group { trees: [] })
      spec group_keys.push(keys[done])
    }

    groups[at].trees.push(tree)
  }

  groups
}
