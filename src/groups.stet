// Gathers the requests that a report sums up together.
import ./tree { Tree }

// The requests of one shape or one page, slowest first.
pub data Group { trees: List<Tree> }

// Every request is in exactly one group, and no group is empty.
pub spec fn is_partition(groups: [Group], trees: [Tree]) -> Bool {
  (every tree: Tree {
    groups.sum(group => group.trees.count_of(tree)) == trees.count_of(tree)
  })
    and every tree in trees {
      any group in groups {
        any each in group.trees { identical(each, tree) }
      }
    }
    and groups.sum(group => group.trees.size) == trees.size
    and every group in groups { group.trees.size > 0 }
}

// `keys` has a key for each tree. The groups and their trees keep the order that they came in.
pub fn group_by_keys<K: Key + Copy>(take trees: List<Tree>, keys: [K]) -> List<Group> {
  require keys.size == trees.size
  claim is_partition(result, old trees)

  var groups = List<Group>(), positions = Map<K, Size>()
  for done, tree in take trees {
    invariant every each: Tree {
      groups.sum(group => group.trees.count_of(each)) == (old trees)[..done].count_of(each)
    }

    invariant groups.sum(group => group.trees.size) == done

    at = positions.get_or_insert(keys[done], groups.size)
    if at == groups.size { groups.push(Group { trees: [] }) }
    groups[at].trees.push(tree)
  }

  groups
}
