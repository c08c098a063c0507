// Groups requests by their page, which is the kind of call that their entry is.
import ./groups { Group, group_by_keys, is_partition }
import ./kind { Kind }
import ./tree { Tree }

// A page's summary names placeholders too, so here they have a kind.
pub fn row_kind(tree: Tree, node: Size) -> Kind {
  tree.kind(node) else Kind { service: "", pattern: "(lost parent)" }
}

pub fn page_of(tree: Tree) -> Kind { row_kind(tree, tree.entry()) }

// The page with the most page time in all comes first. Kinds break ties between pages, and traces
// break those between requests.
pub fn group_by_page(take trees: List<Tree>) -> List<Group> {
  claim is_partition(result, old trees)

  // Requests whose first recorded rows are of different kinds never share a page.
  claim every group in result {
    every tree in group.trees {
      Kind.of(tree.first_span()) == Kind.of(group.trees[0].first_span())
    }
  }

  trees.sort_by(tree => (-tree.page_time(), tree.trace()))
  pages = trees.map(tree => page_of(tree))
  var groups = group_by_keys(trees, pages)
  groups.sort_by(group => (-total_page_time(group.trees), page_of(group.trees[0])))

  groups
}

pub fn total_page_time(trees: [Tree]) -> i128 { trees.sum(tree => i128(tree.page_time())) }
