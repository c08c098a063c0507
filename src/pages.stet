// Groups requests by their page, which goes by the kind of call that they start with.
import ./groups { Group, group_by_keys, is_partition }
import ./kind { Kind }
import ./tree { Tree }

// If a request's entry is a placeholder, its page has the kind of that one's first child. The real
// root may have been lost, so that isn't the page of an entry of the same kind.
pub data Page { kind: Kind, is_below_lost_parent: Bool }

pub Page is Ordered

pub fn page_of(tree: Tree) -> Page {
  Page {
    kind: Kind.of(tree.first_span()),
    is_below_lost_parent: tree.node(tree.entry()) is :lost(_),
  }
}

pub fn Page.label(self) -> Text {
  if @is_below_lost_parent { "{@kind.label()} (below a lost parent)" } else { @kind.label() }
}

// The page with the most page time in all comes first. Ties between pages go by their kinds, and
// then a recorded entry's comes first. Traces break those between requests.
pub fn group_by_page(take trees: List<Tree>) -> List<Group> {
  claim is_partition(result, old trees)

  // Requests whose first recorded rows are of different kinds never share a page.
  claim every group in result {
    every tree in group.trees {
      Kind.of(tree.first_span()) == Kind.of(group.trees[0].first_span())
    }
  }

  trees.sort_by(tree => (-tree.page_time(), tree.trace()))
  pages = trees.map(tree => page_of(tree))
  var groups = group_by_keys(trees, pages)
  groups.sort_by(group => (-total_page_time(group.trees), page_of(group.trees[0])))

  groups
}

pub fn total_page_time(trees: [Tree]) -> i128 { trees.sum(tree => i128(tree.page_time())) }
