import ./samples { Sketch, distinct_spans, in_request, sample }
import ./span { Span }

// Returns each page's traces. A request's trace is its position.
fn pages_of(requests: [List<Span>]) -> List<Text> {
  trees = List.filled_by(requests.size, at => Tree(in_request("{at}", requests[at])))
  group_by_page(trees).map(group => group.trees.map(tree => tree.trace()).join(" "))
}

fn visit(name: Str, end: Int = 100, service: Str = "") -> List<Span> {
  [Span { ..sample("root", "", 0, end, name), service }]
}

test "only the entry's kind decides a page" {
  with_more = visit("cart 2") + [sample("a", "root", 0, 9, "get"), sample("b", "", 5, 9, "job")]
  expect pages_of([visit("cart 1"), with_more, visit("pay"), visit("cart 3", service: "api")])
    == ["0 1", "2", "3"]
}

test "a request that starts with a placeholder goes by its first child, on a page of its own" {
  lost: List<List<Span>> = [
    [sample("a", "x", 0, 9, "get 1")],
    [sample("a", "y", 0, 9, "put")],
    [sample("a", "y", 2, 9, "put"), sample("b", "y", 0, 1, "get 2")],
  ]

  expect pages_of(lost + [visit("get 3", 9)]) == ["0 2", "3", "1"]
  expect page_of(Tree(lost[0])).label() == "get ? (below a lost parent)"
}

test "a recorded entry's name can't put it on a page that's below a lost parent" {
  name = each("(lost parent)", "get (below a lost parent)")
  expect pages_of([[sample("a", "x", 0, 9, "get")], visit(name)]) == ["1", "0"]
}

test "pages and their requests go by page time, and not by how long a request lasts" {
  outlived = [sample("late", "root", 0, 900)]
  expect pages_of([visit("get", 40) + outlived, visit("get", 50)]) == ["1 0"]
  expect pages_of([visit("get", 40) + outlived, visit("put", 30), visit("put", 20)]) == ["1 2", "0"]
}

test "ties between pages go by service and then name, and not by their labels or traces" {
  expect pages_of([visit("a", 9, "b"), visit("z", 9, "a"), visit("y", 9, "a"), visit("z", 9)])
    == ["3", "2", "1", "0"]
}

test "the pages and their order are those that a slow model finds" (
  drawn: List<(Sketch, List<Sketch>)>,
) {
  requests = drawn.map(((first, others)) => distinct_spans([first] + others))
  var pages = Map<(Text, Text, Bool), List<(Int, Text)>>()
  for at, spans in requests {
    tree = Tree(spans)
    (page, time) = match tree.node(tree.forest.order[0]) {
      :recorded(span) => ((span.service, span.name, false), span.time)
      :lost(placeholder) => {
        child = spans
            .filter(span => span.parent == placeholder.id)
            .min_by(span => (span.time.start, -span.time.length(), span.id[..]))
          else panic("a placeholder has a child")
        ((child.service, child.name, true), placeholder.time)
      }
    }

    pages.get_or_insert(page, []).push((time.start - time.end, "{at}"))
  }

  ranked = pages.entry_list().sorted_by(page => (page.value.sum(each => each.0), page.key))
  expect pages_of(requests) == ranked.map(page => page.value.sorted().map(each => each.1).join(" "))
}
