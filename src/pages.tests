import ./samples { RequestSketch, in_request, request_of, sample, span_of }
import ./span { Span }

// Returns each page's traces. A request's trace is its position.
fn pages_of(requests: [List<Span>]) -> List<Text> {
  trees = List.filled_by(requests.size, at => Tree(in_request("{at}", requests[at])))
  group_by_page(trees).map(group => group.trees.map(tree => tree.trace()).join(" "))
}

test "a recorded entry's kind decides its page, whatever other rows follow" {
  more = [sample("a", "root", 0, 9, "get"), sample("b", "", 5, 9, "job")]
  expect pages_of([
    request_of("cart 1", 100ms),
    request_of("cart 2", 100ms) + more,
    request_of("pay", 100ms),
    [span_of("api", "root", "", 0, 100, "cart 3")],
  ]) == ["0 1", "2", "3"]
}

test "a request that starts with a placeholder goes by its first child, on a page of its own" {
  lost: List<List<Span>> = [
    [sample("a", "x", 0, 9, "get 1")],
    [sample("a", "y", 0, 9, "put")],
    [sample("a", "y", 2, 9, "put"), sample("b", "y", 0, 1, "get 2")],
  ]

  expect pages_of(lost + [request_of("get 3", 9ms)]) == ["0 2", "3", "1"]
  expect page_of(Tree(lost[0])).label() == "get ? (below a lost parent)"
}

test "a recorded entry's name can't put it on a page that's below a lost parent" {
  name = each("(lost parent)", "get (below a lost parent)")
  expect pages_of([[sample("a", "x", 0, 9, "get")], request_of(name, 100ms)]) == ["1", "0"]
}

test "pages and their requests go by page time, and not by how long a request lasts" {
  outlived = request_of("get", 40ms) + [sample("late", "root", 0, 900)]
  expect pages_of([outlived, request_of("get", 50ms)]) == ["1 0"]
  expect pages_of([outlived, request_of("put", 30ms), request_of("put", 20ms)]) == ["1 2", "0"]
}

test "ties between pages go by service and then name, and not by their labels or traces" {
  expect pages_of([
    [span_of("b", "root", "", 0, 9, "a")],
    [span_of("a", "root", "", 0, 9, "z")],
    [span_of("a", "root", "", 0, 9, "y")],
    [span_of("", "root", "", 0, 9, "z")],
  ]) == ["3", "2", "1", "0"]
}

test "the pages and their order are those that a slow model finds" (drawn: List<RequestSketch>) {
  requests = drawn.map(request => request.spans())
  var pages = Map<(Text, Text, Bool), List<(Int, Text)>>()
  for at, spans in requests {
    tree = Tree(spans)
    (page, time) = match tree.node(tree.forest.order[0]) {
      :recorded(span) => ((span.service, span.name, false), span.time)
      :lost(placeholder) => {
        child = spans
            .filter(span => span.parent == placeholder.id)
            .min_by(span => (span.time.start, -span.time.length(), span.id[..]))
          else panic("a placeholder has a child")
        ((child.service, child.name, true), placeholder.time)
      }
    }

    pages.get_or_insert(page, []).push((time.start - time.end, "{at}"))
  }

  ranked = pages.entry_list().sorted_by(page => (page.value.sum(each => each.0), page.key))
  expect pages_of(requests) == ranked.map(page => page.value.sorted().map(each => each.1).join(" "))
}
