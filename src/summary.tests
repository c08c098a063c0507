import ./interval { Interval }
import ./runs { find_runs }
import ./samples { sample }
import ./span { Span }

fn summarize(requests: [List<Span>]) -> Text {
  trees = requests.map(spans => Tree(spans))
  summary(1, trees, trees.map(tree => find_runs(tree, 3)))
}

// Returns a request that makes a query of 10 ms for each item.
fn cart(items: Int, end: Int) -> List<Span> {
  queries = List.filled_by(items, n => sample("{n}", "root", n * 10, n * 10 + 10, "get {n}"))
  [sample("root", "", 0, end, "GET /cart/{items}")] + queries
}

test "a summary has the durations, the own times and the runs of all the requests" {
  expect summarize([cart(9, 100), cart(3, 45), cart(2, 30), cart(1, 25)]) == """
    === Shape 1: GET /cart/?
    4 requests, median 37.5 ms, slowest 100 ms
    Most own time:
      150 ms  75%  get ?
       50 ms  25%  GET /cart/?
    Batching might save:
      100 ms  up to 9 in a row  in 2 requests  get ?

    """
}

test "a request that takes no time has nothing to list" {
  expect summarize([[sample("a", "x", 5, 5, "\u{1b}")]])
    == "=== Shape 1: \u{fffd}\n1 request, of 0 ms\n"
}

test "totals can be too large for an Int" {
  ages = Interval { start: 0, end: 250_000_000_000_000_000 }
  request: List<Span> = [Span { ..sample("a", "", 0, 0), time: ages }]
  expect summarize(List.filled(40, request)).contains("10,000,000,000,000,000 ms  100%")
}
