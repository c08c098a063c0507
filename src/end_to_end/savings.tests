// What a shape's summary says that batching might save.
import server/scenarios
import ../samples { in_request, span_of }
import ../span { Span }
import ./helpers { expect_report }

// Returns a worker below the span "a", and the calls that it makes in a row.
fn worker(id: Str, start: Int, calls: Int, length: Int = 10, name: Str = "get") -> List<Span> {
  [span_of("web", id, "a", start, start + calls * length, "worker")] + List.filled_by(calls, n => {
    span_of("db", "{id}{n + 1}", id, start + n * length, start + (n + 1) * length, "{name} {n + 1}")
  })
}

test "workers that run at the same time save no more than one of them would" with scenarios {
  workers = ["b", "c", "d", "e", "f"].flat_map(id => worker(id, 0, calls: 10))
  expect_report("--slowest 0", [span_of("web", "a", "", 0, 100, "GET /")] + workers, """
    56 spans in 1 request of 1 shape
    Times are in ms. █ is own time, ░ is waiting for children, and · is a lost parent.

    === Shape 1: web: GET /
    1 request, of 100 ms
    Most own time:
      500 ms  100%  db: get ?
    Batching might save:
      90 ms  up to 10 in a row  in 1 request  db: get ?
    (1 waterfall not shown)

    """)
}

test "each request saves the most that it can from runs that don't overlap" with scenarios {
  shared_spans = [span_of("web", "a", "", 0, 100, "GET /")] + worker("c", 20, calls: 6)
  two_touch = shared_spans + worker("b", 0, calls: 4) + worker("d", 40, calls: 4)
  one_is_best = shared_spans + worker("b", 0, calls: 3) + worker("d", 70, calls: 3)
  expect_report("--slowest 0", in_request("r1", two_touch) + in_request("r2", one_is_best), """
    34 spans in 2 requests of 1 shape
    Times are in ms. █ is own time, ░ is waiting for children, and · is a lost parent.

    === Shape 1: web: GET /
    2 requests, median 100 ms, slowest 100 ms
    Most own time:
      260 ms  93%  db: get ?
       20 ms   7%  web: GET /
    Batching might save:
      110 ms  up to 6 in a row  in 2 requests  db: get ?
    (2 waterfalls not shown)

    """)
}

test "overlapping runs keep their own lines, and don't affect another kind" with scenarios {
  spans = [span_of("web", "a", "", 0, 100, "GET /")]
    + worker("b", 0, calls: 3, length: 15)
    + worker("c", 5, calls: 3, length: 15)
    + worker("d", 10, calls: 3, length: 20, name: "put")
  expect_report("--width 20", in_request("r", spans), """
    13 spans in 1 request of 1 shape
    Times are in ms. █ is own time, ░ is waiting for children, and · is a lost parent.

    === Shape 1: web: GET /
    1 request, of 100 ms
    Most own time:
      90 ms  50%  db: get ?
      60 ms  33%  db: put ?
      30 ms  17%  web: GET /
    Batching might save:
      40 ms  up to 3 in a row  in 1 request  db: put ?
      30 ms  up to 3 in a row  in 1 request  db: get ?

    Request r: 100 ms, 13 spans
    start  total  own  waiting  timeline                run  operation
        0    100   30       70  |░░░░░░░░░░░░░░██████|       web: GET / #a
        0     45    0       45  |░░░░░░░░░           |       ├─ web: worker #b
        0     15   15        0  |███                 |  »1   │  ├─ db: get 1 #b1
       15     15   15        0  |   ███              |  »1   │  ├─ db: get 2 #b2
       30     15   15        0  |      ███           |  »1   │  └─ db: get 3 #b3
        5     45    0       45  | ░░░░░░░░░          |       ├─ web: worker #c
        5     15   15        0  | ███                |  »2   │  ├─ db: get 1 #c1
       20     15   15        0  |    ███             |  »2   │  ├─ db: get 2 #c2
       35     15   15        0  |       ███          |  »2   │  └─ db: get 3 #c3
       10     60    0       60  |  ░░░░░░░░░░░░      |       └─ web: worker #d
       10     20   20        0  |  ████              |  »3      ├─ db: put 1 #d1
       30     20   20        0  |      ████          |  »3      ├─ db: put 2 #d2
       50     20   20        0  |          ████      |  »3      └─ db: put 3 #d3
    »1: 3 calls in a row took 45 ms, and one batch might save 30 ms: db: get ?
    »2: 3 calls in a row took 45 ms, and one batch might save 30 ms: db: get ?
    »3: 3 calls in a row took 60 ms, and one batch might save 40 ms: db: put ?

    """)
}
