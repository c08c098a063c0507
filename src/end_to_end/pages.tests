// Which requests share a page with --by page, and the order of the pages.
import server/scenarios
import ../samples { in_request, span_of }
import ./helpers { expect_report }

test "a page totals its shapes, and blames only the calls that it waited for" with scenarios {
  r1 = in_request("r1", [
    span_of("web", "a", "", 0, 100, "GET /cart/7"),
    span_of("ads", "b", "a", 5, 75, "pick"),
    span_of("db", "c", "a", 10, 30, "item 1"),
    span_of("db", "d", "a", 30, 60, "item 2"),
    span_of("db", "e", "a", 65, 90, "item 3"),
  ])
  r2 = in_request("r2", [
    span_of("web", "a", "", 0, 60, "GET /cart/8"),
    span_of("ads", "b", "a", 5, 55, "pick"),
  ])
  r3 = in_request("r3", [
    span_of("web", "a", "", 0, 120, "POST /pay"),
    span_of("bank", "b", "a", 10, 100, "charge"),
  ])

  expect_report("--by page --width 20", r1 + r2 + r3, """
    9 spans in 3 requests of 2 pages
    Times are in ms. █ is own time, ░ is waiting for children, and · is a lost parent.

    === Page 1: web: GET /cart/?
    2 requests, median 80 ms, slowest 100 ms
    Critical path, mean of all and of the slowest 1:
      37.5 ms  47%  75 ms  75%  db: item ?
        25 ms  31%   0 ms   0%  ads: pick
      17.5 ms  22%  25 ms  25%  web: GET /cart/?
    Batching on the path might save:
      22.5 ms  45 ms  up to 3 in a row  in 1 request  db: item ?

    Request r1: 100 ms, 5 spans
    start  total  own  waiting  path  timeline                run  operation
        0    100   15       85    25  |█░░░░░░░░░░░░░░░░░██|       web: GET /cart/7 #a
        5     70   70        0        | ██████████████     |       ├─ ads: pick #b
       10     20   20        0    20  |  ████              |  »1   ├─ db: item 1 #c
       30     30   30        0    30  |      ██████        |  »1   ├─ db: item 2 #d
       65     25   25        0    25  |             █████  |  »1   └─ db: item 3 #e
    »1: 3 calls in a row took 75 ms, and one batch might save 45 ms: db: item ?

    Request r2: 60 ms, 2 spans
    start  total  own  waiting  path  timeline                run  operation
        0     60   10       50    10  |██░░░░░░░░░░░░░░░░██|       web: GET /cart/8 #a
        5     50   50        0    50  |  ████████████████  |       └─ ads: pick #b

    === Page 2: web: POST /pay
    1 request, of 120 ms
    Critical path, mean of all and of the slowest 1:
      90 ms  75%  90 ms  75%  bank: charge
      30 ms  25%  30 ms  25%  web: POST /pay

    Request r3: 120 ms, 2 spans
    start  total  own  waiting  path  timeline                run  operation
        0    120   30       90    30  |██░░░░░░░░░░░░░░░███|       web: POST /pay #a
       10     90   90        0    90  |  ███████████████   |       └─ bank: charge #b

    """)
}

test "pages go by page time and then by kind, and --slowest applies to each" with scenarios {
  r1 = in_request("r1", [
    span_of("web", "a", "", 0, 10, "b"),
    span_of("mail", "b", "a", 20, 90, "send"),
  ])
  r2 = in_request("r2", [span_of("web", "a", "", 0, 20, "b")])
  r3 = in_request("r3", [span_of("web", "a", "", 0, 30, "a")])
  r4 = in_request("r4", [span_of("api", "a", "", 0, 30, "z")])
  r5 = in_request("r5", [span_of("db", "a", "x", 0, 30, "q")])
  r6 = in_request("r6", [span_of("web", "a", "", 5, 5, "ping")])

  expect_report("--by page --slowest 1 --width 10", r1 + r2 + r3 + r4 + r5 + r6, """
    7 spans in 6 requests of 5 pages
    Times are in ms. █ is own time, ░ is waiting for children, and · is a lost parent.

    === Page 1: api: z
    1 request, of 30 ms
    Critical path, mean of all and of the slowest 1:
      30 ms  100%  30 ms  100%  api: z

    Request r4: 30 ms, 1 span
    start  total  own  waiting  path  timeline      run  operation
        0     30   30        0    30  |██████████|       api: z #a

    === Page 2: db: q (below a lost parent)
    1 request, of 30 ms
    Lost parents cover 30 ms per request, which their callers may show as path time.
    Critical path, mean of all and of the slowest 1:
      30 ms  100%  30 ms  100%  db: q

    Request r5: 30 ms, 1 span
    start  total  own  waiting  path  timeline      run  operation
        0     30    ?        ?     0  |··········|       (lost parent #x)  [no plausible parent encloses all of its children]
        0     30   30        0    30  |██████████|       └─ db: q #a

    === Page 3: web: a
    1 request, of 30 ms
    Critical path, mean of all and of the slowest 1:
      30 ms  100%  30 ms  100%  web: a

    Request r3: 30 ms, 1 span
    start  total  own  waiting  path  timeline      run  operation
        0     30   30        0    30  |██████████|       web: a #a

    === Page 4: web: b
    2 requests, median 15 ms, slowest 20 ms
    Critical path, mean of all and of the slowest 1:
      15 ms  100%  20 ms  100%  web: b

    Request r2: 20 ms, 1 span
    start  total  own  waiting  path  timeline      run  operation
        0     20   20        0    20  |██████████|       web: b #a
    (1 waterfall not shown)

    === Page 5: web: ping
    1 request, of 0 ms

    Request r6: 0 ms, 1 span
    start  total  own  waiting  path  timeline      run  operation
        0      0    0        0     0  |█         |       web: ping #a

    """)
}

test "pages stay apart when the caller of their roots isn't recorded" with scenarios {
  cart = in_request("1", [
    span_of("web", "a", "p1", 0, 900, "GET /cart"),
    span_of("db", "b", "a", 100, 800, "query 7"),
  ])
  health = in_request("2", [span_of("web", "a", "p2", 0, 2, "GET /health")])

  expect_report("--by page --slowest 0", cart + health, """
    3 spans in 2 requests of 2 pages
    Times are in ms. █ is own time, ░ is waiting for children, and · is a lost parent.

    === Page 1: web: GET /cart (below a lost parent)
    1 request, of 900 ms
    Lost parents cover 900 ms per request, which their callers may show as path time.
    Critical path, mean of all and of the slowest 1:
      700 ms  78%  700 ms  78%  db: query ?
      200 ms  22%  200 ms  22%  web: GET /cart
    (1 waterfall not shown)

    === Page 2: web: GET /health (below a lost parent)
    1 request, of 2 ms
    Lost parents cover 2 ms per request, which their callers may show as path time.
    Critical path, mean of all and of the slowest 1:
      2 ms  100%  2 ms  100%  web: GET /health
    (1 waterfall not shown)

    """)
}

test "a page below a lost parent is apart from a recorded one, and after it in a tie"
    with scenarios {
  r1 = in_request("1", [span_of("web", "a", "p1", 0, 60, "GET /cart/7")])
  r2 = in_request("2", [
    span_of("db", "b", "p2", 20, 40, "query"),
    span_of("web", "a", "p2", 0, 10, "GET /cart/8"),
  ])
  r3 = in_request("3", [span_of("web", "a", "", 0, 100, "GET /cart/9")])
  r4 = in_request("4", [span_of("api", "a", "p4", 0, 100, "GET /stock")])

  expect_report("--by page --slowest 0", r1 + r2 + r3 + r4, """
    5 spans in 4 requests of 3 pages
    Times are in ms. █ is own time, ░ is waiting for children, and · is a lost parent.

    === Page 1: api: GET /stock (below a lost parent)
    1 request, of 100 ms
    Lost parents cover 100 ms per request, which their callers may show as path time.
    Critical path, mean of all and of the slowest 1:
      100 ms  100%  100 ms  100%  api: GET /stock
    (1 waterfall not shown)

    === Page 2: web: GET /cart/?
    1 request, of 100 ms
    Critical path, mean of all and of the slowest 1:
      100 ms  100%  100 ms  100%  web: GET /cart/?
    (1 waterfall not shown)

    === Page 3: web: GET /cart/? (below a lost parent)
    2 requests, median 50 ms, slowest 60 ms
    Lost parents cover 50 ms per request, which their callers may show as path time.
    Critical path, mean of all and of the slowest 1:
      35 ms  70%  60 ms  100%  web: GET /cart/?
      10 ms  20%   0 ms    0%  db: query
       5 ms  10%   0 ms    0%  (lost parent)
    (2 waterfalls not shown)

    """)
}
