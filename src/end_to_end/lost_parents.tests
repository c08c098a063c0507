// Placeholders, their order, and the time that a summary says they cover.
import server/scenarios
import ../interval { Interval }
import ../samples { in_request, span_of }
import ../span { Span }
import ./helpers { expect_report }

test "a summary warns that a handler's own time may be a lost parent's" with scenarios {
  spans = [
    span_of("web", "a", "", 0, 100, "GET /"),
    span_of("web", "b", "a", 1, 99, "handler"),
    span_of("db", "q", "x", 5, 95, "query"),
  ]
  expect_report("--width 20", in_request("r", spans), """
    3 spans in 1 request of 1 shape
    Times are in ms. █ is own time, ░ is waiting for children, and · is a lost parent.

    === Shape 1: web: GET /
    1 request, of 100 ms
    Lost parents cover 90 ms, which their callers may show as own time.
    Most own time:
      98 ms  52%  web: handler
      90 ms  47%  db: query
       2 ms   1%  web: GET /

    Request r: 100 ms, 3 spans
    start  total  own  waiting  timeline                run  operation
        0    100    2       98  |░░░░░░░░░░░░░░░░░░░░|       web: GET / #a
        1     98   98        0  |████████████████████|       └─ web: handler #b
        5     90    ?        ?  | ·················· |       (lost parent #x)  [more than one plausible parent]
        5     90   90        0  | ██████████████████ |       └─ db: query #q

    """)
}

test "overlapping lost parents count once, and adopted orphans not at all" with scenarios {
  r1 = in_request("r1", [
    span_of("web", "a", "", 0, 100, "GET /"),
    span_of("web", "b", "a", 1, 99, "handler"),
    span_of("db", "c", "x", 10, 20, "query"),
    span_of("db", "d", "x", 30, 50, "query"),
    span_of("db", "e", "y", 45, 70, "query"),
  ])
  r2 = in_request("r2", [
    span_of("web", "a", "", 0, 80, "GET /"),
    span_of("web", "b", "a", 1, 79, "handler"),
    Span {
      ..span_of("db", "c", "x", 0, 0, "query"),
      time: Interval { start: 10_000, end: 22_500 },
    },
  ])
  r3 = in_request("r3", [
    span_of("web", "a", "", 0, 50, "GET /"),
    span_of("db", "c", "x", 10, 30, "query"),
  ])

  expect_report("--slowest 0", r1 + r2 + r3, """
    10 spans in 3 requests of 2 shapes
    Times are in ms. █ is own time, ░ is waiting for children, and · is a lost parent.

    === Shape 1: web: GET /
    2 requests, median 90 ms, slowest 100 ms
    Lost parents cover 72.5 ms, which their callers may show as own time.
    Most own time:
       176 ms  71%  web: handler
      67.5 ms  27%  db: query
         4 ms   2%  web: GET /
    (2 waterfalls not shown)

    === Shape 2: web: GET /
    1 request, of 50 ms
    Most own time:
      30 ms  60%  web: GET /
      20 ms  40%  db: query
    (1 waterfall not shown)

    """)
}

test "a page warns of lost parents, and a placeholder can be an entry" with scenarios {
  r1 = in_request("r1", [
    span_of("web", "a", "", 0, 100, "POST /pay"),
    span_of("bank", "b", "a", 10, 60, "charge"),
    span_of("db", "c", "x", 20, 50, "card"),
  ])
  r2 = in_request("r2", [
    span_of("web", "a", "", 0, 80, "POST /pay"),
    span_of("bank", "b", "x", 10, 70, "charge"),
  ])
  r3 = in_request("r3", [
    span_of("auth", "b", "a", 0, 10, "check"),
    span_of("bank", "c", "a", 15, 50, "charge"),
  ])

  expect_report("--by page --width 20", r1 + r2 + r3, """
    7 spans in 3 requests of 2 pages
    Times are in ms. █ is own time, ░ is waiting for children, and · is a lost parent.

    === Page 1: web: POST /pay
    2 requests, median 90 ms, slowest 100 ms
    Lost parents cover 15 ms per request, which their callers may show as path time.
    Critical path, mean of all and of the slowest 1:
      55 ms  61%  50 ms  50%  bank: charge
      35 ms  39%  50 ms  50%  web: POST /pay

    Request r1: 100 ms, 3 spans
    start  total  own  waiting  path  timeline                run  operation
        0    100   50       50    50  |██░░░░░░░░░░████████|       web: POST /pay #a
       10     50   50        0    50  |  ██████████        |       └─ bank: charge #b
       20     30    ?        ?        |    ······          |       (lost parent #x)  [more than one plausible parent]
       20     30   30        0        |    ██████          |       └─ db: card #c

    Request r2: 80 ms, 2 spans
    start  total  own  waiting  path  timeline                run  operation
        0     80   20       60    20  |███░░░░░░░░░░░░░░███|       web: POST /pay #a
       10     60   60        0    60  |   ███████████████  |       └─ bank: charge #b  [adopted: its parent #x was lost]

    === Page 2: auth: check (below a lost parent)
    1 request, of 50 ms
    Lost parents cover 50 ms per request, which their callers may show as path time.
    Critical path, mean of all and of the slowest 1:
      35 ms  70%  35 ms  70%  bank: charge
      10 ms  20%  10 ms  20%  auth: check
       5 ms  10%   5 ms  10%  (lost parent)

    Request r3: 50 ms, 2 spans
    start  total  own  waiting  path  timeline                run  operation
        0     50    ?        ?     5  |····················|       (lost parent #a)  [no plausible parent encloses all of its children]
        0     10   10        0    10  |████                |       ├─ auth: check #b
       15     35   35        0    35  |      ██████████████|       └─ bank: charge #c

    """)
}

test "a page counts lost parents within its entries, and warns even of 0 ms" with scenarios {
  r1 = in_request("r1", [
    span_of("web", "a", "", 0, 100, "GET /cart/7"),
    span_of("mail", "b", "x", 80, 300, "send"),
  ])
  r2 = in_request("r2", [span_of("web", "a", "", 0, 60, "GET /cart/8")])
  r3 = in_request("r3", [
    span_of("web", "a", "", 0, 50, "POST /pay"),
    span_of("mail", "b", "x", 70, 400, "send"),
  ])

  expect_report("--by page --slowest 0", r1 + r2 + r3, """
    5 spans in 3 requests of 2 pages
    Times are in ms. █ is own time, ░ is waiting for children, and · is a lost parent.

    === Page 1: web: GET /cart/?
    2 requests, median 80 ms, slowest 100 ms
    Lost parents cover 10 ms per request, which their callers may show as path time.
    Critical path, mean of all and of the slowest 1:
      80 ms  100%  100 ms  100%  web: GET /cart/?
    (2 waterfalls not shown)

    === Page 2: web: POST /pay
    1 request, of 50 ms
    Lost parents cover 0 ms per request, which their callers may show as path time.
    Critical path, mean of all and of the slowest 1:
      50 ms  100%  50 ms  100%  web: POST /pay
    (1 waterfall not shown)

    """)
}

test "placeholders with the same times follow the roots, by their ids as text" with scenarios {
  spans = [
    span_of("web", "r", "", 0, 5, "GET /"),
    span_of("db", "a", "9", 10, 40, "read"),
    span_of("db", "b", "9", 100, 200, "write"),
    span_of("cache", "c", "10", 10, 20, "get"),
    span_of("cache", "d", "10", 180, 200, "put"),
  ]

  expect_report("--width 10", spans, """
    5 spans in 1 request of 1 shape
    Times are in ms. █ is own time, ░ is waiting for children, and · is a lost parent.

    === Shape 1: web: GET /
    1 request, of 200 ms
    Lost parents cover 190 ms, which their callers may show as own time.
    Most own time:
      100 ms  61%  db: write
       30 ms  18%  db: read
       20 ms  12%  cache: put

    Request t: 200 ms, 5 spans
    start  total  own  waiting  timeline      run  operation
        0      5    5        0  |█         |       web: GET / #r
       10    190    ?        ?  | ·········|       (lost parent #10)  [no plausible parent encloses all of its children]
       10     10   10        0  |█         |       ├─ cache: get #c
      180     20   20        0  |         █|       └─ cache: put #d
       10    190    ?        ?  | ·········|       (lost parent #9)  [no plausible parent encloses all of its children]
       10     30   30        0  | █        |       ├─ db: read #a
      100    100  100        0  |     █████|       └─ db: write #b

    """)
}

test "of two placeholders that start together, the longer gives the page time" with scenarios {
  spans = [
    span_of("auth", "a", "x", 0, 10, "check"),
    span_of("cart", "b", "x", 30, 500, "load"),
    span_of("db", "c", "y", 0, 20, "query"),
  ]

  expect_report("--by page --width 10", spans, """
    3 spans in 1 request of 1 page
    Times are in ms. █ is own time, ░ is waiting for children, and · is a lost parent.

    === Page 1: auth: check (below a lost parent)
    1 request, of 500 ms
    Lost parents cover 500 ms per request, which their callers may show as path time.
    Critical path, mean of all and of the slowest 1:
      470 ms  94%  470 ms  94%  cart: load
       20 ms   4%   20 ms   4%  (lost parent)
       10 ms   2%   10 ms   2%  auth: check

    Request t: 500 ms, 3 spans
    start  total  own  waiting  path  timeline      run  operation
        0    500    ?        ?    20  |··········|       (lost parent #x)  [no plausible parent encloses all of its children]
        0     10   10        0    10  |█         |       ├─ auth: check #a
       30    470  470        0   470  | █████████|       └─ cart: load #b
        0     20    ?        ?        |·         |       (lost parent #y)  [no plausible parent encloses all of its children]
        0     20   20        0        |█         |       └─ db: query #c

    """)
}

test "a recorded loop is cut, and adoptions that would make one are refused" with scenarios {
  r1 = in_request("r1", [
    span_of("web", "a", "b", 0, 100, "ping"),
    span_of("web", "b", "a", 20, 60, "pong"),
  ])
  r2 = in_request("r2", [
    span_of("web", "o", "x", 0, 50, "left"),
    span_of("web", "p", "y", 0, 50, "right"),
  ])

  expect_report("--width 10", r1 + r2, """
    4 spans in 2 requests of 2 shapes
    Times are in ms. █ is own time, ░ is waiting for children, and · is a lost parent.

    === Shape 1: web: ping
    1 request, of 100 ms
    Most own time:
      60 ms  60%  web: ping
      40 ms  40%  web: pong

    Request r1: 100 ms, 2 spans
    start  total  own  waiting  timeline      run  operation
        0    100   60       40  |██░░░░████|       web: ping #a  [cut from #b to break a loop]
       20     40   40        0  |  ████    |       └─ web: pong #b

    === Shape 2: web: left
    1 request, of 50 ms
    Lost parents cover 50 ms, which their callers may show as own time.
    Most own time:
      50 ms  50%  web: left
      50 ms  50%  web: right

    Request r2: 50 ms, 2 spans
    start  total  own  waiting  timeline      run  operation
        0     50    ?        ?  |··········|       (lost parent #x)  [adopting its children would make a loop]
        0     50   50        0  |██████████|       └─ web: left #o
        0     50    ?        ?  |··········|       (lost parent #y)  [adopting its children would make a loop]
        0     50   50        0  |██████████|       └─ web: right #p

    """)
}
