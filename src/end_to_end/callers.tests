// Which orphans are adopted with --caller.
import server/scenarios { run_command }
import ../main { with_tool }
import ../samples { in_request, span_of }
import ./helpers { expect_report, lines_of }

test "--caller has an orphan adopted, and moves no span whose parent was recorded" with scenarios {
  r1 = in_request("r1", [
    span_of("web", "a", "", 0, 100, "GET /cart/7"),
    span_of("cart", "b", "a", 10, 90, "load"),
    span_of("db", "c", "x", 20, 50, "item 1"),
    span_of("db", "d", "a", 90, 95, "log"),
  ])

  expect_report("--caller db=cart --width 20", r1, """
    4 spans in 1 request of 1 shape
    Times are in ms. █ is own time, ░ is waiting for children, and · is a lost parent.

    === Shape 1: web: GET /cart/?
    1 request, of 100 ms
    Most own time:
      50 ms  50%  cart: load
      30 ms  30%  db: item ?
      15 ms  15%  web: GET /cart/?

    Request r1: 100 ms, 4 spans
    start  total  own  waiting  timeline                run  operation
        0    100   15       85  |██░░░░░░░░░░░░░░░░░█|       web: GET /cart/7 #a
       10     80   50       30  |  ██░░░░░░████████  |       ├─ cart: load #b
       20     30   30        0  |    ██████          |       │  └─ db: item 1 #c  [adopted: its parent #x was lost]
       90      5    5        0  |                  █ |       └─ db: log #d

    """)
}

test "an orphan that its caller adopts counts for runs and the critical path" with scenarios {
  r1 = in_request("r1", [
    span_of("web", "a", "", 0, 100, "GET /cart/7"),
    span_of("cart", "b", "a", 10, 90, "load"),
    span_of("db", "c", "b", 20, 30, "item 1"),
    span_of("db", "d", "x", 30, 50, "item 2"),
    span_of("db", "e", "b", 55, 70, "item 3"),
  ])

  expect_report("--caller db=cart --by page --width 20", r1, """
    5 spans in 1 request of 1 page
    Times are in ms. █ is own time, ░ is waiting for children, and · is a lost parent.

    === Page 1: web: GET /cart/?
    1 request, of 100 ms
    Critical path, mean of all and of the slowest 1:
      45 ms  45%  45 ms  45%  db: item ?
      35 ms  35%  35 ms  35%  cart: load
      20 ms  20%  20 ms  20%  web: GET /cart/?
    Batching on the path might save:
      25 ms  25 ms  up to 3 in a row  in 1 request  db: item ?

    Request r1: 100 ms, 5 spans
    start  total  own  waiting  path  timeline                run  operation
        0    100   20       80    20  |██░░░░░░░░░░░░░░░░██|       web: GET /cart/7 #a
       10     80   35       45    35  |  ██░░░░░░█░░░████  |       └─ cart: load #b
       20     10   10        0    10  |    ██              |  »1      ├─ db: item 1 #c
       30     20   20        0    20  |      ████          |  »1      ├─ db: item 2 #d  [adopted: its parent #x was lost]
       55     15   15        0    15  |           ███      |  »1      └─ db: item 3 #e
    »1: 3 calls in a row took 45 ms, and one batch might save 25 ms: db: item ?

    """)
}

test "--caller matches a service exactly, and holds even if the caller has no span" with scenarios {
  r1 = in_request("r1", [
    span_of("web", "a", "", 0, 100, "GET /cart/7"),
    span_of("db", "c", "x", 20, 50, "item 1"),
  ])
  r2 = in_request("r2", [
    span_of("web", "a", "", 0, 100, "GET /cart/7"),
    span_of("DB", "c", "x", 20, 50, "item 1"),
  ])

  expect_report("--caller db=cart --width 20", r1 + r2, """
    4 spans in 2 requests of 2 shapes
    Times are in ms. █ is own time, ░ is waiting for children, and · is a lost parent.

    === Shape 1: web: GET /cart/?
    1 request, of 100 ms
    Lost parents cover 30 ms, which their callers may show as own time.
    Most own time:
      100 ms  77%  web: GET /cart/?
       30 ms  23%  db: item ?

    Request r1: 100 ms, 2 spans
    start  total  own  waiting  timeline                run  operation
        0    100  100        0  |████████████████████|       web: GET /cart/7 #a
       20     30    ?        ?  |    ······          |       (lost parent #x)  [no plausible parent encloses all of its children]
       20     30   30        0  |    ██████          |       └─ db: item 1 #c

    === Shape 2: web: GET /cart/?
    1 request, of 100 ms
    Most own time:
      70 ms  70%  web: GET /cart/?
      30 ms  30%  DB: item ?

    Request r2: 100 ms, 2 spans
    start  total  own  waiting  timeline                run  operation
        0    100   70       30  |████░░░░░░██████████|       web: GET /cart/7 #a
       20     30   30        0  |    ██████          |       └─ DB: item 1 #c  [adopted: its parent #x was lost]

    """)
}

test "--caller may be given for several services, and never splits siblings" with scenarios {
  r1 = in_request("r1", [
    span_of("web", "a", "", 0, 100, "GET /cart/7"),
    span_of("cart", "b", "a", 10, 90, "load"),
    span_of("db", "c", "x", 20, 40, "item 1"),
    span_of("cart", "d", "x", 50, 60, "total"),
  ])
  r2 = in_request("r2", [
    span_of("web", "a", "", 0, 100, "GET /cart/7"),
    span_of("cart", "b", "a", 10, 90, "load"),
    span_of("db", "c", "x", 20, 40, "item 1"),
    span_of("mail", "d", "x", 50, 60, "send"),
  ])

  expect_report("--caller db=cart --caller cart=cart --caller mail=a=b --width 20", r1 + r2, """
    8 spans in 2 requests of 2 shapes
    Times are in ms. █ is own time, ░ is waiting for children, and · is a lost parent.

    === Shape 1: web: GET /cart/?
    1 request, of 100 ms
    Most own time:
      50 ms  50%  cart: load
      20 ms  20%  db: item ?
      20 ms  20%  web: GET /cart/?

    Request r1: 100 ms, 4 spans
    start  total  own  waiting  timeline                run  operation
        0    100   20       80  |██░░░░░░░░░░░░░░░░██|       web: GET /cart/7 #a
       10     80   50       30  |  ██░░░░██░░██████  |       └─ cart: load #b
       20     20   20        0  |    ████            |          ├─ db: item 1 #c  [adopted: its parent #x was lost]
       50     10   10        0  |          ██        |          └─ cart: total #d  [adopted: its parent #x was lost]

    === Shape 2: web: GET /cart/?
    1 request, of 100 ms
    Lost parents cover 40 ms, which their callers may show as own time.
    Most own time:
      80 ms  62%  cart: load
      20 ms  15%  db: item ?
      20 ms  15%  web: GET /cart/?

    Request r2: 100 ms, 4 spans
    start  total  own  waiting  timeline                run  operation
        0    100   20       80  |██░░░░░░░░░░░░░░░░██|       web: GET /cart/7 #a
       10     80   80        0  |  ████████████████  |       └─ cart: load #b
       20     40    ?        ?  |    ········        |       (lost parent #x)  [no plausible parent encloses all of its children]
       20     20   20        0  |    ████            |       ├─ db: item 1 #c
       50     10   10        0  |          ██        |       └─ mail: send #d

    """)
}

test "--caller is split at its first =, and works with the other options" with scenarios {
  spans = [
    span_of("web", "a", "", 0, 100, "GET /"),
    span_of("x=y", "b", "a", 10, 90, "load"),
    span_of("db", "c", "lost", 20, 50, "query"),
  ]
  input = lines_of(spans + in_request("other", spans))
  options = "--by {each("shape", "page")} --request t --slowest 1 --unit us --min-run 2 --width 9"
  with_tool(() => {
    result = run_command("--caller db=x=y {options} -", input)
    expect (result.exit_code, result.stdout.count("#c  [adopted")) == (0, 1)
  })
}

test "an orphan inside nested spans of its caller stays below a placeholder" with scenarios {
  r = in_request("r", [
    span_of("web", "a", "", 0, 100, "GET /cart/7"),
    span_of("cart", "b", "a", 5, 95, "handle"),
    span_of("cart", "c", "b", 10, 90, "load"),
    span_of("db", "d", "x", 20, 80, "query"),
  ])

  expect_report("--caller db=cart --by page --width 10", r, """
    4 spans in 1 request of 1 page
    Times are in ms. █ is own time, ░ is waiting for children, and · is a lost parent.

    === Page 1: web: GET /cart/?
    1 request, of 100 ms
    Lost parents cover 60 ms per request, which their callers may show as path time.
    Critical path, mean of all and of the slowest 1:
      80 ms  80%  80 ms  80%  cart: load
      10 ms  10%  10 ms  10%  cart: handle
      10 ms  10%  10 ms  10%  web: GET /cart/?

    Request r: 100 ms, 4 spans
    start  total  own  waiting  path  timeline      run  operation
        0    100   10       90    10  |█░░░░░░░░█|       web: GET /cart/7 #a
        5     90   10       80    10  | ░░░░░░░░█|       └─ cart: handle #b
       10     80   80        0    80  | ████████ |          └─ cart: load #c
       20     60    ?        ?        |  ······  |       (lost parent #x)  [more than one plausible parent]
       20     60   60        0        |  ██████  |       └─ db: query #d

    """)
}
