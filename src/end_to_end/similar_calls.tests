// Which names are one kind of call, in pages, shapes and runs.
import server/scenarios { run_command }
import ../main { with_tool }
import ../samples { in_request, span_of }
import ../span { Span }
import ./helpers { expect_report, lines_of }

test "a list and its items are two pages, even with a query string" with scenarios {
  list = in_request("1", [span_of("web", "a", "", 0, 900, "GET /products/?lang=en")])
  item = in_request("2", [span_of("web", "a", "", 0, 20, "GET /products/42?lang=en")])
  with_run = in_request("3", [
    span_of("web", "r", "", 0, 100, "GET /products/7?lang=en"),
    span_of("db", "c0", "r", 0, 30, "SELECT a IN (?, ?)"),
    span_of("db", "c1", "r", 30, 60, "SELECT a IN (?1, ?2)"),
    span_of("db", "c2", "r", 60, 90, "SELECT a IN (1, 2, 3)"),
  ])

  expect_report("--by page --slowest 0", list + item + with_run, """
    6 spans in 3 requests of 2 pages
    Times are in ms. █ is own time, ░ is waiting for children, and · is a lost parent.

    === Page 1: web: GET /products/?lang=en
    1 request, of 900 ms
    Critical path, mean of all and of the slowest 1:
      900 ms  100%  900 ms  100%  web: GET /products/?lang=en
    (1 waterfall not shown)

    === Page 2: web: GET /products/??lang=en
    2 requests, median 60 ms, slowest 100 ms
    Critical path, mean of all and of the slowest 1:
      45 ms  75%  90 ms  90%  db: SELECT a IN (?)
      15 ms  25%  10 ms  10%  web: GET /products/??lang=en
    Batching on the path might save:
      30 ms  60 ms  up to 3 in a row  in 1 request  db: SELECT a IN (?)
    (2 waterfalls not shown)

    """)
}

test "a list and its items with a query string are apart in shapes and runs too" with scenarios {
  names: List<Text> = ["GET /p/1?lang=en", "GET /p/?lang=en", "GET /p/2?lang=en"]
  requests =
    List.filled_by(3, at => Span { ..span_of("web", "a", "", 0, 9, names[at]), trace: "{at}" })
  calls = List.filled_by(3, at => span_of("web", "{at}", "a", at, at + 1, names[at]))
  with_tool(() => {
    expect run_command("", input: lines_of(requests)).stdout
      .starts_with("3 spans in 3 requests of 2 shapes")

    input = lines_of(calls + [span_of("web", "a", "", 0, 9, "GET /")])
    expect run_command("--min-run 2", input).stdout.contains("»1: 2 calls in a row")
  })
}

test "an accented letter after a quote neither loses a run nor invents one" with scenarios {
  tags = in_request("1", [
    span_of("web", "r", "", 0, 100, "GET /tags"),
    span_of("db", "c0", "r", 0, 30, "SELECT tag = 'hiver'"),
    span_of("db", "c1", "r", 30, 60, `SELECT tag = 'l\'été'`),
    span_of("db", "c2", "r", 60, 90, "SELECT tag = 'automne'"),
  ])

  city = in_request("2", [
    span_of("web", "r", "", 0, 95, "GET /city"),
    span_of("db", "c0", "r", 0, 30, "/* '90s */ SELECT a WHERE city = 'Évry'"),
    span_of("db", "c1", "r", 30, 60, "/* '90s */ DELETE b WHERE city = 'Évry'"),
    span_of("db", "c2", "r", 60, 90, "/* '90s */ UPDATE c WHERE city = 'Évry'"),
  ])

  expect_report("--slowest 0", tags + city, """
    8 spans in 2 requests of 2 shapes
    Times are in ms. █ is own time, ░ is waiting for children, and · is a lost parent.

    === Shape 1: web: GET /tags
    1 request, of 100 ms
    Most own time:
      90 ms  90%  db: SELECT tag = ?
      10 ms  10%  web: GET /tags
    Batching might save:
      60 ms  up to 3 in a row  in 1 request  db: SELECT tag = ?
    (1 waterfall not shown)

    === Shape 2: web: GET /city
    1 request, of 95 ms
    Most own time:
      30 ms  32%  db: /* '90s */ DELETE b WHERE city = ?
      30 ms  32%  db: /* '90s */ SELECT a WHERE city = ?
      30 ms  32%  db: /* '90s */ UPDATE c WHERE city = ?
    (1 waterfall not shown)

    """)
}

test "values of every sort are similar, and calls that overlap end a run" with scenarios {
  r = in_request("r", [
    span_of("web", "a", "", 0, 100, "GET /cart/7"),
    span_of("db", "c0", "a", 0, 10, "get 5f3a9c01"),
    span_of("db", "c1", "a", 10, 30, "get 123e4567-e89b-12d3-a456-426614174000"),
    span_of("db", "c2", "a", 30, 50, "get 0x1f"),
    span_of("db", "c3", "a", 40, 60, "get 7"),
    span_of("db", "c4", "a", 60, 70, "get -1.5"),
    span_of("db", "c5", "a", 70, 100, "get 'x'"),
  ])

  expect_report("--min-run 2 --width 10", r, """
    7 spans in 1 request of 1 shape
    Times are in ms. █ is own time, ░ is waiting for children, and · is a lost parent.

    === Shape 1: web: GET /cart/?
    1 request, of 100 ms
    Most own time:
      110 ms  100%  db: get ?
    Batching might save:
      20 ms  up to 2 in a row  in 1 request  db: get ?

    Request r: 100 ms, 7 spans
    start  total  own  waiting  timeline      run  operation
        0    100    0      100  |░░░░░░░░░░|       web: GET /cart/7 #a
        0     10   10        0  |█         |  »1   ├─ db: get 5f3a9c01 #c0
       10     20   20        0  | ██       |  »1   ├─ db: get 123e4567-e89b-12d3-a456-426614174000 #c1
       30     20   20        0  |   ██     |       ├─ db: get 0x1f #c2
       40     20   20        0  |    ██    |       ├─ db: get 7 #c3
       60     10   10        0  |      █   |  »2   ├─ db: get -1.5 #c4
       70     30   30        0  |       ███|  »2   └─ db: get 'x' #c5
    »1: 2 calls in a row took 30 ms, and one batch might save 10 ms: db: get ?
    »2: 2 calls in a row took 40 ms, and one batch might save 10 ms: db: get ?

    """)
}
