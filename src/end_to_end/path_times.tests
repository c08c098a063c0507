// What --by page says that a page waited for, and what batching on its path might save.
import server/scenarios
import ../interval { Interval }
import ../samples { in_request, span_of }
import ../span { Span }
import ./helpers { expect_report }

test "the path cuts children to their parents, and skips those that overlap" with scenarios {
  r1 = in_request("r1", [
    span_of("web", "a", "", 0, 100, "GET /"),
    span_of("s", "b", "a", -10, 10, "early"),
    span_of("s", "c", "a", 10, 41, "overlap"),
    span_of("s", "d", "a", 40, 80, "long"),
    span_of("s", "e", "a", 50, 80, "short"),
    span_of("db", "f", "d", 70, 95, "inner"),
    span_of("s", "g", "a", 85, 85, "mark"),
    span_of("mail", "h", "a", 90, 190, "send"),
    span_of("mail", "i", "h", 90, 120, "connect"),
    span_of("mail", "j", "h", 120, 180, "write"),
    span_of("job", "k", "", 150, 190, "later"),
  ])

  expect_report("--by page --width 20", r1, """
    11 spans in 1 request of 1 page
    Times are in ms. █ is own time, ░ is waiting for children, and · is a lost parent.

    === Page 1: web: GET /
    1 request, of 100 ms
    Critical path, mean of all and of the slowest 1:
      40 ms  40%  40 ms  40%  web: GET /
      30 ms  30%  30 ms  30%  s: long
      10 ms  10%  10 ms  10%  db: inner
      10 ms  10%  10 ms  10%  mail: connect
      10 ms  10%  10 ms  10%  s: early

    Request r1: 200 ms, 11 spans
    start  total  own  waiting  path  timeline                run  operation
       10    100   10       90    40  | ░░░░░░░░█░         |       web: GET / #a
        0     20   20        0    10  |██                  |       ├─ s: early #b  [runs outside its parent]
       20     31   31        0        |  ███               |       ├─ s: overlap #c
       50     40   30       10    30  |     ███░           |       ├─ s: long #d
       80     25   25        0    10  |        ███         |       │  └─ db: inner #f  [runs outside its parent]
       60     30   30        0        |      ███           |       ├─ s: short #e
       95      0    0        0        |         █          |       ├─ s: mark #g
      100    100   10       90     0  |          ░░░░░░░░░█|       └─ mail: send #h  [runs outside its parent]
      100     30   30        0    10  |          ███       |          ├─ mail: connect #i
      130     60   60        0        |             ██████ |          └─ mail: write #j
      160     40   40        0        |                ████|       job: later #k

    """)
}

test "a page lists what its slowest tenth waited for, and adds up the small kinds" with scenarios {
  log = Span {
    ..span_of("log", "c", "a", 0, 0, "write"),
    time: Interval { start: 61_000, end: 61_500 },
  }

  var spans = in_request("r00", [
    span_of("db", "d", "a", 70, 270, "retry"),
    span_of("dns", "e", "a", 270, 275, "find"),
  ])
    + in_request("r02", [span_of("cache", "d", "a", 70, 170, "fill")])
    + in_request("r03", [span_of("auth", "d", "a", 70, 80, "renew")])
  for n, end in [300, 200, 200, 100, 100, 100, 100, 100, 100, 100, 100] {
    root = span_of("web", "a", "", 0, end, "GET /item/{n}")
    spans += in_request("r{n.zero_pad(2)}", [root, span_of("db", "b", "a", 1, 61, "read"), log])
  }

  expect_report("--by page --slowest 0", spans, """
    37 spans in 11 requests of 1 page
    Times are in ms. █ is own time, ░ is waiting for children, and · is a lost parent.

    === Page 1: web: GET /item/?
    11 requests, median 100 ms, slowest 300 ms
    Critical path, mean of all and of the slowest 2:
          60 ms  44%   60 ms  24%  db: read
      47.227 ms  35%   87 ms  35%  web: GET /item/?
      18.181 ms  13%  100 ms  40%  db: retry
        9.09 ms   7%    0 ms   0%  cache: fill
       0.454 ms   0%  2.5 ms   1%  dns: find
       1.409 ms   1%  0.5 ms   0%  (others)
    (11 waterfalls not shown)

    """)
}

test "batching counts only the calls that are on the path uncut" with scenarios {
  r1 = in_request("r1", [
    span_of("web", "a", "", 0, 100, "GET /list"),
    span_of("ads", "b", "a", 0, 40, "pick"),
    span_of("ads", "b0", "b", 0, 10, "bid 0"),
    span_of("ads", "b1", "b", 10, 20, "bid 1"),
    span_of("ads", "b2", "b", 20, 30, "bid 2"),
    span_of("list", "c", "a", 0, 100, "load"),
    span_of("db", "c0", "c", 10, 30, "row 0"),
    span_of("db", "c1", "c", 30, 55, "row 1"),
    span_of("db", "c2", "c", 60, 90, "row 2"),
    span_of("db", "c3", "c", 90, 150, "row 3"),
  ])
  r2 = in_request("r2", [
    span_of("web", "a", "", 0, 50, "GET /list"),
    span_of("db", "c0", "a", 0, 20, "row 0"),
    span_of("db", "c1", "a", 20, 40, "row 1"),
    span_of("db", "c2", "a", 40, 200, "row 2"),
  ])

  expect_report("--by page --width 20", r1 + r2, """
    14 spans in 2 requests of 1 page
    Times are in ms. █ is own time, ░ is waiting for children, and · is a lost parent.

    === Page 1: web: GET /list
    2 requests, median 75 ms, slowest 100 ms
    Critical path, mean of all and of the slowest 1:
      67.5 ms  90%  85 ms  85%  db: row ?
       7.5 ms  10%  15 ms  15%  list: load
    Batching on the path might save:
      22.5 ms  45 ms  up to 3 in a row  in 1 request  db: row ?

    Request r1: 150 ms, 10 spans
    start  total  own  waiting  path  timeline                run  operation
        0    100    0      100     0  |░░░░░░░░░░░░░       |       web: GET /list #a
        0    100   15       85    15  |█░░░░░░█░░░░░       |       ├─ list: load #c
       10     20   20        0    20  | ███                |  »1   │  ├─ db: row 0 #c0
       30     25   25        0    25  |    ███             |  »1   │  ├─ db: row 1 #c1
       60     30   30        0    30  |        ████        |  »1   │  ├─ db: row 2 #c2
       90     60   60        0    10  |            ████████|  »1   │  └─ db: row 3 #c3  [runs outside its parent]
        0     40   10       30        |░░░░█               |       └─ ads: pick #b
        0     10   10        0        |█                   |  »2      ├─ ads: bid 0 #b0
       10     10   10        0        | ██                 |  »2      ├─ ads: bid 1 #b1
       20     10   10        0        |   █                |  »2      └─ ads: bid 2 #b2
    »1: 4 calls in a row took 135 ms, and one batch might save 75 ms: db: row ?
    »2: 3 calls in a row took 30 ms, and one batch might save 20 ms: ads: bid ?

    Request r2: 200 ms, 4 spans
    start  total  own  waiting  path  timeline                run  operation
        0     50    0       50     0  |░░░░░               |       web: GET /list #a
        0     20   20        0    20  |██                  |  »1   ├─ db: row 0 #c0
       20     20   20        0    20  |  ██                |  »1   ├─ db: row 1 #c1
       40    160  160        0    10  |    ████████████████|  »1   └─ db: row 2 #c2  [runs outside its parent]
    »1: 3 calls in a row took 200 ms, and one batch might save 40 ms: db: row ?

    """)
}
