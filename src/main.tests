// These tests run the real main on a simulated machine.
import server/scenarios { CommandResult, run_command, start_command, write_file }
import ./end_to_end/helpers { expect_report, line_of, lines_of }
import ./interval { Interval }
import ./samples { Sketch, in_request, span_of }
import ./span { Span }

pub const web_spans = """
  \{"trace":"t1","id":"a","service":"web","name":"GET /cart","start":0,"end":100}

  """

pub const db_spans = """
  \{"trace":"t1","id":"b","parent":"a","service":"db","name":"SELECT 1","start":10,"end":60}

  """

// Runs a scene on a machine that has the tool, and the files "web" and "db" with those spans.
pub fn with_tool(scene: fn()) {
  scenarios.run(main, autostart: false, files: [("web", web_spans), ("db", db_spans)], scene)
}

test "spans are gathered from files and standard input" with scenarios {
  with_tool(() => {
    expected = CommandResult { stdout: run_command("web db").stdout }
    expect expected.stdout.contains("Request t1: 100 ms, 2 spans")
    expect run_command("web db") == expected
    expect run_command("db -", input: web_spans) == expected
    expect run_command("", input: "{web_spans}\r\n  \n{db_spans}") == expected
  })
}

test "--request picks one request" with scenarios {
  with_tool(() => {
    expect run_command("web - db --request t1", input: web_spans.replace("t1", "t2"))
      == run_command("web db")
    expect run_command("web --request t2")
      == CommandResult { exit_code: 2, stderr: "spantree: no span has the trace t2\n" }
  })
}

test "--slowest limits the waterfalls, but not the summary" with scenarios {
  with_tool(() => {
    slower = web_spans.replace("t1", "t2").replace("100", "300")
    expect run_command("web - --slowest 1 --width 8", input: slower).stdout == """
      2 spans in 2 requests of 1 shape
      Times are in ms. █ is own time, ░ is waiting for children, and · is a lost parent.

      === Shape 1: web: GET /cart
      2 requests, median 200 ms, slowest 300 ms
      Most own time:
        400 ms  100%  web: GET /cart

      Request t2: 300 ms, 1 span
      start  total  own  waiting  timeline    run  operation
          0    300  300        0  |████████|       web: GET /cart #a
      (1 waterfall not shown)

      """
  })
}

test "bars have 40 columns unless --width says otherwise" with scenarios {
  with_tool(() => {
    expect run_command("web").stdout.contains("|{"█".repeat(40)}|")
  })
}

test "--unit says what the times count" with scenarios {
  with_tool(() => {
    expect run_command("web --unit s").stdout.contains("Request t1: 100,000 ms")
    expect run_command("web --unit us").stdout.contains("Request t1: 0.1 ms")
  })
}

test "--min-run sets the shortest run, and it's only in color on a terminal" with scenarios {
  with_tool(() => {
    second = db_spans.replace(`"b"`, `"c"`).replace("60", "70").replace("10", "60")
    write_file("more", second)
    expect not run_command("web db more").stdout.contains("»")

    piped = run_command("web db more --min-run 2").stdout
    expect piped.contains("»1: 2 calls in a row took 60 ms") and not piped.contains("\u{1b}")
    expect run_command("TERM=xterm web db more --min-run 2", has_terminal: true).stdout
      .contains("\u{1b}[33m")

    plain = run_command("TERM=xterm NO_COLOR=1 web db more --min-run 2", has_terminal: true).stdout
    expect plain.contains("»1") and not plain.contains("\u{1b}")
  })
}

test "a file that can't be read, or a wrong option, stops the command" with scenarios {
  with_tool(() => {
    expect run_command("web x")
      == CommandResult { exit_code: 2, stderr: "spantree: \"x\": no such file or folder\n" }
    expect run_command(
      "web {each("--unit days", "--min-run 1", "--width 0", "--slowest -1")}"
    ).exit_code == 2
  })
}

test "a reader that goes away ends the tool with 141" with scenarios {
  with_tool(() => {
    process = start_command("web")
    process.close_output()
    expect process.wait_for_exit(1m) == 141
  })
}

test "--by is shape unless it says page, and takes nothing else" with scenarios {
  with_tool(() => {
    expect run_command("web db --by shape") == run_command("web db")
    refused = run_command("web db --by {each("service", "pages", "Page", "p", "")}")
    expect refused.exit_code == 2 and refused.stdout.is_empty()
  })
}

test "the path cuts children to their parents, and skips those that overlap" with scenarios {
  r1 = in_request("r1", [
    span_of("web", "a", "", 0, 100, "GET /"),
    span_of("s", "b", "a", -10, 10, "early"),
    span_of("s", "c", "a", 10, 41, "overlap"),
    span_of("s", "d", "a", 40, 80, "long"),
    span_of("s", "e", "a", 50, 80, "short"),
    span_of("db", "f", "d", 70, 95, "inner"),
    span_of("s", "g", "a", 85, 85, "mark"),
    span_of("mail", "h", "a", 90, 190, "send"),
    span_of("mail", "i", "h", 90, 120, "connect"),
    span_of("mail", "j", "h", 120, 180, "write"),
    span_of("job", "k", "", 150, 190, "later"),
  ])

  expect_report("--by page --width 20", r1, """
    11 spans in 1 request of 1 page
    Times are in ms. █ is own time, ░ is waiting for children, and · is a lost parent.

    === Page 1: web: GET /
    1 request, of 100 ms
    Critical path, mean of all and of the slowest 1:
      40 ms  40%  40 ms  40%  web: GET /
      30 ms  30%  30 ms  30%  s: long
      10 ms  10%  10 ms  10%  db: inner
      10 ms  10%  10 ms  10%  mail: connect
      10 ms  10%  10 ms  10%  s: early

    Request r1: 200 ms, 11 spans
    start  total  own  waiting  path  timeline                run  operation
       10    100   10       90    40  | ░░░░░░░░█░         |       web: GET / #a
        0     20   20        0    10  |██                  |       ├─ s: early #b  [runs outside its parent]
       20     31   31        0        |  ███               |       ├─ s: overlap #c
       50     40   30       10    30  |     ███░           |       ├─ s: long #d
       80     25   25        0    10  |        ███         |       │  └─ db: inner #f  [runs outside its parent]
       60     30   30        0        |      ███           |       ├─ s: short #e
       95      0    0        0        |         █          |       ├─ s: mark #g
      100    100   10       90     0  |          ░░░░░░░░░█|       └─ mail: send #h  [runs outside its parent]
      100     30   30        0    10  |          ███       |          ├─ mail: connect #i
      130     60   60        0        |             ██████ |          └─ mail: write #j
      160     40   40        0        |                ████|       job: later #k

    """)
}

test "a page lists what its slowest tenth waited for, and adds up the small kinds" with scenarios {
  log = Span {
    ..span_of("log", "c", "a", 0, 0, "write"),
    time: Interval { start: 61_000, end: 61_500 },
  }

  var spans = in_request("r00", [
    span_of("db", "d", "a", 70, 270, "retry"),
    span_of("dns", "e", "a", 270, 275, "find"),
  ])
    + in_request("r02", [span_of("cache", "d", "a", 70, 170, "fill")])
    + in_request("r03", [span_of("auth", "d", "a", 70, 80, "renew")])
  for n, end in [300, 200, 200, 100, 100, 100, 100, 100, 100, 100, 100] {
    root = span_of("web", "a", "", 0, end, "GET /item/{n}")
    spans += in_request("r{n.zero_pad(2)}", [root, span_of("db", "b", "a", 1, 61, "read"), log])
  }

  expect_report("--by page --slowest 0", spans, """
    37 spans in 11 requests of 1 page
    Times are in ms. █ is own time, ░ is waiting for children, and · is a lost parent.

    === Page 1: web: GET /item/?
    11 requests, median 100 ms, slowest 300 ms
    Critical path, mean of all and of the slowest 2:
          60 ms  44%   60 ms  24%  db: read
      47.227 ms  35%   87 ms  35%  web: GET /item/?
      18.181 ms  13%  100 ms  40%  db: retry
        9.09 ms   7%    0 ms   0%  cache: fill
       0.454 ms   0%  2.5 ms   1%  dns: find
       1.409 ms   1%  0.5 ms   0%  (others)
    (11 waterfalls not shown)

    """)
}

test "pages go by page time and then by kind, and --slowest applies to each" with scenarios {
  r1 = in_request("r1", [
    span_of("web", "a", "", 0, 10, "b"),
    span_of("mail", "b", "a", 20, 90, "send"),
  ])
  r2 = in_request("r2", [span_of("web", "a", "", 0, 20, "b")])
  r3 = in_request("r3", [span_of("web", "a", "", 0, 30, "a")])
  r4 = in_request("r4", [span_of("api", "a", "", 0, 30, "z")])
  r5 = in_request("r5", [span_of("db", "a", "x", 0, 30, "q")])
  r6 = in_request("r6", [span_of("web", "a", "", 5, 5, "ping")])

  expect_report("--by page --slowest 1 --width 10", r1 + r2 + r3 + r4 + r5 + r6, """
    7 spans in 6 requests of 5 pages
    Times are in ms. █ is own time, ░ is waiting for children, and · is a lost parent.

    === Page 1: api: z
    1 request, of 30 ms
    Critical path, mean of all and of the slowest 1:
      30 ms  100%  30 ms  100%  api: z

    Request r4: 30 ms, 1 span
    start  total  own  waiting  path  timeline      run  operation
        0     30   30        0    30  |██████████|       api: z #a

    === Page 2: db: q (below a lost parent)
    1 request, of 30 ms
    Lost parents cover 30 ms per request, which their callers may show as path time.
    Critical path, mean of all and of the slowest 1:
      30 ms  100%  30 ms  100%  db: q

    Request r5: 30 ms, 1 span
    start  total  own  waiting  path  timeline      run  operation
        0     30    ?        ?     0  |··········|       (lost parent #x)  [no plausible parent encloses all of its children]
        0     30   30        0    30  |██████████|       └─ db: q #a

    === Page 3: web: a
    1 request, of 30 ms
    Critical path, mean of all and of the slowest 1:
      30 ms  100%  30 ms  100%  web: a

    Request r3: 30 ms, 1 span
    start  total  own  waiting  path  timeline      run  operation
        0     30   30        0    30  |██████████|       web: a #a

    === Page 4: web: b
    2 requests, median 15 ms, slowest 20 ms
    Critical path, mean of all and of the slowest 1:
      15 ms  100%  20 ms  100%  web: b

    Request r2: 20 ms, 1 span
    start  total  own  waiting  path  timeline      run  operation
        0     20   20        0    20  |██████████|       web: b #a
    (1 waterfall not shown)

    === Page 5: web: ping
    1 request, of 0 ms

    Request r6: 0 ms, 1 span
    start  total  own  waiting  path  timeline      run  operation
        0      0    0        0     0  |█         |       web: ping #a

    """)
}

test "a page totals its shapes, and blames only the calls that it waited for" with scenarios {
  r1 = in_request("r1", [
    span_of("web", "a", "", 0, 100, "GET /cart/7"),
    span_of("ads", "b", "a", 5, 75, "pick"),
    span_of("db", "c", "a", 10, 30, "item 1"),
    span_of("db", "d", "a", 30, 60, "item 2"),
    span_of("db", "e", "a", 65, 90, "item 3"),
  ])
  r2 = in_request("r2", [
    span_of("web", "a", "", 0, 60, "GET /cart/8"),
    span_of("ads", "b", "a", 5, 55, "pick"),
  ])
  r3 = in_request("r3", [
    span_of("web", "a", "", 0, 120, "POST /pay"),
    span_of("bank", "b", "a", 10, 100, "charge"),
  ])

  expect_report("--by page --width 20", r1 + r2 + r3, """
    9 spans in 3 requests of 2 pages
    Times are in ms. █ is own time, ░ is waiting for children, and · is a lost parent.

    === Page 1: web: GET /cart/?
    2 requests, median 80 ms, slowest 100 ms
    Critical path, mean of all and of the slowest 1:
      37.5 ms  47%  75 ms  75%  db: item ?
        25 ms  31%   0 ms   0%  ads: pick
      17.5 ms  22%  25 ms  25%  web: GET /cart/?
    Batching on the path might save:
      22.5 ms  45 ms  up to 3 in a row  in 1 request  db: item ?

    Request r1: 100 ms, 5 spans
    start  total  own  waiting  path  timeline                run  operation
        0    100   15       85    25  |█░░░░░░░░░░░░░░░░░██|       web: GET /cart/7 #a
        5     70   70        0        | ██████████████     |       ├─ ads: pick #b
       10     20   20        0    20  |  ████              |  »1   ├─ db: item 1 #c
       30     30   30        0    30  |      ██████        |  »1   ├─ db: item 2 #d
       65     25   25        0    25  |             █████  |  »1   └─ db: item 3 #e
    »1: 3 calls in a row took 75 ms, and one batch might save 45 ms: db: item ?

    Request r2: 60 ms, 2 spans
    start  total  own  waiting  path  timeline                run  operation
        0     60   10       50    10  |██░░░░░░░░░░░░░░░░██|       web: GET /cart/8 #a
        5     50   50        0    50  |  ████████████████  |       └─ ads: pick #b

    === Page 2: web: POST /pay
    1 request, of 120 ms
    Critical path, mean of all and of the slowest 1:
      90 ms  75%  90 ms  75%  bank: charge
      30 ms  25%  30 ms  25%  web: POST /pay

    Request r3: 120 ms, 2 spans
    start  total  own  waiting  path  timeline                run  operation
        0    120   30       90    30  |██░░░░░░░░░░░░░░░███|       web: POST /pay #a
       10     90   90        0    90  |  ███████████████   |       └─ bank: charge #b

    """)
}

test "batching counts only the calls that are on the path uncut" with scenarios {
  r1 = in_request("r1", [
    span_of("web", "a", "", 0, 100, "GET /list"),
    span_of("ads", "b", "a", 0, 40, "pick"),
    span_of("ads", "b0", "b", 0, 10, "bid 0"),
    span_of("ads", "b1", "b", 10, 20, "bid 1"),
    span_of("ads", "b2", "b", 20, 30, "bid 2"),
    span_of("list", "c", "a", 0, 100, "load"),
    span_of("db", "c0", "c", 10, 30, "row 0"),
    span_of("db", "c1", "c", 30, 55, "row 1"),
    span_of("db", "c2", "c", 60, 90, "row 2"),
    span_of("db", "c3", "c", 90, 150, "row 3"),
  ])
  r2 = in_request("r2", [
    span_of("web", "a", "", 0, 50, "GET /list"),
    span_of("db", "c0", "a", 0, 20, "row 0"),
    span_of("db", "c1", "a", 20, 40, "row 1"),
    span_of("db", "c2", "a", 40, 200, "row 2"),
  ])

  expect_report("--by page --width 20", r1 + r2, """
    14 spans in 2 requests of 1 page
    Times are in ms. █ is own time, ░ is waiting for children, and · is a lost parent.

    === Page 1: web: GET /list
    2 requests, median 75 ms, slowest 100 ms
    Critical path, mean of all and of the slowest 1:
      67.5 ms  90%  85 ms  85%  db: row ?
       7.5 ms  10%  15 ms  15%  list: load
    Batching on the path might save:
      22.5 ms  45 ms  up to 3 in a row  in 1 request  db: row ?

    Request r1: 150 ms, 10 spans
    start  total  own  waiting  path  timeline                run  operation
        0    100    0      100     0  |░░░░░░░░░░░░░       |       web: GET /list #a
        0    100   15       85    15  |█░░░░░░█░░░░░       |       ├─ list: load #c
       10     20   20        0    20  | ███                |  »1   │  ├─ db: row 0 #c0
       30     25   25        0    25  |    ███             |  »1   │  ├─ db: row 1 #c1
       60     30   30        0    30  |        ████        |  »1   │  ├─ db: row 2 #c2
       90     60   60        0    10  |            ████████|  »1   │  └─ db: row 3 #c3  [runs outside its parent]
        0     40   10       30        |░░░░█               |       └─ ads: pick #b
        0     10   10        0        |█                   |  »2      ├─ ads: bid 0 #b0
       10     10   10        0        | ██                 |  »2      ├─ ads: bid 1 #b1
       20     10   10        0        |   █                |  »2      └─ ads: bid 2 #b2
    »1: 4 calls in a row took 135 ms, and one batch might save 75 ms: db: row ?
    »2: 3 calls in a row took 30 ms, and one batch might save 20 ms: ads: bid ?

    Request r2: 200 ms, 4 spans
    start  total  own  waiting  path  timeline                run  operation
        0     50    0       50     0  |░░░░░               |       web: GET /list #a
        0     20   20        0    20  |██                  |  »1   ├─ db: row 0 #c0
       20     20   20        0    20  |  ██                |  »1   ├─ db: row 1 #c1
       40    160  160        0    10  |    ████████████████|  »1   └─ db: row 2 #c2  [runs outside its parent]
    »1: 3 calls in a row took 200 ms, and one batch might save 40 ms: db: row ?

    """)
}

test "--by page works with --request, --min-run, --unit and color" with scenarios {
  with_tool(() => {
    second = db_spans.replace(`"b"`, `"c"`).replace("60", "70").replace("10", "60")
    write_file("more", second + web_spans.replace("t1", "t2"))
    command = "web db more --by page --request t1 --unit s"
    expect run_command(command).stdout.starts_with("3 spans in 1 request of 1 page\n")
    expect not run_command(command).stdout.contains("Batching")

    shown = run_command("TERM=xterm {command} --min-run 2", has_terminal: true).stdout
    expect shown.contains("  10,000 ms  10,000 ms  up to 2 in a row  in 1 request  db: SELECT ?")
    expect shown.count("\u{1b}[33m") == 2
  })
}

test "--caller has an orphan adopted, and moves no span whose parent was recorded" with scenarios {
  r1 = in_request("r1", [
    span_of("web", "a", "", 0, 100, "GET /cart/7"),
    span_of("cart", "b", "a", 10, 90, "load"),
    span_of("db", "c", "x", 20, 50, "item 1"),
    span_of("db", "d", "a", 90, 95, "log"),
  ])

  expect_report("--caller db=cart --width 20", r1, """
    4 spans in 1 request of 1 shape
    Times are in ms. █ is own time, ░ is waiting for children, and · is a lost parent.

    === Shape 1: web: GET /cart/?
    1 request, of 100 ms
    Most own time:
      50 ms  50%  cart: load
      30 ms  30%  db: item ?
      15 ms  15%  web: GET /cart/?

    Request r1: 100 ms, 4 spans
    start  total  own  waiting  timeline                run  operation
        0    100   15       85  |██░░░░░░░░░░░░░░░░░█|       web: GET /cart/7 #a
       10     80   50       30  |  ██░░░░░░████████  |       ├─ cart: load #b
       20     30   30        0  |    ██████          |       │  └─ db: item 1 #c  [adopted: its parent #x was lost]
       90      5    5        0  |                  █ |       └─ db: log #d

    """)
}

test "an orphan that its caller adopts counts for runs and the critical path" with scenarios {
  r1 = in_request("r1", [
    span_of("web", "a", "", 0, 100, "GET /cart/7"),
    span_of("cart", "b", "a", 10, 90, "load"),
    span_of("db", "c", "b", 20, 30, "item 1"),
    span_of("db", "d", "x", 30, 50, "item 2"),
    span_of("db", "e", "b", 55, 70, "item 3"),
  ])

  expect_report("--caller db=cart --by page --width 20", r1, """
    5 spans in 1 request of 1 page
    Times are in ms. █ is own time, ░ is waiting for children, and · is a lost parent.

    === Page 1: web: GET /cart/?
    1 request, of 100 ms
    Critical path, mean of all and of the slowest 1:
      45 ms  45%  45 ms  45%  db: item ?
      35 ms  35%  35 ms  35%  cart: load
      20 ms  20%  20 ms  20%  web: GET /cart/?
    Batching on the path might save:
      25 ms  25 ms  up to 3 in a row  in 1 request  db: item ?

    Request r1: 100 ms, 5 spans
    start  total  own  waiting  path  timeline                run  operation
        0    100   20       80    20  |██░░░░░░░░░░░░░░░░██|       web: GET /cart/7 #a
       10     80   35       45    35  |  ██░░░░░░█░░░████  |       └─ cart: load #b
       20     10   10        0    10  |    ██              |  »1      ├─ db: item 1 #c
       30     20   20        0    20  |      ████          |  »1      ├─ db: item 2 #d  [adopted: its parent #x was lost]
       55     15   15        0    15  |           ███      |  »1      └─ db: item 3 #e
    »1: 3 calls in a row took 45 ms, and one batch might save 25 ms: db: item ?

    """)
}

test "--caller matches a service exactly, and holds even if the caller has no span" with scenarios {
  r1 = in_request("r1", [
    span_of("web", "a", "", 0, 100, "GET /cart/7"),
    span_of("db", "c", "x", 20, 50, "item 1"),
  ])
  r2 = in_request("r2", [
    span_of("web", "a", "", 0, 100, "GET /cart/7"),
    span_of("DB", "c", "x", 20, 50, "item 1"),
  ])

  expect_report("--caller db=cart --width 20", r1 + r2, """
    4 spans in 2 requests of 2 shapes
    Times are in ms. █ is own time, ░ is waiting for children, and · is a lost parent.

    === Shape 1: web: GET /cart/?
    1 request, of 100 ms
    Lost parents cover 30 ms, which their callers may show as own time.
    Most own time:
      100 ms  77%  web: GET /cart/?
       30 ms  23%  db: item ?

    Request r1: 100 ms, 2 spans
    start  total  own  waiting  timeline                run  operation
        0    100  100        0  |████████████████████|       web: GET /cart/7 #a
       20     30    ?        ?  |    ······          |       (lost parent #x)  [no plausible parent encloses all of its children]
       20     30   30        0  |    ██████          |       └─ db: item 1 #c

    === Shape 2: web: GET /cart/?
    1 request, of 100 ms
    Most own time:
      70 ms  70%  web: GET /cart/?
      30 ms  30%  DB: item ?

    Request r2: 100 ms, 2 spans
    start  total  own  waiting  timeline                run  operation
        0    100   70       30  |████░░░░░░██████████|       web: GET /cart/7 #a
       20     30   30        0  |    ██████          |       └─ DB: item 1 #c  [adopted: its parent #x was lost]

    """)
}

test "--caller may be given for several services, and never splits siblings" with scenarios {
  r1 = in_request("r1", [
    span_of("web", "a", "", 0, 100, "GET /cart/7"),
    span_of("cart", "b", "a", 10, 90, "load"),
    span_of("db", "c", "x", 20, 40, "item 1"),
    span_of("cart", "d", "x", 50, 60, "total"),
  ])
  r2 = in_request("r2", [
    span_of("web", "a", "", 0, 100, "GET /cart/7"),
    span_of("cart", "b", "a", 10, 90, "load"),
    span_of("db", "c", "x", 20, 40, "item 1"),
    span_of("mail", "d", "x", 50, 60, "send"),
  ])

  expect_report("--caller db=cart --caller cart=cart --caller mail=a=b --width 20", r1 + r2, """
    8 spans in 2 requests of 2 shapes
    Times are in ms. █ is own time, ░ is waiting for children, and · is a lost parent.

    === Shape 1: web: GET /cart/?
    1 request, of 100 ms
    Most own time:
      50 ms  50%  cart: load
      20 ms  20%  db: item ?
      20 ms  20%  web: GET /cart/?

    Request r1: 100 ms, 4 spans
    start  total  own  waiting  timeline                run  operation
        0    100   20       80  |██░░░░░░░░░░░░░░░░██|       web: GET /cart/7 #a
       10     80   50       30  |  ██░░░░██░░██████  |       └─ cart: load #b
       20     20   20        0  |    ████            |          ├─ db: item 1 #c  [adopted: its parent #x was lost]
       50     10   10        0  |          ██        |          └─ cart: total #d  [adopted: its parent #x was lost]

    === Shape 2: web: GET /cart/?
    1 request, of 100 ms
    Lost parents cover 40 ms, which their callers may show as own time.
    Most own time:
      80 ms  62%  cart: load
      20 ms  15%  db: item ?
      20 ms  15%  web: GET /cart/?

    Request r2: 100 ms, 4 spans
    start  total  own  waiting  timeline                run  operation
        0    100   20       80  |██░░░░░░░░░░░░░░░░██|       web: GET /cart/7 #a
       10     80   80        0  |  ████████████████  |       └─ cart: load #b
       20     40    ?        ?  |    ········        |       (lost parent #x)  [no plausible parent encloses all of its children]
       20     20   20        0  |    ████            |       ├─ db: item 1 #c
       50     10   10        0  |          ██        |       └─ mail: send #d

    """)
}

test "a --caller with no =, an empty side or a repeated service is a wrong option" with scenarios {
  (value, problem) = each(
    ("db", "--caller takes NAME=VALUE"),
    ("db=", "--caller: needs a name on each side of the ="),
    ("=cart", "--caller takes NAME=VALUE"),
    ("==cart", "--caller takes NAME=VALUE"),
    ("db=cart --caller db=web", "--caller: can't be given twice for one service"),
    ("db=cart --caller a=b --caller db=cart", "--caller: can't be given twice for one service"),
  )

  with_tool(() => {
    result = run_command("web --caller {value}")
    expect (result.exit_code, result.stdout) == (2, "")
    expect result.stderr == "spantree: {problem} (see --help)\n"
  })
}

test "--caller is split at its first =, and works with the other options" with scenarios {
  spans = [
    span_of("web", "a", "", 0, 100, "GET /"),
    span_of("x=y", "b", "a", 10, 90, "load"),
    span_of("db", "c", "lost", 20, 50, "query"),
  ]
  input = lines_of(spans + in_request("other", spans))
  options = "--by {each("shape", "page")} --request t --slowest 1 --unit us --min-run 2 --width 9"
  with_tool(() => {
    result = run_command("--caller db=x=y {options} -", input)
    expect (result.exit_code, result.stdout.count("#c  [adopted")) == (0, 1)
  })
}

test "pages stay apart when the caller of their roots isn't recorded" with scenarios {
  cart = in_request("1", [
    span_of("web", "a", "p1", 0, 900, "GET /cart"),
    span_of("db", "b", "a", 100, 800, "query 7"),
  ])
  health = in_request("2", [span_of("web", "a", "p2", 0, 2, "GET /health")])

  expect_report("--by page --slowest 0", cart + health, """
    3 spans in 2 requests of 2 pages
    Times are in ms. █ is own time, ░ is waiting for children, and · is a lost parent.

    === Page 1: web: GET /cart (below a lost parent)
    1 request, of 900 ms
    Lost parents cover 900 ms per request, which their callers may show as path time.
    Critical path, mean of all and of the slowest 1:
      700 ms  78%  700 ms  78%  db: query ?
      200 ms  22%  200 ms  22%  web: GET /cart
    (1 waterfall not shown)

    === Page 2: web: GET /health (below a lost parent)
    1 request, of 2 ms
    Lost parents cover 2 ms per request, which their callers may show as path time.
    Critical path, mean of all and of the slowest 1:
      2 ms  100%  2 ms  100%  web: GET /health
    (1 waterfall not shown)

    """)
}

test "a page below a lost parent is apart from a recorded one, and after it in a tie"
    with scenarios {
  r1 = in_request("1", [span_of("web", "a", "p1", 0, 60, "GET /cart/7")])
  r2 = in_request("2", [
    span_of("db", "b", "p2", 20, 40, "query"),
    span_of("web", "a", "p2", 0, 10, "GET /cart/8"),
  ])
  r3 = in_request("3", [span_of("web", "a", "", 0, 100, "GET /cart/9")])
  r4 = in_request("4", [span_of("api", "a", "p4", 0, 100, "GET /stock")])

  expect_report("--by page --slowest 0", r1 + r2 + r3 + r4, """
    5 spans in 4 requests of 3 pages
    Times are in ms. █ is own time, ░ is waiting for children, and · is a lost parent.

    === Page 1: api: GET /stock (below a lost parent)
    1 request, of 100 ms
    Lost parents cover 100 ms per request, which their callers may show as path time.
    Critical path, mean of all and of the slowest 1:
      100 ms  100%  100 ms  100%  api: GET /stock
    (1 waterfall not shown)

    === Page 2: web: GET /cart/?
    1 request, of 100 ms
    Critical path, mean of all and of the slowest 1:
      100 ms  100%  100 ms  100%  web: GET /cart/?
    (1 waterfall not shown)

    === Page 3: web: GET /cart/? (below a lost parent)
    2 requests, median 50 ms, slowest 60 ms
    Lost parents cover 50 ms per request, which their callers may show as path time.
    Critical path, mean of all and of the slowest 1:
      35 ms  70%  60 ms  100%  web: GET /cart/?
      10 ms  20%   0 ms    0%  db: query
       5 ms  10%   0 ms    0%  (lost parent)
    (2 waterfalls not shown)

    """)
}

test "a list and its items are two pages, even with a query string" with scenarios {
  list = in_request("1", [span_of("web", "a", "", 0, 900, "GET /products/?lang=en")])
  item = in_request("2", [span_of("web", "a", "", 0, 20, "GET /products/42?lang=en")])
  with_run = in_request("3", [
    span_of("web", "r", "", 0, 100, "GET /products/7?lang=en"),
    span_of("db", "c0", "r", 0, 30, "SELECT a IN (?, ?)"),
    span_of("db", "c1", "r", 30, 60, "SELECT a IN (?1, ?2)"),
    span_of("db", "c2", "r", 60, 90, "SELECT a IN (1, 2, 3)"),
  ])

  expect_report("--by page --slowest 0", list + item + with_run, """
    6 spans in 3 requests of 2 pages
    Times are in ms. █ is own time, ░ is waiting for children, and · is a lost parent.

    === Page 1: web: GET /products/?lang=en
    1 request, of 900 ms
    Critical path, mean of all and of the slowest 1:
      900 ms  100%  900 ms  100%  web: GET /products/?lang=en
    (1 waterfall not shown)

    === Page 2: web: GET /products/??lang=en
    2 requests, median 60 ms, slowest 100 ms
    Critical path, mean of all and of the slowest 1:
      45 ms  75%  90 ms  90%  db: SELECT a IN (?)
      15 ms  25%  10 ms  10%  web: GET /products/??lang=en
    Batching on the path might save:
      30 ms  60 ms  up to 3 in a row  in 1 request  db: SELECT a IN (?)
    (2 waterfalls not shown)

    """)
}

test "a list and its items with a query string are apart in shapes and runs too" with scenarios {
  names: List<Text> = ["GET /p/1?lang=en", "GET /p/?lang=en", "GET /p/2?lang=en"]
  requests =
    List.filled_by(3, at => Span { ..span_of("web", "a", "", 0, 9, names[at]), trace: "{at}" })
  calls = List.filled_by(3, at => span_of("web", "{at}", "a", at, at + 1, names[at]))
  with_tool(() => {
    expect run_command("", input: lines_of(requests)).stdout
      .starts_with("3 spans in 3 requests of 2 shapes")

    input = lines_of(calls + [span_of("web", "a", "", 0, 9, "GET /")])
    expect run_command("--min-run 2", input).stdout.contains("»1: 2 calls in a row")
  })
}

test "an accented letter after a quote neither loses a run nor invents one" with scenarios {
  tags = in_request("1", [
    span_of("web", "r", "", 0, 100, "GET /tags"),
    span_of("db", "c0", "r", 0, 30, "SELECT tag = 'hiver'"),
    span_of("db", "c1", "r", 30, 60, `SELECT tag = 'l\'été'`),
    span_of("db", "c2", "r", 60, 90, "SELECT tag = 'automne'"),
  ])

  city = in_request("2", [
    span_of("web", "r", "", 0, 95, "GET /city"),
    span_of("db", "c0", "r", 0, 30, "/* '90s */ SELECT a WHERE city = 'Évry'"),
    span_of("db", "c1", "r", 30, 60, "/* '90s */ DELETE b WHERE city = 'Évry'"),
    span_of("db", "c2", "r", 60, 90, "/* '90s */ UPDATE c WHERE city = 'Évry'"),
  ])

  expect_report("--slowest 0", tags + city, """
    8 spans in 2 requests of 2 shapes
    Times are in ms. █ is own time, ░ is waiting for children, and · is a lost parent.

    === Shape 1: web: GET /tags
    1 request, of 100 ms
    Most own time:
      90 ms  90%  db: SELECT tag = ?
      10 ms  10%  web: GET /tags
    Batching might save:
      60 ms  up to 3 in a row  in 1 request  db: SELECT tag = ?
    (1 waterfall not shown)

    === Shape 2: web: GET /city
    1 request, of 95 ms
    Most own time:
      30 ms  32%  db: /* '90s */ DELETE b WHERE city = ?
      30 ms  32%  db: /* '90s */ SELECT a WHERE city = ?
      30 ms  32%  db: /* '90s */ UPDATE c WHERE city = ?
    (1 waterfall not shown)

    """)
}
