// These tests run the real main on a simulated machine.
import server/scenarios { CommandResult, run_command, start_command, write_file }
import ./end_to_end/helpers { expect_report, line_of, lines_of }
import ./samples { Sketch, in_request, span_of }
import ./span { Span }

pub const web_spans = """
  \{"trace":"t1","id":"a","service":"web","name":"GET /cart","start":0,"end":100}

  """

pub const db_spans = """
  \{"trace":"t1","id":"b","parent":"a","service":"db","name":"SELECT 1","start":10,"end":60}

  """

// Runs a scene on a machine that has the tool, and the files "web" and "db" with those spans.
pub fn with_tool(scene: fn()) {
  scenarios.run(main, autostart: false, files: [("web", web_spans), ("db", db_spans)], scene)
}

test "spans are gathered from files and standard input" with scenarios {
  with_tool(() => {
    expected = CommandResult { stdout: run_command("web db").stdout }
    expect expected.stdout.contains("Request t1: 100 ms, 2 spans")
    expect run_command("web db") == expected
    expect run_command("db -", input: web_spans) == expected
    expect run_command("", input: "{web_spans}\r\n  \n{db_spans}") == expected
  })
}

test "--request picks one request" with scenarios {
  with_tool(() => {
    expect run_command("web - db --request t1", input: web_spans.replace("t1", "t2"))
      == run_command("web db")
    expect run_command("web --request t2")
      == CommandResult { exit_code: 2, stderr: "spantree: no span has the trace t2\n" }
  })
}

test "--slowest limits the waterfalls, but not the summary" with scenarios {
  with_tool(() => {
    slower = web_spans.replace("t1", "t2").replace("100", "300")
    expect run_command("web - --slowest 1 --width 8", input: slower).stdout == """
      2 spans in 2 requests of 1 shape
      Times are in ms. █ is own time, ░ is waiting for children, and · is a lost parent.

      === Shape 1: web: GET /cart
      2 requests, median 200 ms, slowest 300 ms
      Most own time:
        400 ms  100%  web: GET /cart

      Request t2: 300 ms, 1 span
      start  total  own  waiting  timeline    run  operation
          0    300  300        0  |████████|       web: GET /cart #a
      (1 waterfall not shown)

      """
  })
}

test "bars have 40 columns unless --width says otherwise" with scenarios {
  with_tool(() => {
    expect run_command("web").stdout.contains("|{"█".repeat(40)}|")
  })
}

test "--unit says what the times count" with scenarios {
  with_tool(() => {
    expect run_command("web --unit s").stdout.contains("Request t1: 100,000 ms")
    expect run_command("web --unit us").stdout.contains("Request t1: 0.1 ms")
  })
}

test "--min-run sets the shortest run, and it's only in color on a terminal" with scenarios {
  with_tool(() => {
    second = db_spans.replace(`"b"`, `"c"`).replace("60", "70").replace("10", "60")
    write_file("more", second)
    expect not run_command("web db more").stdout.contains("»")

    piped = run_command("web db more --min-run 2").stdout
    expect piped.contains("»1: 2 calls in a row took 60 ms") and not piped.contains("\u{1b}")
    expect run_command("TERM=xterm web db more --min-run 2", has_terminal: true).stdout
      .contains("\u{1b}[33m")

    plain = run_command("TERM=xterm NO_COLOR=1 web db more --min-run 2", has_terminal: true).stdout
    expect plain.contains("»1") and not plain.contains("\u{1b}")
  })
}

test "a file that can't be read, or a wrong option, stops the command" with scenarios {
  with_tool(() => {
    expect run_command("web x")
      == CommandResult { exit_code: 2, stderr: "spantree: \"x\": no such file or folder\n" }
    expect run_command(
      "web {each("--unit days", "--min-run 1", "--width 0", "--slowest -1")}"
    ).exit_code == 2
  })
}

test "a reader that goes away ends the tool with 141" with scenarios {
  with_tool(() => {
    process = start_command("web")
    process.close_output()
    expect process.wait_for_exit(1m) == 141
  })
}

test "--by is shape unless it says page, and takes nothing else" with scenarios {
  with_tool(() => {
    expect run_command("web db --by shape") == run_command("web db")
    refused = run_command("web db --by {each("service", "pages", "Page", "p", "")}")
    expect refused.exit_code == 2 and refused.stdout.is_empty()
  })
}

test "--by page works with --request, --min-run, --unit and color" with scenarios {
  with_tool(() => {
    second = db_spans.replace(`"b"`, `"c"`).replace("60", "70").replace("10", "60")
    write_file("more", second + web_spans.replace("t1", "t2"))
    command = "web db more --by page --request t1 --unit s"
    expect run_command(command).stdout.starts_with("3 spans in 1 request of 1 page\n")
    expect not run_command(command).stdout.contains("Batching")

    shown = run_command("TERM=xterm {command} --min-run 2", has_terminal: true).stdout
    expect shown.contains("  10,000 ms  10,000 ms  up to 2 in a row  in 1 request  db: SELECT ?")
    expect shown.count("\u{1b}[33m") == 2
  })
}

test "--caller has an orphan adopted, and moves no span whose parent was recorded" with scenarios {
  r1 = in_request("r1", [
    span_of("web", "a", "", 0, 100, "GET /cart/7"),
    span_of("cart", "b", "a", 10, 90, "load"),
    span_of("db", "c", "x", 20, 50, "item 1"),
    span_of("db", "d", "a", 90, 95, "log"),
  ])

  expect_report("--caller db=cart --width 20", r1, """
    4 spans in 1 request of 1 shape
    Times are in ms. █ is own time, ░ is waiting for children, and · is a lost parent.

    === Shape 1: web: GET /cart/?
    1 request, of 100 ms
    Most own time:
      50 ms  50%  cart: load
      30 ms  30%  db: item ?
      15 ms  15%  web: GET /cart/?

    Request r1: 100 ms, 4 spans
    start  total  own  waiting  timeline                run  operation
        0    100   15       85  |██░░░░░░░░░░░░░░░░░█|       web: GET /cart/7 #a
       10     80   50       30  |  ██░░░░░░████████  |       ├─ cart: load #b
       20     30   30        0  |    ██████          |       │  └─ db: item 1 #c  [adopted: its parent #x was lost]
       90      5    5        0  |                  █ |       └─ db: log #d

    """)
}

test "an orphan that its caller adopts counts for runs and the critical path" with scenarios {
  r1 = in_request("r1", [
    span_of("web", "a", "", 0, 100, "GET /cart/7"),
    span_of("cart", "b", "a", 10, 90, "load"),
    span_of("db", "c", "b", 20, 30, "item 1"),
    span_of("db", "d", "x", 30, 50, "item 2"),
    span_of("db", "e", "b", 55, 70, "item 3"),
  ])

  expect_report("--caller db=cart --by page --width 20", r1, """
    5 spans in 1 request of 1 page
    Times are in ms. █ is own time, ░ is waiting for children, and · is a lost parent.

    === Page 1: web: GET /cart/?
    1 request, of 100 ms
    Critical path, mean of all and of the slowest 1:
      45 ms  45%  45 ms  45%  db: item ?
      35 ms  35%  35 ms  35%  cart: load
      20 ms  20%  20 ms  20%  web: GET /cart/?
    Batching on the path might save:
      25 ms  25 ms  up to 3 in a row  in 1 request  db: item ?

    Request r1: 100 ms, 5 spans
    start  total  own  waiting  path  timeline                run  operation
        0    100   20       80    20  |██░░░░░░░░░░░░░░░░██|       web: GET /cart/7 #a
       10     80   35       45    35  |  ██░░░░░░█░░░████  |       └─ cart: load #b
       20     10   10        0    10  |    ██              |  »1      ├─ db: item 1 #c
       30     20   20        0    20  |      ████          |  »1      ├─ db: item 2 #d  [adopted: its parent #x was lost]
       55     15   15        0    15  |           ███      |  »1      └─ db: item 3 #e
    »1: 3 calls in a row took 45 ms, and one batch might save 25 ms: db: item ?

    """)
}

test "--caller matches a service exactly, and holds even if the caller has no span" with scenarios {
  r1 = in_request("r1", [
    span_of("web", "a", "", 0, 100, "GET /cart/7"),
    span_of("db", "c", "x", 20, 50, "item 1"),
  ])
  r2 = in_request("r2", [
    span_of("web", "a", "", 0, 100, "GET /cart/7"),
    span_of("DB", "c", "x", 20, 50, "item 1"),
  ])

  expect_report("--caller db=cart --width 20", r1 + r2, """
    4 spans in 2 requests of 2 shapes
    Times are in ms. █ is own time, ░ is waiting for children, and · is a lost parent.

    === Shape 1: web: GET /cart/?
    1 request, of 100 ms
    Lost parents cover 30 ms, which their callers may show as own time.
    Most own time:
      100 ms  77%  web: GET /cart/?
       30 ms  23%  db: item ?

    Request r1: 100 ms, 2 spans
    start  total  own  waiting  timeline                run  operation
        0    100  100        0  |████████████████████|       web: GET /cart/7 #a
       20     30    ?        ?  |    ······          |       (lost parent #x)  [no plausible parent encloses all of its children]
       20     30   30        0  |    ██████          |       └─ db: item 1 #c

    === Shape 2: web: GET /cart/?
    1 request, of 100 ms
    Most own time:
      70 ms  70%  web: GET /cart/?
      30 ms  30%  DB: item ?

    Request r2: 100 ms, 2 spans
    start  total  own  waiting  timeline                run  operation
        0    100   70       30  |████░░░░░░██████████|       web: GET /cart/7 #a
       20     30   30        0  |    ██████          |       └─ DB: item 1 #c  [adopted: its parent #x was lost]

    """)
}

test "--caller may be given for several services, and never splits siblings" with scenarios {
  r1 = in_request("r1", [
    span_of("web", "a", "", 0, 100, "GET /cart/7"),
    span_of("cart", "b", "a", 10, 90, "load"),
    span_of("db", "c", "x", 20, 40, "item 1"),
    span_of("cart", "d", "x", 50, 60, "total"),
  ])
  r2 = in_request("r2", [
    span_of("web", "a", "", 0, 100, "GET /cart/7"),
    span_of("cart", "b", "a", 10, 90, "load"),
    span_of("db", "c", "x", 20, 40, "item 1"),
    span_of("mail", "d", "x", 50, 60, "send"),
  ])

  expect_report("--caller db=cart --caller cart=cart --caller mail=a=b --width 20", r1 + r2, """
    8 spans in 2 requests of 2 shapes
    Times are in ms. █ is own time, ░ is waiting for children, and · is a lost parent.

    === Shape 1: web: GET /cart/?
    1 request, of 100 ms
    Most own time:
      50 ms  50%  cart: load
      20 ms  20%  db: item ?
      20 ms  20%  web: GET /cart/?

    Request r1: 100 ms, 4 spans
    start  total  own  waiting  timeline                run  operation
        0    100   20       80  |██░░░░░░░░░░░░░░░░██|       web: GET /cart/7 #a
       10     80   50       30  |  ██░░░░██░░██████  |       └─ cart: load #b
       20     20   20        0  |    ████            |          ├─ db: item 1 #c  [adopted: its parent #x was lost]
       50     10   10        0  |          ██        |          └─ cart: total #d  [adopted: its parent #x was lost]

    === Shape 2: web: GET /cart/?
    1 request, of 100 ms
    Lost parents cover 40 ms, which their callers may show as own time.
    Most own time:
      80 ms  62%  cart: load
      20 ms  15%  db: item ?
      20 ms  15%  web: GET /cart/?

    Request r2: 100 ms, 4 spans
    start  total  own  waiting  timeline                run  operation
        0    100   20       80  |██░░░░░░░░░░░░░░░░██|       web: GET /cart/7 #a
       10     80   80        0  |  ████████████████  |       └─ cart: load #b
       20     40    ?        ?  |    ········        |       (lost parent #x)  [no plausible parent encloses all of its children]
       20     20   20        0  |    ████            |       ├─ db: item 1 #c
       50     10   10        0  |          ██        |       └─ mail: send #d

    """)
}

test "a --caller with no =, an empty side or a repeated service is a wrong option" with scenarios {
  (value, problem) = each(
    ("db", "--caller takes NAME=VALUE"),
    ("db=", "--caller: needs a name on each side of the ="),
    ("=cart", "--caller takes NAME=VALUE"),
    ("==cart", "--caller takes NAME=VALUE"),
    ("db=cart --caller db=web", "--caller: can't be given twice for one service"),
    ("db=cart --caller a=b --caller db=cart", "--caller: can't be given twice for one service"),
  )

  with_tool(() => {
    result = run_command("web --caller {value}")
    expect (result.exit_code, result.stdout) == (2, "")
    expect result.stderr == "spantree: {problem} (see --help)\n"
  })
}

test "--caller is split at its first =, and works with the other options" with scenarios {
  spans = [
    span_of("web", "a", "", 0, 100, "GET /"),
    span_of("x=y", "b", "a", 10, 90, "load"),
    span_of("db", "c", "lost", 20, 50, "query"),
  ]
  input = lines_of(spans + in_request("other", spans))
  options = "--by {each("shape", "page")} --request t --slowest 1 --unit us --min-run 2 --width 9"
  with_tool(() => {
    result = run_command("--caller db=x=y {options} -", input)
    expect (result.exit_code, result.stdout.count("#c  [adopted")) == (0, 1)
  })
}

test "a list and its items are two pages, even with a query string" with scenarios {
  list = in_request("1", [span_of("web", "a", "", 0, 900, "GET /products/?lang=en")])
  item = in_request("2", [span_of("web", "a", "", 0, 20, "GET /products/42?lang=en")])
  with_run = in_request("3", [
    span_of("web", "r", "", 0, 100, "GET /products/7?lang=en"),
    span_of("db", "c0", "r", 0, 30, "SELECT a IN (?, ?)"),
    span_of("db", "c1", "r", 30, 60, "SELECT a IN (?1, ?2)"),
    span_of("db", "c2", "r", 60, 90, "SELECT a IN (1, 2, 3)"),
  ])

  expect_report("--by page --slowest 0", list + item + with_run, """
    6 spans in 3 requests of 2 pages
    Times are in ms. █ is own time, ░ is waiting for children, and · is a lost parent.

    === Page 1: web: GET /products/?lang=en
    1 request, of 900 ms
    Critical path, mean of all and of the slowest 1:
      900 ms  100%  900 ms  100%  web: GET /products/?lang=en
    (1 waterfall not shown)

    === Page 2: web: GET /products/??lang=en
    2 requests, median 60 ms, slowest 100 ms
    Critical path, mean of all and of the slowest 1:
      45 ms  75%  90 ms  90%  db: SELECT a IN (?)
      15 ms  25%  10 ms  10%  web: GET /products/??lang=en
    Batching on the path might save:
      30 ms  60 ms  up to 3 in a row  in 1 request  db: SELECT a IN (?)
    (2 waterfalls not shown)

    """)
}

test "a list and its items with a query string are apart in shapes and runs too" with scenarios {
  names: List<Text> = ["GET /p/1?lang=en", "GET /p/?lang=en", "GET /p/2?lang=en"]
  requests =
    List.filled_by(3, at => Span { ..span_of("web", "a", "", 0, 9, names[at]), trace: "{at}" })
  calls = List.filled_by(3, at => span_of("web", "{at}", "a", at, at + 1, names[at]))
  with_tool(() => {
    expect run_command("", input: lines_of(requests)).stdout
      .starts_with("3 spans in 3 requests of 2 shapes")

    input = lines_of(calls + [span_of("web", "a", "", 0, 9, "GET /")])
    expect run_command("--min-run 2", input).stdout.contains("»1: 2 calls in a row")
  })
}

test "an accented letter after a quote neither loses a run nor invents one" with scenarios {
  tags = in_request("1", [
    span_of("web", "r", "", 0, 100, "GET /tags"),
    span_of("db", "c0", "r", 0, 30, "SELECT tag = 'hiver'"),
    span_of("db", "c1", "r", 30, 60, `SELECT tag = 'l\'été'`),
    span_of("db", "c2", "r", 60, 90, "SELECT tag = 'automne'"),
  ])

  city = in_request("2", [
    span_of("web", "r", "", 0, 95, "GET /city"),
    span_of("db", "c0", "r", 0, 30, "/* '90s */ SELECT a WHERE city = 'Évry'"),
    span_of("db", "c1", "r", 30, 60, "/* '90s */ DELETE b WHERE city = 'Évry'"),
    span_of("db", "c2", "r", 60, 90, "/* '90s */ UPDATE c WHERE city = 'Évry'"),
  ])

  expect_report("--slowest 0", tags + city, """
    8 spans in 2 requests of 2 shapes
    Times are in ms. █ is own time, ░ is waiting for children, and · is a lost parent.

    === Shape 1: web: GET /tags
    1 request, of 100 ms
    Most own time:
      90 ms  90%  db: SELECT tag = ?
      10 ms  10%  web: GET /tags
    Batching might save:
      60 ms  up to 3 in a row  in 1 request  db: SELECT tag = ?
    (1 waterfall not shown)

    === Shape 2: web: GET /city
    1 request, of 95 ms
    Most own time:
      30 ms  32%  db: /* '90s */ DELETE b WHERE city = ?
      30 ms  32%  db: /* '90s */ SELECT a WHERE city = ?
      30 ms  32%  db: /* '90s */ UPDATE c WHERE city = ?
    (1 waterfall not shown)

    """)
}
