// Tests the command's files, options and exit codes, by running the real main on a simulated
// machine. The tests of whole reports are in end_to_end/, by subject.
import server/scenarios { CommandResult, run_command, start_command, write_file }

pub const web_spans = """
  \{"trace":"t1","id":"a","service":"web","name":"GET /cart","start":0,"end":100}

  """

pub const db_spans = """
  \{"trace":"t1","id":"b","parent":"a","service":"db","name":"SELECT 1","start":10,"end":60}

  """

// Runs a scene on a machine that has the tool, and the files "web" and "db" with those spans.
pub fn with_tool(scene: fn()) {
  scenarios.run(main, autostart: false, files: [("web", web_spans), ("db", db_spans)], scene)
}

// Files

test "spans are gathered from files and standard input" with scenarios {
  with_tool(() => {
    expected = CommandResult { stdout: run_command("web db").stdout }
    expect expected.stdout.contains("Request t1: 100 ms, 2 spans")
    expect run_command("web db") == expected
    expect run_command("db -", input: web_spans) == expected
    expect run_command("", input: "{web_spans}\r\n  \n{db_spans}") == expected
  })
}

test "input with no spans is no error" with scenarios {
  with_tool(() => {
    expect run_command("--by page", input: "\n")
      == CommandResult { stdout: "0 spans in 0 requests of 0 pages\n" }
  })
}

// Options

test "--request picks one request" with scenarios {
  with_tool(() => {
    expect run_command("web - db --request t1", input: web_spans.replace("t1", "t2"))
      == run_command("web db")
    expect run_command("web --request t2")
      == CommandResult { exit_code: 2, stderr: "spantree: no span has the trace t2\n" }
  })
}

test "--slowest limits the waterfalls, but not the summary" with scenarios {
  with_tool(() => {
    slower = web_spans.replace("t1", "t2").replace("100", "300")
    expect run_command("web - --slowest 1 --width 8", input: slower).stdout == """
      2 spans in 2 requests of 1 shape
      Times are in ms. █ is own time, ░ is waiting for children, and · is a lost parent.

      === Shape 1: web: GET /cart
      2 requests, median 200 ms, slowest 300 ms
      Most own time:
        400 ms  100%  web: GET /cart

      Request t2: 300 ms, 1 span
      start  total  own  waiting  timeline    run  operation
          0    300  300        0  |████████|       web: GET /cart #a
      (1 waterfall not shown)

      """
  })
}

test "bars have 40 columns unless --width says otherwise" with scenarios {
  with_tool(() => {
    expect run_command("web").stdout.contains("|{"█".repeat(40)}|")
  })
}

test "--unit says what the times count" with scenarios {
  with_tool(() => {
    expect run_command("web --unit s").stdout.contains("Request t1: 100,000 ms")
    expect run_command("web --unit us").stdout.contains("Request t1: 0.1 ms")
  })
}

test "timestamps and numbers in the --unit can be mixed" with scenarios {
  input = """
    \{"trace":"r1","id":"a","service":"web","name":"GET /","start":"2027-01-06T01:00:00+01:00","end":"2027-01-06T00:00:00.1Z"}
    \{"trace":"r1","id":"b","parent":"a","service":"db","name":"query","start":1799193600.02,"end":1799193600.0505}
    \{"trace":"r2","id":"a","service":"web","name":"GET /other","start":0,"end":1}

    """
  report = """
    2 spans in 1 request of 1 shape
    Times are in ms. █ is own time, ░ is waiting for children, and · is a lost parent.

    === Shape 1: web: GET /
    1 request, of 100 ms
    Most own time:
      69.5 ms  70%  web: GET /
      30.5 ms  31%  db: query

    Request r1: 100 ms, 2 spans
    start  total   own  waiting  timeline      run  operation
      0.0  100.0  69.5     30.5  |██░░░█████|       web: GET / #a
     20.0   30.5  30.5      0.0  |  ███     |       └─ db: query #b

    """

  with_tool(() => {
    expect run_command("--unit s --request r1 --width 10", input)
      == CommandResult { stdout: report }
  })
}

test "--min-run sets the shortest run, and it's only in color on a terminal" with scenarios {
  with_tool(() => {
    second = db_spans.replace(`"b"`, `"c"`).replace("60", "70").replace("10", "60")
    write_file("more", second)
    expect not run_command("web db more").stdout.contains("»")

    piped = run_command("web db more --min-run 2").stdout
    expect piped.contains("»1: 2 calls in a row took 60 ms") and not piped.contains("\u{1b}")
    expect run_command("TERM=xterm web db more --min-run 2", has_terminal: true).stdout
      .contains("\u{1b}[33m")

    plain = run_command("TERM=xterm NO_COLOR=1 web db more --min-run 2", has_terminal: true).stdout
    expect plain.contains("»1") and not plain.contains("\u{1b}")
  })
}

test "--by is shape unless it says page, and takes nothing else" with scenarios {
  with_tool(() => {
    expect run_command("web db --by shape") == run_command("web db")
    refused = run_command("web db --by {each("service", "pages", "Page", "p", "")}")
    expect refused.exit_code == 2 and refused.stdout.is_empty()
  })
}

test "--by page works with --request, --min-run, --unit and color" with scenarios {
  with_tool(() => {
    second = db_spans.replace(`"b"`, `"c"`).replace("60", "70").replace("10", "60")
    write_file("more", second + web_spans.replace("t1", "t2"))
    command = "web db more --by page --request t1 --unit s"
    expect run_command(command).stdout.starts_with("3 spans in 1 request of 1 page\n")
    expect not run_command(command).stdout.contains("Batching")

    shown = run_command("TERM=xterm {command} --min-run 2", has_terminal: true).stdout
    expect shown.contains("  10,000 ms  10,000 ms  up to 2 in a row  in 1 request  db: SELECT ?")
    expect shown.count("\u{1b}[33m") == 2
  })
}

// Exit codes

test "a file that can't be read, or a wrong option, stops the command" with scenarios {
  with_tool(() => {
    expect run_command("web x")
      == CommandResult { exit_code: 2, stderr: "spantree: \"x\": no such file or folder\n" }
    expect run_command(
      "web {each("--unit days", "--min-run 1", "--width 0", "--slowest -1")}"
    ).exit_code == 2
  })
}

test "a --caller with no =, an empty side or a repeated service is a wrong option" with scenarios {
  (value, problem) = each(
    ("db", "--caller takes NAME=VALUE"),
    ("db=", "--caller: needs a name on each side of the ="),
    ("=cart", "--caller takes NAME=VALUE"),
    ("==cart", "--caller takes NAME=VALUE"),
    ("db=cart --caller db=web", "--caller: can't be given twice for one service"),
    ("db=cart --caller a=b --caller db=cart", "--caller: can't be given twice for one service"),
  )

  with_tool(() => {
    result = run_command("web --caller {value}")
    expect (result.exit_code, result.stdout) == (2, "")
    expect result.stderr == "spantree: {problem} (see --help)\n"
  })
}

test "a reader that goes away ends the tool with 141" with scenarios {
  with_tool(() => {
    process = start_command("web")
    process.close_output()
    expect process.wait_for_exit(1m) == 141
  })
}
