// Which spans are roots, when their parents are zeros or themselves.
import server/scenarios { CommandResult, run_command }
import ../main { with_tool }

// Returns the record of the span "a", with the JSON value `parent`.
fn record_with(parent: Str) -> Text {
  `{"trace":"t","id":"a","name":"get","start":0,"end":1,"parent":` + parent + "}\n"
}

test "a span whose parent is zero is a root" with scenarios {
  input = """
    \{"trace":"r1","id":7,"parent":0,"service":"web","name":"GET /","start":0,"end":100}
    \{"trace":"r1","id":8,"parent":7,"service":"db","name":"query","start":10,"end":50}
    \{"trace":"r2","id":"a","parent":"0000000000000000","service":"web","name":"GET /","start":0,"end":60}
    \{"trace":"r2","id":"b","parent":"0000000000000000","service":"web","name":"flush","start":20,"end":30}

    """
  report = """
    4 spans in 2 requests of 2 shapes
    Times are in ms. █ is own time, ░ is waiting for children, and · is a lost parent.

    === Shape 1: web: GET /
    1 request, of 100 ms
    Most own time:
      60 ms  60%  web: GET /
      40 ms  40%  db: query

    Request r1: 100 ms, 2 spans
    start  total  own  waiting  timeline                run  operation
        0    100   60       40  |██░░░░░░░░██████████|       web: GET / #7
       10     40   40        0  |  ████████          |       └─ db: query #8

    === Shape 2: web: GET /
    1 request, of 60 ms
    Most own time:
      60 ms  86%  web: GET /
      10 ms  14%  web: flush

    Request r2: 60 ms, 2 spans
    start  total  own  waiting  timeline                run  operation
        0     60   60        0  |████████████████████|       web: GET / #a
       20     10   10        0  |       ███          |       web: flush #b

    """

  with_tool(() => {
    expect run_command("--width 20", input) == CommandResult { stdout: report }
  })
}

test "a zero is a parent if a span has exactly that id, and 0x0 always is" with scenarios {
  input = """
    \{"trace":"r1","id":0,"service":"web","name":"GET /","start":0,"end":100}
    \{"trace":"r1","id":1,"parent":0,"service":"db","name":"query","start":10,"end":50}
    \{"trace":"r1","id":2,"parent":"00","service":"web","name":"flush","start":60,"end":70}
    \{"trace":"r2","id":"a","parent":"0x0","service":"web","name":"ping","start":5,"end":5}

    """
  report = """
    4 spans in 2 requests of 2 shapes
    Times are in ms. █ is own time, ░ is waiting for children, and · is a lost parent.

    === Shape 1: web: GET /
    1 request, of 100 ms
    Most own time:
      60 ms  55%  web: GET /
      40 ms  36%  db: query
      10 ms   9%  web: flush

    Request r1: 100 ms, 3 spans
    start  total  own  waiting  timeline                run  operation
        0    100   60       40  |██░░░░░░░░██████████|       web: GET / #0
       10     40   40        0  |  ████████          |       └─ db: query #1
       60     10   10        0  |            ██      |       web: flush #2

    === Shape 2: web: ping
    1 request, of 0 ms
    Lost parents cover 0 ms, which their callers may show as own time.

    Request r2: 0 ms, 1 span
    start  total  own  waiting  timeline                run  operation
        0      0    ?        ?  |·                   |       (lost parent #0x0)  [no plausible parent encloses all of its children]
        0      0    0        0  |█                   |       └─ web: ping #a

    """

  with_tool(() => {
    expect run_command("--width 20", input) == CommandResult { stdout: report }
  })
}

test "a span that names itself is a plain root only if its id is zeros" with scenarios {
  input = """
    \{"trace":"r1","id":0,"parent":0,"service":"web","name":"GET /","start":0,"end":100}
    \{"trace":"r1","id":1,"parent":0,"service":"db","name":"query","start":10,"end":50}
    \{"trace":"r2","id":7,"parent":7,"service":"web","name":"GET /","start":0,"end":60}

    """
  report = """
    3 spans in 2 requests of 2 shapes
    Times are in ms. █ is own time, ░ is waiting for children, and · is a lost parent.

    === Shape 1: web: GET /
    1 request, of 100 ms
    Most own time:
      60 ms  60%  web: GET /
      40 ms  40%  db: query

    Request r1: 100 ms, 2 spans
    start  total  own  waiting  timeline                run  operation
        0    100   60       40  |██░░░░░░░░██████████|       web: GET / #0
       10     40   40        0  |  ████████          |       └─ db: query #1

    === Shape 2: web: GET /
    1 request, of 60 ms
    Most own time:
      60 ms  100%  web: GET /

    Request r2: 60 ms, 1 span
    start  total  own  waiting  timeline                run  operation
        0     60   60        0  |████████████████████|       web: GET / #7  [cut from #7 to break a loop]

    """

  with_tool(() => {
    expect run_command("--by shape --width 20", input) == CommandResult { stdout: report }
    expect run_command("--by page", input).stdout.count("to break a loop") == 1
  })
}

test "a number that equals zero but isn't written as just zeros names a parent" with scenarios {
  parent = each("-0", "0.0", "0e0")
  with_tool(() => {
    expect run_command("", input: record_with(parent)).stdout.contains("(lost parent #{parent})")
  })
}

test "records that write a root's parent differently still disagree" with scenarios {
  other = each("null", `"00"`)
  with_tool(() => {
    expect run_command("", input: record_with("0") + record_with(other)) == CommandResult {
      exit_code: 1,
      stdout: run_command("", input: record_with("null")).stdout,
      stderr: "spantree: -:2: span a of request t differs from an earlier record of it, "
        + "and only the longest is kept\n",
    }
  })
}
