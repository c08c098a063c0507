// Lines that are damaged, repeated or in conflict, and the warnings about them.
import server/scenarios { CommandResult, run_command, write_file }
import ../main { db_spans, web_spans, with_tool }
import ../samples { Sketch, span_of }
import ../span { Span }
import ./helpers { line_of }

// What a generated line holds, and whether it's in the first file or the second.
type Line = record(Sketch) | blank | damaged
type Lines = List<(Line, Bool)> where it.size <= 16

// Returns a root's line, and then that of a query with these fields added.
fn query_with(fields: Str) -> Text {
  line_of(span_of("web", "r", "", 0, 100, "GET /"))
    + line_of(span_of("db", "a", "r", 5, 95, "query")).replace(`}`, ",{fields}" + `}`)
}

test "a damaged line is reported, and the rest are used" with scenarios {
  with_tool(() => {
    expect run_command("web -", input: "\n\{\"id\":\"x\"}\n{db_spans}") == CommandResult {
      exit_code: 1,
      stdout: run_command("web db").stdout,
      stderr: "spantree: -:2: skipped: \"trace\": is needed\n",
    }
  })
}

test "a copy is dropped silently, and a conflict with a warning" with scenarios {
  with_tool(() => {
    expected = run_command("web db")
    expect run_command("web db db web") == expected
    expect run_command("web - db", input: db_spans.replace("60", "20")) == CommandResult {
      exit_code: 1,
      stdout: expected.stdout,
      stderr: "spantree: db:1: span b of request t1 differs from an earlier record of it, "
        + "and only the longest is kept\n",
    }
  })
}

test "an id can't add a line to the warnings or control the terminal" with scenarios {
  with_tool(() => {
    hostile = web_spans.replace(`"a"`, `"a\n\u001b"`)
    expect run_command("", input: hostile + hostile.replace("100", "90")).stderr
      == "spantree: -:2: span a\u{fffd}\u{fffd} of request t1 differs from an earlier record of it, "
        + "and only the longest is kept\n"
  })
}

test "no record is left out without a warning, whichever file it's in" (lines: Lines)
    with scenarios {
  var files: [Text; 2] = ["", ""], records = List<Span>()
  for (line, is_second) in lines {
    if line is :record(sketch) { records.push_unique(sketch.span()) }
    files[Int(is_second)].add(match line {
      :record(sketch) => line_of(sketch.span())
      :blank => " \n"
      :damaged => "\{\"trace\":\n"
    })
  }

  damaged = lines.count(((line, _)) => line is :damaged)
  by_id = records.group_by(span => span.id)
  with_tool(() => {
    write_file("first", files[0])
    write_file("second", files[1])
    result = run_command("first second --unit us")
    expect result.stderr.count("skipped") == damaged
    expect result.exit_code == if damaged > 0 or records.size > by_id.size { 1 } else { 0 }
    for id, versions in by_id {
      expect result.stderr.contains("span {id} of request t differs") == (versions.size > 1)
    }

    expect result.stdout.starts_with("{by_id.size} span")
    expect run_command("second first --unit us").stdout == result.stdout
  })
}

test "a span is read though an ignored field is repeated, or repeats a key" with scenarios {
  input = query_with(`"tags":{"peer":"a","peer":"b"},"log":1,"log":[{"id":"x","id":"y"}]`)
  report = """
    2 spans in 1 request of 1 shape
    Times are in ms. █ is own time, ░ is waiting for children, and · is a lost parent.

    === Shape 1: web: GET /
    1 request, of 100 ms
    Most own time:
      90 ms  90%  db: query
      10 ms  10%  web: GET /

    Request t: 100 ms, 2 spans
    start  total  own  waiting  timeline      run  operation
        0    100   10       90  |█░░░░░░░░█|       web: GET / #r
        5     90   90        0  | █████████|       └─ db: query #a

    """

  with_tool(() => {
    expect run_command("--width 10 --unit us", input) == CommandResult { stdout: report }
  })
}

test "a line that repeats one of a span's own fields is skipped, and the warning names it"
    with scenarios {
  report = """
    1 span in 1 request of 1 shape
    Times are in ms. █ is own time, ░ is waiting for children, and · is a lost parent.

    === Shape 1: web: GET /
    1 request, of 100 ms
    Most own time:
      100 ms  100%  web: GET /

    Request t: 100 ms, 1 span
    start  total  own  waiting  timeline      run  operation
        0    100  100        0  |██████████|       web: GET / #r

    """

  with_tool(() => {
    expect run_command("--width 10 --unit us", input: query_with(`"service":"db"`))
      == CommandResult {
        exit_code: 1,
        stdout: report,
        stderr: "spantree: -:2: skipped: \"service\": is given more than once\n",
      }
  })
}

test "copies and conflicts are settled across files and standard input" with scenarios {
  web = """
    \{"trace":"r","id":"a","service":"web","name":"GET /cart/7","start":0,"end":100}
    \{"trace":"r","id":"a","service":"web","name":"GET /cart/7","start":0,"end":100}

    """
  db = """
    \{"trace":"r","id":"c","parent":"b","service":"db","name":"query","start":20,"end":70}

    """
  input = """
    \{"trace":"r","id":"b","parent":"a","service":"cart","name":"load","start":10,"end":90}
    \{"trace":"r","id":"c","parent":"b","service":"db","name":"query","start":20,"end":40}

    """
  report = """
    3 spans in 1 request of 1 shape
    Times are in ms. █ is own time, ░ is waiting for children, and · is a lost parent.

    === Shape 1: web: GET /cart/?
    1 request, of 100 ms
    Most own time:
      50 ms  50%  db: query
      30 ms  30%  cart: load
      20 ms  20%  web: GET /cart/?

    Request r: 100 ms, 3 spans
    start  total  own  waiting  timeline      run  operation
        0    100   20       80  |█░░░░░░░░█|       web: GET /cart/7 #a
       10     80   30       50  | █░░░░░██ |       └─ cart: load #b
       20     50   50        0  |  █████   |          └─ db: query #c

    """

  with_tool(() => {
    write_file("web.jsonl", web)
    write_file("db.jsonl", db)
    expect run_command("web.jsonl - db.jsonl --width 10", input) == CommandResult {
      exit_code: 1,
      stdout: report,
      stderr: "spantree: db.jsonl:1: span c of request r differs from an earlier record of it, "
        + "and only the longest is kept\n",
    }
  })
}

test "a blank line counts in the warnings' numbers, and control characters are replaced"
    with scenarios {
  input = """
    \{"trace":"r","id":"a","service":"web","name":"GET /\\u001b[2J","start":0,"end":100}

    \{"trace":"r","id":"b","parent":"a","service":"db","name":"query","start":60,"end":50}
    \{"trace":"r","id":
    \{"trace":"r","id":"d","parent":"a","service":"db","name":"write\\nagain","start":70,"end":90}

    """
  report = """
    2 spans in 1 request of 1 shape
    Times are in ms. █ is own time, ░ is waiting for children, and · is a lost parent.

    === Shape 1: web: GET /�[2J
    1 request, of 100 ms
    Most own time:
      80 ms  80%  web: GET /�[2J
      20 ms  20%  db: write�again

    Request r: 100 ms, 2 spans
    start  total  own  waiting  timeline      run  operation
        0    100   80       20  |███████░░█|       web: GET /�[2J #a
       70     20   20        0  |       ██ |       └─ db: write�again #d

    """

  with_tool(() => {
    result = run_command("--width 10", input)
    expect (result.exit_code, result.stdout) == (1, report)
    expect result.stderr.lines().map(line => line.cut_text(": skipped: ").0)
      == ["spantree: -:3", "spantree: -:4"]
  })
}
