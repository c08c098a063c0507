// These tests run the real main on a simulated machine.
import server/scenarios { CommandResult, run_command, start_command }

const web_spans = """
  \{"trace":"t1","id":"a","service":"web","name":"GET /cart","start":0,"end":100}

  """

const db_spans = """
  \{"trace":"t1","id":"b","parent":"a","service":"db","name":"SELECT 1","start":10,"end":60}

  """

fn with_tool(scene: fn()) {
  scenarios.run(main, autostart: false, files: [("web", web_spans), ("db", db_spans)], scene)
}

test "spans are gathered from files and standard input" with scenarios {
  with_tool(() => {
    expected = CommandResult { stdout: run_command("web db").stdout }
    expect expected.stdout.contains("Request t1: 100 ms, 2 spans")
    expect run_command("web db") == expected
    expect run_command("db -", input: web_spans) == expected
    expect run_command("", input: "{web_spans}\r\n  \n{db_spans}") == expected
  })
}

test "a damaged line is reported, and the rest are used" with scenarios {
  with_tool(() => {
    expect run_command("web -", input: "\n\{\"id\":\"x\"}\n{db_spans}") == CommandResult {
      exit_code: 1,
      stdout: run_command("web db").stdout,
      stderr: "spantree: -:2: skipped: \"trace\": is needed\n",
    }
  })
}

test "a copy is dropped silently, and a conflict with a warning" with scenarios {
  with_tool(() => {
    expected = run_command("web db")
    expect run_command("web db db web") == expected
    expect run_command("web - db", input: db_spans.replace("60", "20")) == CommandResult {
      exit_code: 1,
      stdout: expected.stdout,
      stderr: "spantree: db:1: span b of request t1 differs from an earlier record of it, "
        + "and only the longest is kept\n",
    }
  })
}

test "a file that can't be read, or a wrong option, stops the command" with scenarios {
  with_tool(() => {
    expect run_command("web x")
      == CommandResult { exit_code: 2, stderr: "spantree: \"x\": no such file or folder\n" }
    expect run_command("web --unit days").exit_code == 2
  })
}

test "a reader that goes away ends the tool with 141" with scenarios {
  with_tool(() => {
    process = start_command("web")
    process.close_output()
    expect process.wait_for_exit(1m) == 141
  })
}
