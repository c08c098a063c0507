// The tests in this folder run the whole command, with a file for each subject. They share these.
import json
import server/scenarios { CommandResult, run_command }
import ../main { with_tool }
import ../span { Span }

// The times are in microseconds, so the command needs `--unit us`.
pub fn line_of(span: Span) -> Text {
  "\{\"trace\":\"{span.trace}\","
    + "\"id\":\"{span.id}\",\"parent\":\"{span.parent else ""}\","
    + "\"service\":\"{span.service}\",\"name\":{json.quote(span.name)},"
    + "\"start\":{span.time.start},\"end\":{span.time.end}"
    + `}`
    + "\n"
}

pub fn lines_of(spans: [Span]) -> Text { spans.map(span => line_of(span)).join("") }

// Runs the command on these spans, and expects it to print just `report` and succeed.
pub fn expect_report(options: Str, spans: [Span], report: Str) {
  with_tool(() => {
    expect run_command("{options} --unit us", input: lines_of(spans))
      == CommandResult { stdout: report }
  })
}
