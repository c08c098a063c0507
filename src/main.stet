// The command: reads spans from files or standard input, and prints the report.
import cli
import io
import json
import printf
import terminal
import ./collection { Collection }
import ./input { Unit }
import ./report { Grouping, Settings, write_report }
import ./runs { MinRun }
import ./timeline { Width }
import ./waterfall { Style }

// A service, and the only service that calls it.
type CallerPair = (Text, Text)
  where not it.0.is_empty() and not it.1.is_empty(), "needs a name on each side of the ="

type CallerPairs = List<CallerPair>
  where Set.of(it.map(pair => pair.0)).size == it.size, "can't be given twice for one service"

// Builds each request's call tree from spans, which are read as one JSON object per line.
data Options {
  files: List<cli.FileOrDash>,  // where the spans are (default: standard input)
  grouping: Grouping = :shape,  // what to group the requests by
  callers: CallerPairs,         // let only spans of CALLER adopt the orphans of SERVICE
  request: Text?,               // report only on the request with this trace
  slowest: Size?,               // print only the N slowest waterfalls of each shape or page
  unit: Unit = :ms,             // what a start or an end counts, if it's a number
  min_run: MinRun = 3,          // how many similar calls in a row make a run
  width: Width = 40,            // how many columns the bars have
}

Options is cli.Cli {
  files as "FILE",
  grouping as "--by",
  callers as "--caller SERVICE=CALLER",
  request as "--request TRACE",
  unit as "--unit"
}

// The spans that have been read, and whether any input had to be left out.
type Reading { spans: Collection = Collection(), is_incomplete: Bool = false }

// Prints a message on standard error. It may have text from the input.
fn complain(message: Str) {
  io.print_error("spantree: {printf.replace_control_chars(message)}")
}

fn Reading.leave_out(edit self, warning: Str) {
  complain(warning)
  @is_incomplete = true
}

// One damaged line shouldn't hide thousands of good ones, so it's reported and skipped.
fn Reading.add_line(edit self, line: [u8], source: Str, line_number: Int, options: Options) {
  claim @is_incomplete == (old @is_incomplete or complain called)

  // There's a warning for a damaged line, and where one of two different records is dropped.
  claim if not line.trim().is_empty() and input.parse_span(line, options.unit) fails json.Error(_) {
    complain called
  }

  claim if not line.trim().is_empty() and input.parse_span(line, options.unit) returns record {
    if options.request is none or options.request == record.trace {
      earlier = (old @spans).find(record.trace, record.id)
      @spans.find(record.trace, record.id) is some(kept)
        and (complain called) == (earlier is not none and earlier != record)
        and (kept == record or complain called)
    }
  }

  // No span that's been read is dropped or changed without one.
  claim every trace: Text, id: Text {
    if (old @spans).find(trace, id) is some(span) {
      @spans.find(trace, id) == span or complain called
    }
  }

  // A line only adds or replaces the span that it records, and none that --request leaves out.
  claim every trace: Text, id: Text {
    if @spans.find(trace, id) != (old @spans).find(trace, id) {
      input.parse_span(line, options.unit) returns record
        and @spans.find(trace, id) == record
        and (options.request is none or options.request == trace)
    }
  }

  if line.trim().is_empty() { return }
  parsed = input.parse_span(line, options.unit) catch e {
    return @leave_out("{source}:{line_number}: skipped: {e}")
  }

  if options.request is some(trace) and parsed.trace != trace { return }
  if @spans.add(parsed) is :conflicts_with_earlier {
    @leave_out(
      "{source}:{line_number}: span {parsed.id} of request {parsed.trace} differs from an "
        + "earlier record of it, and only the longest is kept"
    )
  }
}

fn Reading.add_lines(edit self, take reader: io.Reader, source: Str, options: Options) {
  var line_number = 0
  reader.each_line(line => {
    line_number += 1
    @add_line(line, source, line_number, options)
  })
}

fn read_spans(options: Options) -> Reading {
  claim if succeeds { result.is_incomplete == (complain called) }

  var reading = Reading {}
  if options.files.is_empty() { reading.add_lines(io.stdin(), "-", options) }
  for file in options.files {
    reading.add_lines(io.reader_or_stdin(file.path()), file.text(), options)
  }

  reading
}

fn main() -> u8 {
  // After a warning, the exit code is never 0.
  claim if complain called { result != 0 }

  // The report is on all that was read.
  claim before write_report(collection, _, _) {
    last read_spans returned reading and identical(collection, reading.spans)
  }

  options = cli.read<Options>("spantree") catch e { return cli.report(e) }
  reading = read_spans(options) catch e { return io.report(2, "spantree: {e}") }
  if options.request is some(trace) and reading.spans.requests.is_empty() {
    complain("no span has the trace {trace}")
    return 2
  }

  has_color = terminal.palette(:output) is not :plain | :no_color
  style = Style { width: options.width, has_color }
  settings = Settings {
    grouping: options.grouping,
    callers: Frozen.of(Map.of(options.callers, pair => pair)),
    min_run: options.min_run,
    style,
    slowest: options.slowest,
  }

  io.with_stdout(add => write_report(reading.spans, settings, add)) catch e {
    return io.report(2, "spantree: the output is incomplete: {e}")
  }

  if reading.is_incomplete { 1 } else { 0 }
}
