// The command: reads spans from files or standard input, and prints the report.
import cli
import io
import printf
import terminal
import ./collection { Collection }
import ./input { Unit }
import ./report { Settings, write_report }
import ./runs { MinRun }
import ./timeline { Width }
import ./waterfall { Style }

// Builds each request's call tree from spans, which are read as one JSON object per line.
data Options {
  files: List<cli.FileOrDash>,  // where the spans are (default: standard input)
  request: Text?,               // report only on the request with this trace
  slowest: Size?,               // print only the N slowest waterfalls of each shape
  unit: Unit = :ms,             // what a start or an end counts, if it's a number
  min_run: MinRun = 3,          // how many similar calls in a row make a run
  width: Width = 40,            // how many columns the bars have
}

Options is cli.Cli {
  files as "FILE", request as "--request TRACE", unit as "--unit"
}

// The spans that have been read, and whether any input had to be left out.
type Reading { spans: Collection = Collection(), is_incomplete: Bool = false }

// Prints a message on standard error. It may have text from the input.
fn complain(message: Str) {
  io.print_error("spantree: {printf.replace_control_chars(message)}")
}

fn Reading.leave_out(edit self, warning: Str) {
  complain(warning)
  @is_incomplete = true
}

// One damaged line shouldn't hide thousands of good ones, so it's reported and skipped.
fn Reading.add_lines(edit self, take reader: io.Reader, source: Str, options: Options) {
  var line_number = 0
  reader.each_line(line => {
    line_number += 1
    if line.trim().is_empty() { return }
    parsed = input.parse_span(line, options.unit) catch e {
      return @leave_out("{source}:{line_number}: skipped: {e}")
    }

    if options.request is some(trace) and parsed.trace != trace { return }
    if @spans.add(parsed) is :conflicts_with_earlier {
      @leave_out(
        "{source}:{line_number}: span {parsed.id} of request {parsed.trace} differs from an "
          + "earlier record of it, and only the longest is kept"
      )
    }
  })
}

fn read_spans(options: Options) -> Reading {
  var reading = Reading {}
  if options.files.is_empty() { reading.add_lines(io.stdin(), "-", options) }
  for file in options.files {
    reading.add_lines(io.reader_or_stdin(file.path()), file.text(), options)
  }

  reading
}

fn main() -> u8 {
  options = cli.read<Options>("spantree") catch e { return cli.report(e) }
  reading = read_spans(options) catch e { return io.report(2, "spantree: {e}") }
  if options.request is some(trace) and reading.spans.requests.is_empty() {
    complain("no span has the trace {trace}")
    return 2
  }

  has_color = terminal.palette(:output) is not :plain | :no_color
  style = Style { width: options.width, has_color }
  settings = Settings { min_run: options.min_run, style, slowest: options.slowest }
  io.with_stdout(add => write_report(reading.spans, settings, add)) catch e {
    return io.report(2, "spantree: the output is incomplete: {e}")
  }

  if reading.is_incomplete { 1 } else { 0 }
}
