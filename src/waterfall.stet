// Prints one request's tree, with a row for each node.
import decimal
import printf
import unicode
import ./critical_path { critical_path }
import ./interval { as_milliseconds }
import ./runs { Run }
import ./span { Span, label }
import ./timeline { Timeline, Width }
import ./tree { Tree }

// Deeper rows give their depth as a number, or the output would grow with the depth squared.
const max_indent = 40

// The columns, from left to right. Each one's name is its heading.
table Column | align: unicode.Align {
  start      | :right
  total      | :right
  own        | :right
  waiting    | :right
  path       | :right
  timeline   | :left
  run        | :left
  operation  | :left
}

pub data Style { width: Width, has_color: Bool = false }

pub fn waterfall(tree: Tree, runs: [Run], style: Style, shows_path: Bool = false) -> Text {
  columns = Column.all.filter(column => column != :path or shows_path)
  marks = run_marks(runs)
  rows = table_rows(tree, columns, marks, style.width)
  table = unicode.format_table(rows, columns.map(column => column.align))

  shown = if style.has_color { with_runs_in_yellow(table, tree, marks) } else { table }
  "{title(tree)}\n{shown}{list_runs(runs)}"
}

fn title(tree: Tree) -> Text {
  trace = printf.replace_control_chars(tree.trace())
  spans = tree.lineage.spans.size.with_noun("span", "spans")
  "Request {trace}: {as_milliseconds(tree.extent().length())} ms, {spans}"
}

// Returns the headings, and then each node's cells in the forest's order.
fn table_rows(
  tree: Tree,
  columns: [Column],
  marks: Map<Size, Text>,
  width: Width,
) -> List<List<Text>> {
  timeline = Timeline { extent: tree.extent(), width }
  places = places_needed(tree)
  path = if columns.has(:path) { path_times(tree) } else { Map<Size, Int>() }
  var rows: List<List<Text>> = [columns.map(column => "{column.name}")], branches = Branches {}
  for node in tree.forest.order {
    time = tree.time(node)
    own: Int? = if tree.node(node) is :lost(_) { none } else { tree.own_time(node) }
    rows.push(columns.map(column => match column {
      :start => cell(time.start - timeline.extent.start, places)
      :total => cell(time.length(), places)
      :own => own.map(micros => cell(micros, places)) else "?"
      :waiting => own.map(micros => cell(time.length() - micros, places)) else "?"
      :path => path.get(node).map(micros => cell(micros, places)) else ""
      :timeline => bar(tree, node, timeline)
      :run => marks.get(node) else ""
      :operation => branches.next(tree, node) + describe(tree, node)
    }))
  }

  rows
}

// The color is added once the table is laid out, because that replaces any escape in a cell.
fn with_runs_in_yellow(table: Str, tree: Tree, marks: Map<Size, Text>) -> Text {
  lines = table.lines()
  var text = "{lines[0]}\n"
  for row, node in tree.forest.order {
    line = lines[row + 1]
    text.add(if marks.has(node) { "{in_yellow(line)}\n" } else { "{line}\n" })
  }

  text
}

fn in_yellow(text: Str) -> Text { "\u{1b}[33m{text}\u{1b}[0m" }

fn run_mark(at: Size) -> Text { "»{at + 1}" }

// Returns the mark of each node that's in a run.
fn run_marks(runs: [Run]) -> Map<Size, Text> {
  var marks = Map<Size, Text>()
  for at, run in runs {
    for call in run.calls { marks[call.node] = run_mark(at) }
  }

  marks
}

fn list_runs(runs: [Run]) -> Text {
  var text = ""
  for at, run in runs { text.add("{run_mark(at)}: {describe_run(run)}\n") }
  text
}

fn describe_run(run: Run) -> Text {
  took = as_milliseconds(run.time_in_calls())
  "{run.calls.size.with_commas()} calls in a row took {took} ms, and one batch might save "
    + "{as_milliseconds(run.saving())} ms: {printf.replace_control_chars(run.kind().label())}"
}

// Returns the fewest decimal places that show each of the request's times exactly, in milliseconds.
fn places_needed(tree: Tree) -> decimal.Places {
  origin = tree.extent().start
  for places in 0..3 {
    step = 10.pow(3 - places)
    is_exact = tree.lineage.spans.all(
      span => (span.time.start - origin) % step == 0 and span.time.length() % step == 0
    )
    if is_exact { return places }
  }

  3
}

// Returns the path time of each node that's on the critical path.
fn path_times(tree: Tree) -> Map<Size, Int> {
  Map.of(critical_path(tree), step => (step.node, step.path_time))
}

fn cell(micros: Int, places: decimal.Places) -> Text {
  decimal.text(micros / 10.pow(3 - places), places).with_commas()
}

fn bar(tree: Tree, node: Size, timeline: Timeline) -> Text {
  match tree.node(node) {
    :lost(placeholder) => timeline.placeholder_bar(placeholder.time)
    :recorded(span) => timeline.span_bar(span.time, tree.child_times(node))
  }
}

fn describe(tree: Tree, node: Size) -> Text {
  match tree.node(node) {
    :lost(placeholder) => "(lost parent #{placeholder.id})  [{placeholder.refusal.reason}]"
    :recorded(span) => {
      note = if link_note(tree, node, span) is some(text) { "  [{text}]" } else { "" }
      "{label(span.service, span.name)} #{span.id}{note}"
    }
  }
}

// Says what's unusual about where a span is, if anything.
fn link_note(tree: Tree, node: Size, span: Span) -> Text? {
  named = try span.parent
  above = tree.forest.places[node].parent else return "cut from #{named} to break a loop"
  if tree.node(above) is :recorded(parent) and parent.id != named {
    return "adopted: its parent #{named} was lost"
  }

  if tree.time(above).encloses(span.time) { none } else { "runs outside its parent" }
}

// The lines that join each row to its parent. At each level down to the latest row, it keeps
// whether a sibling is still to come.
type Branches { continues: List<Bool> = [] }

// Returns the lines for a node's row. The nodes have to come in the forest's order.
fn Branches.next(edit self, tree: Tree, node: Size) -> Text {
  place = tree.forest.places[node]
  parent = place.parent else return ""
  is_last = tree.forest.children[parent].last() == node
  @continues.truncate(place.depth - 1)
  lines = @continues.first_items(max_indent).map(continues => if continues { "│  " } else { "   " })
  @continues.push(not is_last)

  depth = if place.depth > max_indent + 1 { "(depth {place.depth}) " } else { "" }
  lines.join("") + (if is_last { "└─ " } else { "├─ " }) + depth
}
