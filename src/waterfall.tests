import ./interval { Interval }
import ./samples { Sketch, distinct_spans, sample }

fn draw(spans: [Span]) -> Text { waterfall(Tree(spans), 10) }

test "each row has a span's times, its bar and its place in the tree" {
  spans = [
    Span { ..sample("a", "", 1000, 1100, "GET /cart"), service: "web" },
    sample("b", "a", 1010, 1060),
    sample("c", "b", 1020, 1030),
    sample("d", "a", 1040, 1080),
  ]

  expect draw(spans) == """
    Request t: 100 ms, 4 spans
    start  total  own  waiting                operation
        0    100   30       70  |█░░░░░░░██|  web: GET /cart #a
       10     50   40       10  | █░███    |  ├─ work #b
       20     10   10        0  |  █       |  │  └─ work #c
       40     40   40        0  |    ████  |  └─ work #d

    """
}

test "lost parents, loops and late children are pointed out" {
  spans = [sample("a", "b", 0, 40), sample("b", "a", 30, 50), sample("c", "x", 70, 100)]
  expect draw(spans) == """
    Request t: 100 ms, 3 spans
    start  total  own  waiting                operation
        0     40   30       10  |███░      |  work #a  [cut from #b to break a loop]
       30     20   20        0  |   ██     |  └─ work #b  [runs outside its parent]
       70     30    ?        ?  |       ···|  (lost parent #x)  [no plausible parent encloses all of its children]
       70     30   30        0  |       ███|  └─ work #c

    """
}

test "an adopted orphan is marked, and its time counts as its new parent's waiting" {
  expect draw([sample("a", "", 0, 100), sample("b", "x", 20, 50)]) == """
    Request t: 100 ms, 2 spans
    start  total  own  waiting                operation
        0    100   70       30  |██░░░█████|  work #a
       20     30   30        0  |  ███     |  └─ work #b  [adopted: its parent #x was lost]

    """
}

test "times have as many decimal places as the request needs" {
  brief = Span { ..sample("b", "a", 0, 0), time: Interval { start: 0, end: 250 } }
  expect draw([sample("a", "", 0, 2000), brief]).lines()[2]
    == " 0.00  2,000.00  1,999.75     0.25  |██████████|  work #a"
}

test "a name can't add a row or control the terminal" {
  drawn = draw([Span { ..sample("a\n", "", 0, 1, "x\n\u{1b}[2J"), trace: "\u{1b}\n" }])
  expect drawn.lines().size == 3 and not drawn.contains("\u{1b}")
}

test "indenting stops in a very deep tree" {
  chain = List.filled_by(100, n => sample("{n}", if n == 0 { "" } else { "{n - 1}" }, 0, 1))
  expect draw(chain).ends_with("|  " + " ".repeat(120) + "└─ (depth 99) work #99\n")
}

test "each span has exactly one row" (first: Sketch, others: List<Sketch>) {
  spans = distinct_spans([first] + others)
  drawn = draw(spans)
  for span in spans { expect drawn.count("{span.name} #{span.id}") == 1 }
}
