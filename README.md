# spantree

Builds a call tree for each request from scattered spans, and shows where the time went. It
separates each operation's own time from its waiting, groups requests by the shape of their trees,
and marks runs of similar calls that could have been batched.

Build it with `stet release -o out/spantree`, and then try it:

```
$ out/spantree examples/shop.jsonl --slowest 1 --width 20
15 spans in 3 requests of 2 shapes
Times are in ms. █ is own time, ░ is waiting for children, and · is a lost parent.

=== Shape 1: web: GET /cart/?
2 requests, median 145 ms, slowest 200 ms
Most own time:
  131 ms  41%  db: SELECT item ?
   74 ms  23%  cart: load
   59 ms  18%  web: GET /cart/?
Batching might save:
  73 ms  up to 4 in a row  in 1 request  db: SELECT item ?

Request r1: 200 ms, 7 spans
start  total  own  waiting  timeline                run  operation
    0    200   35      165  |█░░░░░░░░░░░░░░░░███|       web: GET /cart/7 #a
    5     30   30        0  | ███                |       ├─ auth: check token #b
   20    150   44      106  |  ██░░░░░░░░░░░██   |       └─ cart: load #c
   40     25   25        0  |    ███             |  »1      ├─ db: SELECT item 31 #d
   66     24   24        0  |       ██           |  »1      ├─ db: SELECT item 38 #e
   92     33   33        0  |         ████       |  »1      ├─ db: SELECT item 45 #f
  126     24   24        0  |             ██     |  »1      └─ db: SELECT item 52 #g
»1: 4 calls in a row took 106 ms, and one batch might save 73 ms: db: SELECT item ?
(1 waterfall not shown)

=== Shape 2: web: POST /pay
1 request, of 120 ms
Most own time:
  70 ms  47%  bank: charge
  35 ms  23%  web: POST /pay
  30 ms  20%  db: INSERT receipt

Request r3: 120 ms, 4 spans
start  total  own  waiting  timeline                run  operation
    0    120   35       85  |█░░██░░░░░░░░░░░░███|       web: POST /pay #a
    5     15   15        0  | ██                 |       ├─ db: SELECT card 4 #c  [adopted: its parent #x was lost]
   30     70   70        0  |     ████████████   |       └─ bank: charge #b
   60     30    ?        ?  |          ·····     |       (lost parent #y)  [more than one plausible parent]
   60     30   30        0  |          █████     |       └─ db: INSERT receipt #d
```

## Input
Name any number of files, or none (or `-`) for standard input. Each line is a span, in any order:

```json
{"trace":"r1","id":"c","parent":"a","service":"cart","name":"load","start":20,"end":170}
```

Spans with the same `trace` are one request. `trace`, `id` and `parent` are strings or numbers.
A root's `parent` is left out, null or empty. `service` is optional, and other fields are ignored.
`start` and `end` are numbers or RFC 3339 timestamps, and are rounded to a microsecond.

| Option | What it does |
|-|-|
| `--request TRACE` | reports on just that request |
| `--slowest N` | prints only the N slowest waterfalls of each shape, and with 0 just the summaries |
| `--unit s\|ms\|us\|ns` | says what a numeric time counts (default `ms`) |
| `--min-run N` | sets how many similar calls make a run (default 3) |
| `--width N` | sets how wide the bars are (default 40) |

It exits with 1 if it printed the report but left a record out, because a line was damaged or two
records of one span disagreed. Standard error says which lines. It exits with 2 for a wrong option,
a file that can't be read, or a `--request` that isn't there.

## Reading the report
- **Own time** is the part of a span when none of its children was running.
- **An orphan** names a parent that was lost. Any other span of the request is a plausible parent,
  unless it's below that same lost parent. The orphans of one lost parent are adopted together, and
  only if each is enclosed by exactly one plausible parent, and it's the same one. Otherwise they go
  below a placeholder, which says why.
- **Similar calls** have the same service, and names that differ only in numbers, UUIDs, hex ids or
  'quoted strings'. Those are shown as `?`.
- **A run** (`»1`, and yellow on a terminal) is similar calls with one parent, made one after
  another. The saving is an estimate, which supposes that one batch takes as long as the slowest
  call, and that no call needs an earlier one's answer.
- **A shape** is which kinds of call are below which, whatever their order and number.

A million spans take about 5 seconds and 1 GB of memory.

## What's proved, and what's tested
These are proved, for every call that returns:
- Records are gathered with one span for each trace and id. Adding a record never loses another
  span, and two records that disagree are always noticed.
- A walk of a request's tree meets each span that it was built from exactly once.
- No span is its own ancestor.
- Own time is exactly the number of microseconds in a span when none of its children was running,
  so it's never negative.
- A span is only ever below the parent that it names, that parent's placeholder, or, if that parent
  was lost, the only plausible parent that encloses it.
- The calls in a run are of one kind, there are enough of them, and each ends before the next starts
  or just as it does.

These are only tested, against slow models on generated input: that a recorded parent is always
kept unless it's cut to break a loop (which also decides what's below a lost parent), that an orphan
is adopted whenever it may be, that every run is found, and the grouping by shape. Generated input
also tests that the printed report has one row for each span, and doesn't depend on the order of the
input. Parsing, which names count as similar, the summaries and the drawing are tested by examples.
A script runs 100,000 spans that are wide, deep, looping or all orphans.
