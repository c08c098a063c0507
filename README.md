# spantree

spantree is a command that shows why a page was slow. It reads spans, which are records of one
operation's start, end and parent, and builds each request's call tree from them. It then shows how
much time each operation spent by itself and how much it waited, and marks similar calls that were
made one after another and could have been batched.

## Running it
Build the program in the project's top folder, and give it a file of spans:

```
$ stet release -o out/spantree
```

```
$ out/spantree examples/shop.jsonl --slowest 1 --width 20
15 spans in 3 requests of 2 shapes
Times are in ms. █ is own time, ░ is waiting for children, and · is a lost parent.

=== Shape 1: web: GET /cart/?
2 requests, median 145 ms, slowest 200 ms
Most own time:
  131 ms  41%  db: SELECT item ?
   74 ms  23%  cart: load
   59 ms  18%  web: GET /cart/?
Batching might save:
  73 ms  up to 4 in a row  in 1 request  db: SELECT item ?

Request r1: 200 ms, 7 spans
start  total  own  waiting  timeline                run  operation
    0    200   35      165  |█░░░░░░░░░░░░░░░░███|       web: GET /cart/7 #a
    5     30   30        0  | ███                |       ├─ auth: check token #b
   20    150   44      106  |  ██░░░░░░░░░░░██   |       └─ cart: load #c
   40     25   25        0  |    ███             |  »1      ├─ db: SELECT item 31 #d
   66     24   24        0  |       ██           |  »1      ├─ db: SELECT item 38 #e
   92     33   33        0  |         ████       |  »1      ├─ db: SELECT item 45 #f
  126     24   24        0  |             ██     |  »1      └─ db: SELECT item 52 #g
»1: 4 calls in a row took 106 ms, and one batch might save 73 ms: db: SELECT item ?
(1 waterfall not shown)

=== Shape 2: web: POST /pay
1 request, of 120 ms
Lost parents cover 30 ms, which their callers may show as own time.
Most own time:
  70 ms  47%  bank: charge
  35 ms  23%  web: POST /pay
  30 ms  20%  db: INSERT receipt

Request r3: 120 ms, 4 spans
start  total  own  waiting  timeline                run  operation
    0    120   35       85  |█░░██░░░░░░░░░░░░███|       web: POST /pay #a
    5     15   15        0  | ██                 |       ├─ db: SELECT card 4 #c  [adopted: its parent #x was lost]
   30     70   70        0  |     ████████████   |       └─ bank: charge #b
   60     30    ?        ?  |          ·····     |       (lost parent #y)  [more than one plausible parent]
   60     30   30        0  |          █████     |       └─ db: INSERT receipt #d
```

The report groups requests whose trees have the same shape. Each group has a summary, and then a
waterfall for each of its requests, which is a table with a row and a bar for each span. Here
`--slowest 1` keeps just the slowest waterfall of each group.

In the first group, the cart made four queries in a row, and one batch might save 73 ms. In the
second, two spans name parents that were never recorded. Only one span could have been the parent of
`#c`, so that one adopts it. Two could have been the parent of `#d`, so it's below a placeholder.

## Input
Name any number of files, or name none (or `-`) to read standard input. Each line is one span as a
JSON object, and the lines may come in any order:

```json
{"trace":"r1","id":"c","parent":"a","service":"cart","name":"load","start":20,"end":170}
```

- `trace`, `id` and `parent` are strings or numbers. Spans with the same `trace` are one request,
  and records with the same `trace` and `id` are one span. If two of those disagree, the longer is
  kept.
- `name` says what the operation was, and `service` may say where it ran.
- `start` and `end` are numbers or RFC 3339 timestamps, and are rounded to a microsecond.
- A root's `parent` is left out, null or empty. It may also be just zeros, as in `0` or
  `"0000000000000000"`, unless another span of the request has exactly that id.
- Other fields are ignored, even if they're repeated or repeat a key. A line that repeats one of the
  span's own seven fields is skipped, even if the values are equal, and the warning names the field.

## Options and exit codes
| Option | What it does |
|-|-|
| `--by shape\|page` | says what to group the requests by (default `shape`) |
| `--caller SERVICE=CALLER` | lets only spans of CALLER adopt the orphans of SERVICE, as described below |
| `--request TRACE` | reports on just that request |
| `--slowest N` | prints only the N slowest waterfalls of each shape or page, and with 0 just the summaries |
| `--unit s\|ms\|us\|ns` | says what a numeric time counts (default `ms`) |
| `--min-run N` | sets how many similar calls make a run (default 3) |
| `--width N` | sets how wide the bars are (default 40) |

The program exits with 1 if it printed the report but left a record out, because a line was damaged
or two records of one span disagreed. A warning on standard error names the damaged line, or for a
conflict, the line that was read later. It exits with 2 for a wrong option, a file that can't be
read, a `--request` that isn't there or a report that can't be written, and otherwise with 0.

## Reading the report
- **A shape** is which kinds of call are below which, whatever their order and number.
- **Own time** is the part of a span when none of its children was running.
- **An orphan** names a parent that was lost. Any other span of the request is a plausible parent,
  unless it's below that same lost parent, or `--caller` rules it out. The orphans of one lost parent
  are adopted together, and only if each is enclosed by exactly one plausible parent, and it's the
  same one. Otherwise they go below a placeholder, which says why. Placeholders follow the roots, by
  their own starts, then the longer first, and then by the lost parent's id as text.
- **Lost parents cover** the time when at least one of a request's placeholders is running, added up
  over the shape's requests. The records can't say who was waiting then, so that time is subtracted
  from no span, and a caller that only waited may be listed under "Most own time".
- **Similar calls** have the same service, and names that differ only in numbers, UUIDs, hex ids or
  'quoted strings'. Those are shown as `?`, and such calls are of one **kind**. Digits inside a word,
  as in `ec2`, are part of the name. A `?` in the name never joins a value directly before it, so
  `/products/42?lang=en` is shown as `/products/??lang=en`, and differs from `/products/?lang=en`.
- **A run** (`»1`, and yellow on a terminal) is similar calls with one parent, made one after
  another. Its saving is the time of all its calls but the slowest.
- **Batching might save** is, for one kind of call in one request, the largest sum of savings from
  runs that don't overlap. A run lasts from its first call's start to its last call's end, and runs
  that only touch don't overlap. A summary adds that up over its requests.

## The report by page
With `--by page`, the report groups requests by the call that they start with, and shows which calls
each page waited for.

```
$ out/spantree examples/shop.jsonl --by page --slowest 0
15 spans in 3 requests of 2 pages
Times are in ms. █ is own time, ░ is waiting for children, and · is a lost parent.

=== Page 1: web: GET /cart/?
2 requests, median 145 ms, slowest 200 ms
Critical path, mean of all and of the slowest 1:
  65.5 ms  45%  106 ms  53%  db: SELECT item ?
  42.5 ms  29%   50 ms  25%  web: GET /cart/?
    37 ms  26%   44 ms  22%  cart: load
Batching on the path might save:
  36.5 ms  73 ms  up to 4 in a row  in 1 request  db: SELECT item ?
(2 waterfalls not shown)

=== Page 2: web: POST /pay
1 request, of 120 ms
Lost parents cover 30 ms per request, which their callers may show as path time.
Critical path, mean of all and of the slowest 1:
  70 ms  58%  70 ms  58%  bank: charge
  35 ms  29%  35 ms  29%  web: POST /pay
  15 ms  13%  15 ms  13%  db: SELECT card ?
(1 waterfall not shown)
```

- **A request's entry** is its waterfall's first row. Its page is the entry's kind of call, and its
  page time is the entry's total. A summary's second line gives page times.
- **If the entry is a placeholder,** as when a browser or a proxy gives each request a parent id and
  records no span, the page goes by the kind of its first listed child. The title is then as in
  `web: GET /cart (below a lost parent)`, and the page is separate from `web: GET /cart`.
- **The critical path** starts with the entry, over its whole time. A row's children are cut to its
  stretch of time, and those left with no length are ignored. From the stretch's end, the path takes
  the child that ends last but not after that point (of equals, the one listed first), moves to its
  start, and repeats. Each child taken is treated likewise. Adopted orphans count as children.
- **Path time** is the rest of a row's stretch, and may exceed its own time. Waterfalls show it in a
  `path` column, which is blank for rows off the path and adds up to the page time.
- **Lost parents cover** counts only time within each request's entry, since no row can show the rest
  as path time. It's a mean over all of the page's requests, and may be 0 ms.
- **Both lists** give means per request: over all of the page's requests, and over its slowest
  tenth, rounded up. Percentages are of those requests' page time. Kinds under 1% in both are added
  up as `(others)`.
- **Batching on the path** keeps just the calls of each run that are on the path uncut, and drops
  the run if fewer than `--min-run` remain. What's left is combined as for a shape. So a saving may
  be less than a run's own line says.

## Saying which service calls which
Few orphans are adopted by their times alone, because the page's root encloses nearly everything. If
you know that only `cart` calls `db`, say `--caller db=cart`. Then only spans of `cart` are plausible
parents for an orphan of `db`, even in a request that has none. In the first example, `--caller
db=web` has `web: POST /pay` adopt `db: INSERT receipt`, since `bank: charge` is ruled out.

- Give it once for each SERVICE. It works with every other option.
- The value is split at its first `=`, and the names match a span's `service` exactly. The two may be
  the same, and neither has to be in the input. A value with no `=` or an empty side is a wrong
  option, and so is giving one SERVICE twice, even with the same CALLER.
- Orphans of other services keep their plausible parents, and a span whose parent was recorded stays
  where it is. The orphans of one lost parent are adopted together or not at all, even if their
  services differ, so each of those services may need a `--caller`.

## Limits
The records have only times and names, and don't say who waited for whom. So a report can mislead in
these ways.

**Input**
- If a client and a server share an id, as in Zipkin, the shorter span is left out with a warning.
  That's usually the server's, which `--caller` may need as a parent.
- A conflict's warning names only the line that was read later, which may be the one that was kept.
- Ids are compared as they're written, so the parent `1.0` isn't the id `1`.
- If a span whose id really was 0 is lost, its children show as roots.
- If `--request` is given twice, only the last one counts, and there's no warning.

**Adoption**
- An orphan that several plausible spans of CALLER enclose isn't adopted, even if they're nested. So
  `--caller` doesn't help where a service records both a handler and a step within it.
- `--caller` can pick a bystander, if just one other span of CALLER was running at the time. The row
  says that it was adopted, but the summary no longer counts that lost parent.
- `--caller` can undo another service's adoption, where the two would make a loop.
- A root whose own caller wasn't recorded is an orphan, so a longer orphan can adopt it.
- "More than one plausible parent" may be true of just one orphan, while nothing encloses its
  sibling. `--caller` can't help then.

**Similar calls and savings**
- `/products/?123` is the same kind of call as `/products/42`.
- A value directly after a percent escape, as in `user%3A41` or a UUID after `%7B`, isn't recognized.
- A statement that's passed as a string is hidden, so all calls like `EXEC sp_executesql N'SELECT a'`
  are one kind.
- `'dogs\' bowl'` isn't read as one string, so it breaks a run. A stray quote can pair with the start
  of a later string such as `'%x'`, and calls that differ only between the two count as similar.
- A saving supposes that one batch takes as long as the slowest call, and that no call needs an
  earlier one's answer. The savings of different kinds can't be added together, and a page gains
  only if it was waiting for those calls.

**Pages and the critical path**
- The first root decides the page and its time, however short it is. After an `OPTIONS /cart` of
  1 ms, a `GET /cart` in the same request isn't in the summary at all.
- If the real root was lost, the page is named after its first recorded call, which other pages may
  start with too.
- Siblings that overlap by even a microsecond count as concurrent. At most one of two is on the path,
  and the other's time may show as their parent's path time.
- Clocks that differ by a few milliseconds can move most of a service's path time to its caller.
- A child that outlives its parent counts as waited for until its parent's stretch ends, even if the
  parent only started it and went on. That can hide the call that the parent really waited for.

**Size**
- In either report, a million spans take 5 to 15 seconds and 1 to 2 GB of memory.

## What's proved, and what's tested
The rules listed below are proved, though the proofs don't rule out a crash. The rules rest on these
jobs that are only tested: parsing a line, reading the options (such as `--caller`), deciding which
names are one kind of call, and printing the report. Choosing a request's entry and its first
recorded row is only tested too, so a rule about those or the page time holds for whichever row was
chosen.

**Reading**
- One span is kept for each trace and id, and reading one span never loses another.
- A line only adds the span that it records, and none that `--request` leaves out.
- Of two records that disagree, the longer is kept. Swapping two records that follow each other
  doesn't change which spans are kept.
- There's a warning for each line that the parser refuses, and whenever one of two different records
  of a span is dropped, unless `--request` leaves both out. After a warning, the exit code isn't 0.

That every line of every file is read, and that a warning reaches standard error, are only tested.

**Trees**
- A request's tree lists each of its spans exactly once, and no span is its own ancestor.
- A span whose parent was recorded is below that parent. The one exception is the first span on a
  loop of recorded parents, which is at the top level. A span that names no parent is there too.
- A parent of just zeros counts as no parent exactly when no other span of the request has that id.
- The orphans of a lost parent are adopted exactly when one span is the only plausible parent that
  encloses each of them, and adopting them makes no loop, even together with other adoptions.
  Otherwise they're below the lost parent's placeholder.
- With `--caller SERVICE=CALLER`, an orphan of SERVICE is never adopted by a span of any service but
  CALLER.
- There's a placeholder only for a lost parent whose orphans weren't adopted, and only one. It
  covers just their times, and the reason that it gives is true.
- A tree lists its placeholders after its other top-level rows, by their own starts, then the longer
  first, and then by the lost parent's id.
- Own time is exactly the number of microseconds in a span when none of its children was running,
  so it's never negative.
- The time that a request's lost parents cover is exactly the number of microseconds when at least
  one of its placeholders is running. For a page, it's exactly those that are within the entry.

The rest of the order of a tree's rows is only tested, and so is which ids count as just zeros.

**Runs**
- A run has at least `--min-run` calls. They're children of one parent, and are of one kind. Each
  ends before the next starts, or just as it does.
- No span is in two runs, or twice in one. No call in a run overlaps a similar sibling.
- Given how long each run lasts and what it saves, their combined saving is the largest sum that can
  be made with no two that overlap. It's never less than that of the best run, or more than any
  stretch of time that has all their calls, such as their request.

That every run is found, and is as long as it can be, is only tested. So are how long one run lasts
and what it saves.

**The critical path**
- A request's path times are never negative, and add up exactly to its page time.
- No row is on the path twice, or for any time outside its own and the entry's.
- Given a row's stretch, its children are cut and chosen just as "The report by page" says.
- A run that's kept for "Batching on the path" has at least `--min-run` calls, each on the path
  uncut. In one request, the saving from such runs of one kind is never more than its page time.

That the path goes on through every child that's chosen, that each row gets the rest of its stretch,
that no call or run is dropped wrongly, and that a summary counts just the runs that are kept, are
only tested.

**The report**
- Every request is in exactly one shape, or with `--by page` in exactly one page.
- Requests whose first recorded rows are of different kinds never share a page.
- Without `--slowest`, one waterfall is drawn for each request. Its tree has just that request's
  spans, and its adoptions follow `--caller`.
- Each waterfall is drawn with the runs of its own tree.
- The line on lost parents is made exactly when one of a summary's requests has a placeholder.
- A page's figure for lost parents is never negative, or more than its mean page time.

That a group's requests have one shape, that those of one shape or page are in one group, and that a
page below a lost parent is separate are only tested. So are the order of groups and requests, a
summary's totals and means over its requests and kinds, and all the text that's printed.

**The tests** compare parents, own times, runs, shapes, pages, critical paths and a summary's own
times, path times, savings and line on lost parents with slow models, on generated spans. They read
generated waterfalls back, and check each row's times, path time, parent and run. They also check
that the printed report has one row for each span, and doesn't depend on the order of the records or
on which file each is in. Generated lines check that ignored fields never change a span, and
generated names check numbers, query strings and quotes in any script. The rest of parsing and of a
summary, the bars and the options are mostly tested by examples.

The scripts in `test/` run the built program. One checks its exit codes, and the rest check its
answers and its speed on 100,000 spans or more that are wide, deep, looping, overlapping or orphaned,
in both reports and with up to 10,000 `--caller` options. Speed is only tested.

**At run time,** the program checks that a span doesn't end before it starts, and that its times are
in range. A line that breaks either is skipped with a warning. Indexes and arithmetic that the
compiler can't prove safe stop the program if they go wrong.

## Working on it
`stet prove --thorough` proves the claims, and `stet test --thorough --scripts` runs every test.
NOTES.md has the rules that must always hold, and the finer ones that this page leaves out.

`src/main.stet` reads the input, and `src/report.stet` puts the report together from the other
modules. Each module's tests are beside it, and `src/samples.tests` has the helpers that make spans.
The tests of whole reports are in `src/end_to_end/`, with a file for each subject.
