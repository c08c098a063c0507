# spantree

Builds a call tree for each request from scattered spans, and shows where the time went. It
separates each operation's own time from its waiting, groups requests by the shape of their trees,
and marks runs of similar calls that could have been batched. With `--by page`, it totals each page
instead, and shows which calls the page waited for.

Build it with `stet release -o out/spantree`, and then try it:

```
$ out/spantree examples/shop.jsonl --slowest 1 --width 20
15 spans in 3 requests of 2 shapes
Times are in ms. █ is own time, ░ is waiting for children, and · is a lost parent.

=== Shape 1: web: GET /cart/?
2 requests, median 145 ms, slowest 200 ms
Most own time:
  131 ms  41%  db: SELECT item ?
   74 ms  23%  cart: load
   59 ms  18%  web: GET /cart/?
Batching might save:
  73 ms  up to 4 in a row  in 1 request  db: SELECT item ?

Request r1: 200 ms, 7 spans
start  total  own  waiting  timeline                run  operation
    0    200   35      165  |█░░░░░░░░░░░░░░░░███|       web: GET /cart/7 #a
    5     30   30        0  | ███                |       ├─ auth: check token #b
   20    150   44      106  |  ██░░░░░░░░░░░██   |       └─ cart: load #c
   40     25   25        0  |    ███             |  »1      ├─ db: SELECT item 31 #d
   66     24   24        0  |       ██           |  »1      ├─ db: SELECT item 38 #e
   92     33   33        0  |         ████       |  »1      ├─ db: SELECT item 45 #f
  126     24   24        0  |             ██     |  »1      └─ db: SELECT item 52 #g
»1: 4 calls in a row took 106 ms, and one batch might save 73 ms: db: SELECT item ?
(1 waterfall not shown)

=== Shape 2: web: POST /pay
1 request, of 120 ms
Lost parents cover 30 ms, which their callers may show as own time.
Most own time:
  70 ms  47%  bank: charge
  35 ms  23%  web: POST /pay
  30 ms  20%  db: INSERT receipt

Request r3: 120 ms, 4 spans
start  total  own  waiting  timeline                run  operation
    0    120   35       85  |█░░██░░░░░░░░░░░░███|       web: POST /pay #a
    5     15   15        0  | ██                 |       ├─ db: SELECT card 4 #c  [adopted: its parent #x was lost]
   30     70   70        0  |     ████████████   |       └─ bank: charge #b
   60     30    ?        ?  |          ·····     |       (lost parent #y)  [more than one plausible parent]
   60     30   30        0  |          █████     |       └─ db: INSERT receipt #d
```

## Input
Name any number of files, or none (or `-`) for standard input. Each line is a span, in any order:

```json
{"trace":"r1","id":"c","parent":"a","service":"cart","name":"load","start":20,"end":170}
```

Spans with the same `trace` are one request. `trace`, `id` and `parent` are strings or numbers.
`service` is optional, and other fields are ignored. `start` and `end` are numbers or RFC 3339
timestamps, and are rounded to a microsecond. An ignored field may be repeated, and may repeat any
key inside it. A line that repeats one of the span's own seven fields is skipped, even if the values
are equal, with a warning that names the field.

A root's `parent` is left out, null or empty. It may also be just zeros, as in `0` or
`"0000000000000000"`, unless another span of the request has exactly that id. So if a span whose id
really was 0 is lost, its children show as roots.

| Option | What it does |
|-|-|
| `--by shape\|page` | says what to group the requests by (default `shape`) |
| `--caller SERVICE=CALLER` | lets only spans of CALLER adopt the orphans of SERVICE, as described below |
| `--request TRACE` | reports on just that request |
| `--slowest N` | prints only the N slowest waterfalls of each shape or page, and with 0 just the summaries |
| `--unit s\|ms\|us\|ns` | says what a numeric time counts (default `ms`) |
| `--min-run N` | sets how many similar calls make a run (default 3) |
| `--width N` | sets how wide the bars are (default 40) |

It exits with 1 if it printed the report but left a record out, because a line was damaged or two
records of one span disagreed. Standard error says which lines. It exits with 2 for a wrong option,
a file that can't be read, or a `--request` that isn't there.

## Reading the report
- **Own time** is the part of a span when none of its children was running.
- **An orphan** names a parent that was lost. Any other span of the request is a plausible parent,
  unless it's below that same lost parent, or `--caller` rules it out. The orphans of one lost parent
  are adopted together, and only if each is enclosed by exactly one plausible parent, and it's the
  same one. Otherwise they go below a placeholder, which says why. Placeholders follow the roots, by
  their own starts, then the longer first, and then by the lost parent's id as text.
- **Lost parents cover** the time when at least one of a request's placeholders is running, added up
  over the shape's requests. The records can't say who was waiting then, so that time is subtracted
  from no span, and a caller that only waited may be listed under "Most own time".
- **Similar calls** have the same service, and names that differ only in numbers, UUIDs, hex ids or
  'quoted strings'. Those are shown as `?`. Digits inside a word, as in `ec2`, are part of the name.
  A `?` in the name never joins a value directly before it, so `/products/42?lang=en` is shown as
  `/products/??lang=en`, and differs from `/products/?lang=en`.
  A stray quote can pair with the start of a later string such as `'%x'`, and hide the text between
  them, so calls that differ only there count as similar.
- **A run** (`»1`, and yellow on a terminal) is similar calls with one parent, made one after
  another. The saving is an estimate, which supposes that one batch takes as long as the slowest
  call, and that no call needs an earlier one's answer.
- **Batching might save** is, for one kind of call in one request, the largest sum of savings from
  runs that don't overlap. A run lasts from its first call's start to its last call's end, and runs
  that only touch don't overlap. A summary adds that up over its requests. The savings of different
  kinds can't be added together, and a page gains only if it was waiting for those calls.
- **A shape** is which kinds of call are below which, whatever their order and number.

## Saying which service calls which
Few orphans are adopted by their times alone, because the page's root encloses nearly everything. If
you know that only `cart` calls `db`, say `--caller db=cart`. Then only spans of `cart` are plausible
parents for an orphan of `db`, even in a request that has none. In the first example, `--caller
db=web` has `web: POST /pay` adopt `db: INSERT receipt`, since `bank: charge` is ruled out.

- Give it once for each SERVICE. It works with every other option.
- The value is split at its first `=`, and the names match a span's `service` exactly. The two may be
  the same, and neither has to be in the input. A value with no `=` or an empty side is a wrong
  option, and so is giving one SERVICE twice.
- An orphan that several plausible spans of CALLER enclose isn't adopted, even if they're nested.
- Orphans of other services keep their plausible parents, and a span whose parent was recorded stays
  where it is. The orphans of one lost parent are adopted together or not at all, even if their
  services differ, so each of those services may need a `--caller`.

## The report by page
```
$ out/spantree examples/shop.jsonl --by page --slowest 0
15 spans in 3 requests of 2 pages
Times are in ms. █ is own time, ░ is waiting for children, and · is a lost parent.

=== Page 1: web: GET /cart/?
2 requests, median 145 ms, slowest 200 ms
Critical path, mean of all and of the slowest 1:
  65.5 ms  45%  106 ms  53%  db: SELECT item ?
  42.5 ms  29%   50 ms  25%  web: GET /cart/?
    37 ms  26%   44 ms  22%  cart: load
Batching on the path might save:
  36.5 ms  73 ms  up to 4 in a row  in 1 request  db: SELECT item ?
(2 waterfalls not shown)

=== Page 2: web: POST /pay
1 request, of 120 ms
Lost parents cover 30 ms per request, which their callers may show as path time.
Critical path, mean of all and of the slowest 1:
  70 ms  58%  70 ms  58%  bank: charge
  35 ms  29%  35 ms  29%  web: POST /pay
  15 ms  13%  15 ms  13%  db: SELECT card ?
(1 waterfall not shown)
```

- **A request's entry** is its waterfall's first row. Its page is the entry's kind of call, and its
  page time is the entry's total. A summary's second line gives page times.
- **If the entry is a placeholder,** as when a browser or a proxy gives each request a parent id and
  records no span, the page goes by the kind of its first listed child. The title is then as in
  `web: GET /cart (below a lost parent)`, and the page is separate from `web: GET /cart`. The records
  can't say what was lost, so if it was the real root, the page is named after its first recorded
  call, which other pages may start with too.
- **The critical path** starts with the entry, over its whole time. A row's children are cut to its
  stretch of time, and those left with no length are ignored. From the stretch's end, the path takes
  the child that ends last but not after that point (of equals, the one listed first), moves to its
  start, and repeats. Each child taken is treated likewise. Adopted orphans count as children.
- **Path time** is the rest of a row's stretch, and may exceed its own time. Waterfalls show it in a
  `path` column, which is blank for rows off the path and adds up to the page time.
- **Lost parents cover** counts only time within each request's entry, since no row can show the rest
  as path time. It's a mean over all of the page's requests, and may be 0 ms.
- **Both lists** give means per request: over all of the page's requests, and over its slowest
  tenth, rounded up. Percentages are of those requests' page time. Kinds under 1% in both are added
  up as `(others)`.
- **Batching on the path** keeps just the calls of each run that are on the path uncut, and drops
  the run if fewer than `--min-run` remain. What's left is combined as for a shape. So a saving may
  be less than a run's own line says.

The records have only times, and don't say who waited for whom, so the path has limits:
- **Siblings that overlap even slightly count as concurrent.** At most one of two is on the path,
  and the other's time may show as their parent's path time.
- **A child that outlives its parent counts as waited for,** until its parent's stretch ends, even
  if the parent only started it and went on.

## Speed
In either report, a million spans take 5 to 15 seconds and 1 to 2 GB of memory. A million requests of
one span each take the most.

## What's proved, and what's tested
The rules listed below are proved, though the proofs don't rule out a crash. The rules rest on these
jobs that are only tested: parsing a line, reading the options (such as `--caller`), deciding which
names are one kind of call, and printing the report. Choosing a request's entry and its first
recorded row is only tested too, so a rule about those or the page time holds for whichever row was
chosen.

**Reading**
- One span is kept for each trace and id, and reading one span never loses another.
- A line only adds the span that it records, and none that `--request` leaves out.
- Of two records that disagree, the longer is kept. Swapping two records that follow each other
  doesn't change which spans are kept.
- There's a warning for each line that the parser refuses, and whenever one of two different records
  of a span is dropped, unless `--request` leaves both out. After a warning, the exit code isn't 0.

That every line of every file is read, and that a warning reaches standard error, are only tested.

**Trees**
- A request's tree lists each of its spans exactly once, and no span is its own ancestor.
- A span whose parent was recorded is below that parent. The one exception is the first span on a
  loop of recorded parents, which is at the top level. A span that names no parent is there too.
- A parent of just zeros counts as no parent exactly when no other span of the request has that id.
- The orphans of a lost parent are adopted exactly when one span is the only plausible parent that
  encloses each of them, and adopting them makes no loop, even together with other adoptions.
  Otherwise they're below the lost parent's placeholder.
- With `--caller SERVICE=CALLER`, an orphan of SERVICE is never adopted by a span of any service but
  CALLER.
- There's a placeholder only for a lost parent whose orphans weren't adopted, and only one. It
  covers just their times, and the reason that it gives is true.
- A tree lists its placeholders after its other top-level rows, by their own starts, then the longer
  first, and then by the lost parent's id.
- Own time is exactly the number of microseconds in a span when none of its children was running,
  so it's never negative.
- The time that a request's lost parents cover is exactly the number of microseconds when at least
  one of its placeholders is running. For a page, it's exactly those that are within the entry.

The rest of the order of a tree's rows is only tested, and so is which ids count as just zeros.

**Runs**
- A run has at least `--min-run` calls. They're children of one parent, and are of one kind. Each
  ends before the next starts, or just as it does.
- No span is in two runs, or twice in one. No call in a run overlaps a similar sibling.
- Given how long each run lasts and what it saves, their combined saving is the largest sum that can
  be made with no two that overlap. It's never less than that of the best run, or more than any
  stretch of time that has all their calls, such as their request.

That every run is found, and is as long as it can be, is only tested. So are how long one run lasts
and what it saves.

**The critical path**
- A request's path times are never negative, and add up exactly to its page time.
- No row is on the path twice, or for any time outside its own and the entry's.
- Given a row's stretch, its children are cut and chosen just as "The report by page" says.
- A run that's kept for "Batching on the path" has at least `--min-run` calls, each on the path
  uncut. In one request, the saving from such runs of one kind is never more than its page time.

That the path goes on through every child that's chosen, that each row gets the rest of its stretch,
that no call or run is dropped wrongly, and that a summary counts just the runs that are kept, are
only tested.

**The report**
- Every request is in exactly one shape, or with `--by page` in exactly one page.
- Requests whose first recorded rows are of different kinds never share a page.
- Without `--slowest`, one waterfall is drawn for each request. Its tree has just that request's
  spans, and its adoptions follow `--caller`.
- Each waterfall is drawn with the runs of its own tree.
- The line on lost parents is made exactly when one of a summary's requests has a placeholder.
- A page's figure for lost parents is never negative, or more than its mean page time.

That a group's requests have one shape, that those of one shape or page are in one group, and that a
page below a lost parent is separate are only tested. So are the order of groups and requests, a
summary's totals and means over its requests and kinds, and all the text that's printed.

**The tests** compare parents, own times, runs, shapes, pages, critical paths and a summary's own
times, path times, savings and line on lost parents with slow models, on generated spans. They read
generated waterfalls back, and check each row's times, path time, parent and run. They also check
that the printed report has one row for each span, and doesn't depend on the order of the records or
on which file each is in. Generated lines check that ignored fields never change a span, and
generated names check numbers, query strings and quotes in any script. The rest of parsing and of a
summary, the bars and the options are mostly tested by examples.

A script runs 100,000 spans that are wide, deep, looping or all orphans. Another checks that the
time stays short for 16 arrangements of times and parents, and a third for 100,000 runs and
placeholders that overlap in five ways. A fourth runs `--by page` on 100,000 spans in eight
arrangements, and a fifth runs both reports on as many with up to 10,000 `--caller` options. Speed
is only tested.

**Checked at run time:** that a span doesn't end before it starts, and that its times are in range.
A line that breaks either is skipped with a warning. Indexes and arithmetic that the compiler can't
prove safe stop the program if they go wrong.
