# Reviews

## 2027-01-06, at 34ccdc1
Three bugs were found, none of them in `--caller`. Each gives a wrong answer with no warning, and
exits with 0.

### Bug 1: a list page and an item's page are merged if they have a query string
Run `--by page` on:
```json
{"trace":"1","id":"a","service":"web","name":"GET /products/?lang=en","start":0,"end":900}
{"trace":"2","id":"a","service":"web","name":"GET /products/42?lang=en","start":0,"end":20}
```
- **Right answer:** two pages, of 900 ms and 20 ms, as the program reports when `?lang=en` is taken
  off both names. The same suffix can't make two pages one. README.md also says that a number is
  shown as `?`, and here the 42 leaves no trace.
- **It printed:** one page, `web: GET /products/?lang=en`, with "2 requests, median 460 ms". So a
  slow list is averaged with its fast items, and the items' page is missing from the report.

### Bug 2: a quote before a letter outside ASCII loses a run, or invents one
Run with no options on:
```json
{"trace":"t","id":"r","service":"web","name":"GET /","start":0,"end":100}
{"trace":"t","id":"a","parent":"r","service":"db","name":"SELECT tag = 'hiver'","start":0,"end":30}
{"trace":"t","id":"b","parent":"r","service":"db","name":"SELECT tag = 'l\\'été'","start":30,"end":60}
{"trace":"t","id":"c","parent":"r","service":"db","name":"SELECT tag = 'automne'","start":60,"end":90}
```
- **Right answer:** a run of three `SELECT tag = ?` that might save 60 ms, as with `'l\'ete'`.
  NOTES.md says that a backslash escapes a quote before a letter, and `é` is one.
- **It printed:** no run and no saving, and a kind of its own called `SELECT tag = ?été'`.

The other direction is:
```json
{"trace":"t","id":"r","service":"web","name":"GET /","start":0,"end":100}
{"trace":"t","id":"a","parent":"r","service":"db","name":"/* '90s */ SELECT a WHERE city = 'Évry'","start":0,"end":30}
{"trace":"t","id":"b","parent":"r","service":"db","name":"/* '90s */ DELETE b WHERE city = 'Évry'","start":30,"end":60}
{"trace":"t","id":"c","parent":"r","service":"db","name":"/* '90s */ UPDATE c WHERE city = 'Évry'","start":60,"end":90}
```
- **Right answer:** three kinds and no run, as with `'Evry'`. NOTES.md says that a quote which looks
  like a start, as in `= 'x`, closes no string. This half is close to README.md's limit on stray
  quotes, but the first half has no stray quote.
- **It printed:** a run of three `/* ?Évry'` that might save 60 ms.

### Bug 3: of two placeholders that start together, the shorter can come first and set the page time
Run `--by page` on this request, whose root was lost:
```json
{"trace":"t","id":"a","parent":"x","service":"auth","name":"check","start":0,"end":10}
{"trace":"t","id":"b","parent":"x","service":"cart","name":"load","start":30,"end":500}
{"trace":"t","id":"c","parent":"y","service":"db","name":"query","start":0,"end":20}
```
- **Right answer:** `(lost parent #x)`, of 500 ms, is the first row, so the page time is 500 ms and
  `cart: load` has 470 ms of it. NOTES.md says "Siblings are listed by their starts, the longer
  first". This takes placeholders for siblings, since nothing gives them any other order.
- **It printed:** `(lost parent #y)`, of 20 ms, first. The summary says "1 request, of 20 ms", gives
  100% to `db: query`, and doesn't mention `cart: load`.

### For the owner to decide
These follow README.md or NOTES.md, but each was tried and could mislead a user.
- **Nested spans of CALLER defeat `--caller`** (the open question in NOTES.md). With `db=cart`, an
  orphan at 20–80 inside `cart: load`, itself inside `cart: handle`, isn't adopted. So the option
  doesn't help where a service records both a handler and a step within it.
- **`--caller` can pick a bystander.** If only `cart` calls `db`, the lost parent was itself of
  `cart`. Any one other `cart` span that was running adopts the orphan. The row says so, but the
  summary no longer mentions lost parents.
- **A short first root takes the page.** With the roots `OPTIONS /cart` at 0–1 and `GET /cart` at
  2–502, the only page is `OPTIONS /cart`, of 1 ms, and its summary has no hint of the 500 ms. The
  same happens to the children of a lost span whose id was 0.
- **A microsecond of overlap takes a slow call off the path.** Below a root of 100 ms, a query at
  0–90.001 and a cache write at 90–100 give the root 90%, and the query isn't listed.
- **A child that outlives its parent hides the real wait.** Below the same root, `mail: send` at
  2–500 gets 98%, and a query at 1–95 isn't listed.
- **An id shared by a client and a server loses the server's span,** with a warning. That's the very
  span that `--caller` needs, so its orphans then have no plausible parent.
- **`--caller` can undo another service's adoption,** where the two would make a loop.
- **Quotes:** `'dogs\' bowl'` isn't one string, so it breaks a run. A stray quote before `LIKE '%x'`
  makes a run of a SELECT, a DELETE and an UPDATE.

### What else was tried, and held
- 30,000 random requests in both reports, against a separate model of the rules in Python. They had
  callers, loops, ties, zero ids, empty spans, repeats and shuffled lines. Parents, own and path
  times, runs, savings, groups and lost time all agreed. The model took the order of placeholders
  from the program, so it couldn't show bug 3.
- `--caller` with `=`, commas, spaces, dashes and other scripts in its names, and each wrong form.
- Extreme times and exponents, leap seconds, byte order marks, CRLF, invalid UTF-8, control
  characters, deep JSON, a line of 100 MB, and names of 1 MB made of quotes, signs or commas.
- A file that's cut short, given twice, linked to or replaced while it's read, a folder, a full
  disk, and the report piped back in.
- 100,000 spans in six arrangements took at most 1.4 s, with or without `--caller`, and at most
  about 10 s with `--width 1000`. A million spans in small requests took 6 to 8 s and 0.9 GB.

## 2027-01-06, at f0746b8
This second review looked where the first didn't. The code is the same, so bugs 1 to 3 still stand.
It found three smaller ones, each an answer that README.md or NOTES.md rules out.

### Bug 4: a span is lost if a field that should be ignored repeats a key
Run with no options on:
```json
{"trace":"t","id":"r","service":"web","name":"GET /","start":0,"end":100}
{"trace":"t","id":"a","parent":"r","service":"db","name":"query","start":5,"end":95,"tags":{"peer":"a","peer":"b"}}
```
- **Right answer:** two spans, with 90% of the own time in `db: query`, and exit code 0. README.md
  says that other fields are ignored. JSON's grammar allows a repeated key, and none of the span's
  own fields is in doubt.
- **It printed:** one span, with 100% in `web: GET /`. It warned `-:2: skipped: has a duplicate key
  in an object`, without naming the key, and exited with 1.

### Bug 5: calls for unquoted timestamps are a run or not, depending on the time of day
Run with no options on:
```json
{"trace":"t","id":"r","service":"web","name":"GET /","start":0,"end":100}
{"trace":"t","id":"a","parent":"r","service":"db","name":"slot 2027-01-06T10:00:00Z","start":0,"end":30}
{"trace":"t","id":"b","parent":"r","service":"db","name":"slot 2027-01-06T10:20:00Z","start":30,"end":60}
{"trace":"t","id":"c","parent":"r","service":"db","name":"slot 2027-01-06T10:40:00Z","start":60,"end":90}
```
- **Right answer:** no run, since NOTES.md says that calls for "two unquoted timestamps are never a
  run". The owner may prefer a run, but then the same loop should be one whenever it starts.
- **It printed:** a run of three `slot ?-06T10:?:00Z` that might save 60 ms. For 10:20, 10:40 and
  11:00 it printed no run. For six slots from 10:00 it printed two kinds, with a run each.

### Bug 6: in a very short request, a bar shows waiting in a cell that's mostly own time
This one is only cosmetic. Run `--unit us` on:
```json
{"trace":"t","id":"r","name":"root","start":0,"end":56}
{"trace":"t","id":"a","parent":"r","name":"a","start":0,"end":3}
{"trace":"t","id":"b","parent":"r","name":"b","start":4,"end":56}
```
- **Right answer:** the root's third cell is `█`. It covers 2.8 to 4.2 µs, of which 29% is waiting,
  and NOTES.md says that a cell shows waiting only if that took more than half.
- **It printed:** `░` in all 40 cells. The row's numbers are right.

### For the owner to decide
README.md and NOTES.md allow these, but each was tried and could mislead a user.
- **If the caller of the roots is never recorded, all pages become one.** A browser or a proxy may
  give each request a parent id. `GET /cart` of 900 ms and `GET /health` of 2 ms are then the one
  page `(lost parent)`, with a median of 451 ms.
- **Such a root can be adopted, too.** `web: GET /cart` at 10–50 goes below an orphan `mail: send` at
  5–500, and the shape is named after the mail.
- **A statement passed as a string is hidden.** `EXEC sp_executesql N'SELECT a'`, and the same with
  `N'DELETE b'` and `N'UPDATE c'`, are one kind and a run.
- **A number after a percent escape isn't a value.** Calls for `user%3A41`, `user%3A42` and
  `user%3A43` are no run. A UUID after `%7B` isn't recognized either.
- **"More than one plausible parent" may mean that none would do.** With spans at 0–100 and 0–50,
  it's the reason given for sibling orphans at 10–20 and 90–120. It suggests `--caller`, which can't
  help, since nothing encloses the second.
- **A conflict's warning may name only the line that was kept.** If line 3 replaces a shorter record
  on line 1, it gives line 3 and "an earlier record". README.md says it tells "which lines".
- **The parent `1.0` isn't the id `1`.** An export that writes parents as floats makes every child
  an orphan.
- **`--request r1 --request r3` reports on r3 alone,** with no warning.

### What else was tried, and held
- 150 random inputs gave the same report in all four units, and as timestamps in random zones mixed
  with numbers, also before 1970. `--request` gave the same report as that request's lines alone.
- 16,000 random roots' bars against exact fractions. No cell differed in requests of 50 to 100 ms.
  Shorter ones had bug 6, or its opposite.
- About 70 odd names, the rows around depth 41, and color on a terminal, with `NO_COLOR` and
  `TERM=dumb`.
- A named pipe, `/dev/stdin`, `-` twice, odd file names, and 5,000 files with at most 256 open.
- One request of 100,000 spans among 100,000 small ones, and one page of 100,000 requests among
  100,000 other pages, took at most 2.1 s. 100,000 spans with 2 KB of SQL each took 13 s.
- A million spans, as one request or as a million, took 4 to 7 s. They needed 1.5 GB, where
  README.md says about 1 GB.
