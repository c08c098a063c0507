# Notes

## Rules that must always hold
1. Each distinct span appears once, however often it was recorded and whatever its parent is.
2. No span becomes its own ancestor.
3. A span's own time is the time when none of its children was running. Overlapping children are
   subtracted only once, so it's never negative.
4. An orphan is adopted only when exactly one plausible parent encloses it.
5. Calls are flagged as a run only if they're similar, and were made one after another.
6. The report doesn't depend on the order of the records, or on which file each is in.
7. No record is dropped without a warning, unless it repeats another or `--request` leaves it out.
8. The saving for one kind of call in one request is never more than the request's length, and never
   less than that of its best single run. In a page it's never more than the page time, and a run is
   just its calls that are on the path uncut, so it may save less than its own line says.
9. A summary mentions lost parents exactly when its requests have a placeholder.
10. A request with 100,000 runs or placeholders, overlapping in any way, takes only seconds.
11. A request's path times are never negative, and add up exactly to its page time.
12. Every request is in exactly one page, and requests whose first recorded rows are of different
    kinds never share a page.
13. A request of 100,000 spans, however deep or wide, takes only seconds in either report, with or
    without `--caller`.
14. With `--caller SERVICE=CALLER`, an orphan of SERVICE is never adopted by a span of any service
    but CALLER.
15. A page's figure for lost parents is never more than its mean page time.
16. Of a request's placeholders, none is listed before one that starts earlier, or that starts with
    it and is longer.
17. Repeating an ignored field, or a key inside one, never changes the report or the exit code.
18. If several plausible spans of CALLER enclose an orphan, even nested ones, none adopts it.

## Other rules
- The input is JSON Lines.
- If a line repeats several of a span's own fields, the warning names the first to be repeated.
- Two spans are distinct when their trace or their id differs. So where a client and a server share
  an id, as in Zipkin, one of them is left out, and the conflict is reported.
- Of records that disagree, the longest is kept. Ties go to the later start, and then by the texts.
- A loop of recorded parents is cut at the span that starts first (then the longest, then the lowest
  id), which is shown at the top level with a note.
- A span that names no parent is a root, and is never adopted. A request may have several.
- Any recorded span of the request is a plausible parent, except those known to be below the lost
  parent, and those that `--caller` rules out. So if both a handler and the root above it are
  plausible and enclose an orphan, neither adopts it.
- Each orphan's plausible parents go by its own service. So `--caller` for one orphan doesn't settle
  a sibling of another service that has several, and then neither is adopted.
- Giving one SERVICE twice in `--caller` is a wrong option even if the CALLER is the same.
- `-0`, `0.0` and `0x0` are ordinary ids. An unquoted `00` isn't JSON, so its line is damaged.
- A span whose parent is just zeros and is its own id is a plain root, with no note. Other spans
  that name that id are its children.
- Records are compared as they're written, so one with the parent `0` disagrees with one that has no
  parent, or `"00"`.
- A span encloses one that starts or ends at the same time. There's no allowance for clock skew.
- Adoptions are judged on the records and `--caller` alone. If some would form a loop, all of those
  are refused, even one that would be made without `--caller`.
- An adopted orphan counts as its new parent's child: for waiting, for runs and for the shape.
- A placeholder is at the top level, after the roots, and covers just its children's times. Its own
  time is unknown, and its time isn't subtracted from any span's.
- Placeholders with the same times go by the lost parent's id, compared as text, so `10` is before
  `9`.
- A child that runs outside its parent is marked, and only the part inside counts as waiting.
- Siblings are listed by their starts, the longer first. Below 41 levels, rows give their depth as a
  number instead of being indented further.
- Calls of another kind, or a pause, don't end a run. A call that overlaps a similar sibling does,
  even by a microsecond, and is in no run.
- Digits inside a word make calls differ, to keep `s3` apart from `s4`. So calls for `user41` and
  `user42`, or `10ms` and `20ms`, are never a run. Calls for unquoted timestamps are similar only if
  they differ just in parts that stand alone as numbers, such as the minutes of `2027-01-06T10:20:00Z`.
- A number may have a sign, a fraction or an exponent, or start with `0x`. Any other hex id has at
  least 8 digits. Values with only a comma, a point or a sign between them count as one, as in
  `IN (1, 2, 3)`, `10.0.0.1` and `2027-01-06`.
- A `?` that's written in a name is a value too. It never joins a value directly before it, even
  another `?`, so `??` stays as it is. It does join one directly after it, as in `?1`, and one
  across a comma, a point or a sign, as in `?, ?` and `42-?`.
- A quoted string may have the prefix `N`, `E`, `X` or `B`, in either case. A quote after any other
  word opens no string, and one that looks like a start, as in `= 'x`, closes none. A backslash
  escapes a quote only before a letter or a digit, so `'O\'Neil'` and `'C:\'` are both strings.
- In every rule on quotes, a letter or a digit of any script counts as one. Those are Unicode's
  letters and decimal digits, so a backslash doesn't escape a quote before `²` or `½`.
- The number of calls doesn't change a shape, so carts with 3 and 30 items are in one group.
- A request lasts from its first start to its last end. Shapes are listed by their requests' total
  time, and requests slowest first.
- The line on lost parents is printed even for 0 ms, and doesn't change the exit code. A page's counts
  only time within each request's entry, and a shape's counts all of it.
- A shape lists the three kinds of call with the most own time. The percentages are of all the own
  time, which exceeds the requests' time if calls ran concurrently.
- "Up to N in a row" and "in N requests" count every run, even one that adds nothing to the saving.
- "Batching might save" lists every kind of call that has a run, the largest saving first. In both
  lists, ties go by the service and then the name.
- Pages are listed by their total page time, largest first, and their requests by page time, longest
  first, and then by trace. Ties between pages or kinds go by the service and then the name, and
  then a page with a recorded entry comes before one that's below a lost parent.
- A waterfall's title gives the request's whole length, even where its page time is shorter.
- On a page's critical path, every placeholder has the kind `(lost parent)`, with no service. A
  recorded span with that name and no service is of the same kind there.
- Children are compared by their cut ends, so of those that outlive a row's stretch, the path takes
  the one listed first. A child with no length is off the path, and doesn't count in a page's run.
- A page's means are rounded down to a microsecond, but its order and percentages use exact totals.
  `(others)` is last however large it is, and is used even for one kind.
- A page's "up to N in a row" and "in N requests" count only the calls and runs that the path keeps,
  over all of its requests.
- A cell of a bar shows waiting only if that took more than half of the span's time in the cell.
  The cells are widened to whole microseconds, so in a very short request one may show the wrong fill.
- Times may be up to about 8,000 years either side of zero. Blank lines are ignored.
- Control characters in the input are printed as U+FFFD. `NO_COLOR` turns color off.
