# Notes

## Rules that must always hold
1. Each distinct span appears once, however often it was recorded and whatever its parent is.
2. No span becomes its own ancestor.
3. A span's own time is the time when none of its children was running. Overlapping children are
   subtracted only once, so it's never negative.
4. An orphan is adopted only when exactly one plausible parent encloses it, so if several do, even
   nested ones, none adopts it. With `--caller SERVICE=CALLER`, only spans of CALLER are plausible
   for an orphan of SERVICE.
5. Calls are flagged as a run only if they're similar, and were made one after another.
6. The report doesn't depend on the order of the records, or on which file each is in. Repeating an
   ignored field, or a key inside one, changes neither the report nor the exit code.
7. No record is dropped without a warning, unless it repeats another or `--request` leaves it out.
8. The saving for one kind of call in one request is never more than the request's length, and never
   less than that of its best single run. In a page it's never more than the page time, and a run is
   just its calls that are on the path uncut, so it may save less than its own line says.
9. A summary mentions lost parents exactly when its requests have a placeholder, even one of 0 ms. A
   page's figure for them is never more than its mean page time.
10. A request's path times are never negative, and add up exactly to its page time.
11. Every request is in exactly one page, and requests whose first recorded rows are of different
    kinds never share a page.
12. Of a request's placeholders, none is listed before one that starts earlier, or that starts with
    it and is longer.
13. A request with 100,000 spans, runs or placeholders takes only seconds, however deep or wide it
    is and however they overlap, in either report and with or without `--caller`.

## Other rules
These are the rules that neither SPEC.md nor README.md gives.

### Input
- Blank lines are ignored. Times may be up to about 8,000 years either side of zero.
- If a line repeats several of a span's own fields, the warning names the first to be repeated.
- Records are compared as they're written, so one with the parent `0` disagrees with one that has no
  parent, or `"00"`. Of two that are equally long, the later start is kept, and then the texts decide.
- `-0`, `0.0` and `0x0` are ordinary ids. An unquoted `00` isn't JSON, so its line is damaged.

### Trees
- A root is never adopted, and a request may have several.
- A span whose parent is just zeros and is its own id is a plain root, with no note. Other spans
  that name that id are its children.
- A loop of recorded parents is cut at the span that starts first (then the longest, then the lowest
  id), which is shown at the top level with a note.
- A span encloses one that starts or ends at the same time. There's no allowance for clock skew.
- Adoptions are judged on the records and `--caller` alone. If some would form a loop, all of those
  are refused.
- An adopted orphan counts as its new parent's child for waiting, for runs and for the shape.
- A request lasts from its first start to its last end.

### Similar calls and runs
- Calls of another kind, or a pause, don't end a run. A call that overlaps a similar sibling does,
  even by a microsecond, and is in no run.
- Only a number that stands alone is a value, so calls for `user41` and `user42`, or `10ms` and
  `20ms`, differ. Calls for unquoted timestamps are similar only if they differ just in parts that
  stand alone as numbers, such as the minutes of `2027-01-06T10:20:00Z`.
- A number may have a sign, a fraction or an exponent, or start with `0x`. Any other hex id has at
  least 8 digits.
- A `?` that's written in a name is a value too. Values with only a comma, a point or a sign between
  them count as one, as in `IN (1, 2, 3)`, `10.0.0.1`, `2027-01-06`, `?, ?` and `42-?`. A `?` also
  joins a value directly after it, as in `?1`, but `??` stays as it is.
- A quoted string may have the prefix `N`, `E`, `X` or `B`, in either case. A quote after any other
  word opens no string, and one that looks like a start, as in `= 'x`, closes none. A backslash
  escapes a quote only before a letter or a digit, so `'O\'Neil'` and `'C:\'` are both strings.
- In every rule on quotes, a letter or a digit of any script counts as one. Those are Unicode's
  letters and decimal digits, so a backslash doesn't escape a quote before `²` or `½`.

### Summaries
- Shapes are listed by their requests' total time, and pages by their total page time, largest first.
  Requests are listed slowest first, which in a page goes by page time, and then by trace.
- Ties between pages, or between kinds in any list, go by the service and then the name. After that,
  a page with a recorded entry comes before one that's below a lost parent.
- A shape lists the three kinds of call with the most own time. The percentages are of all the own
  time, which exceeds the requests' time if calls ran concurrently.
- "Batching might save" lists every kind of call that has a run, the largest saving first.
- "Up to N in a row" and "in N requests" count every run, even one that adds nothing to the saving.
  A page counts only the calls and runs that the path keeps, over all of its requests.
- On a page's critical path, every placeholder has the kind `(lost parent)`, with no service. A
  recorded span with that name and no service is of the same kind there.
- A page's means are rounded down to a microsecond, but its order and percentages use exact totals.
  `(others)` is last however large it is, and is used even for one kind.

### Waterfalls
- A waterfall's title gives the request's whole length, even where its page time is shorter.
- Siblings are listed by their starts, the longer first. Below 41 levels, rows give their depth as a
  number instead of being indented further.
- A placeholder's own time is unknown. A child that runs outside its parent is marked, and only the
  part inside counts as waiting.
- A cell of a bar shows waiting only if that took more than half of the span's time in the cell. The
  cells are widened to whole microseconds, so in a very short request one may show the wrong fill.
- Control characters in the input are printed as U+FFFD. `NO_COLOR` turns color off.
