# Notes

## Open questions about the spec
- **What makes a parent plausible?** Here it's any recorded span of the same request, except those
  known to be below the lost parent. So if both a handler and the root above it enclose an orphan,
  there are two, and neither adopts it. Choosing the innermost would adopt more often, but would
  blame a call that only happened to be running at the time.
- **When are two spans distinct?** Here it's when their trace or their id differs. Of records that
  share both but disagree, one is kept, and the conflict is reported.
- **Does the number of calls change a shape?** Here it doesn't, so that a cart with 3 items and a
  cart with 30 are in one group.
- **Which format do spans come in?** The spec names none. Here it's JSON Lines.

## Rules that must always hold
1. Each distinct span appears once, however often it was recorded and whatever its parent is.
2. No span becomes its own ancestor.
3. A span's own time is the time when none of its children was running. Overlapping children are
   subtracted only once, so it's never negative.
4. An orphan is adopted only when exactly one plausible parent encloses it.
5. Calls are flagged as a run only if they're similar, and were made one after another.
6. The report doesn't depend on the order of the records, or on which file each is in.
7. No record is dropped without a warning, unless it's an exact copy.
