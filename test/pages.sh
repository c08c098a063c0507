#!/bin/sh
# Runs $PROGRAM --by page on about 100,000 spans in each of the hardest arrangements. Checks that the
# path column adds up to the page times, and that the summary has the right figures.
set -eu
. "$(dirname "$0")/print_spans.sh"
count=100000

# A run needs under a second of processor time, unless its work grows faster than its input.
ulimit -t 8

generate() {
  print_spans '
    BEGIN {
      span("s0", "", 0, 2 * count, "page")
      for (n = 1; n < count; n++) {
        if (layout == "wide") span("s" n, "s0", n, n + 1)
        if (layout == "kinds") span("s" n, "s0", n, n + 1, "get" n)
        if (layout == "staggered") span("s" n, "s0", n, count + n)
        if (layout == "deep") span("s" n, "s" (n - 1), n, 2 * count - n)
        if (layout == "outliving") span("s" n, "s" (n - 1), n, 2 * count + n)
        if (layout == "orphans") span("s" n, "lost" n, n, n + 1)
        if (layout == "pages") span("s" n, "", 0, n % 2 ? 0 : 1, n % 2 ? "idle" : "page" n, "", n)

        # Each level is a run of three calls, and the next level is below the middle one.
        if (layout == "nested-runs") {
          level = int((n + 2) / 3)
          parent = "s" (level == 1 ? 0 : 3 * level - 4)
          if (n % 3 == 1) span("s" n, parent, level - 1, level)
          if (n % 3 == 2) span("s" n, parent, level, 2 * count - level)
          if (n % 3 == 0) span("s" n, parent, 2 * count - level, 2 * count - level + 1)
        }
      }
    }' -v layout="$1" -v count=$count
}

# Takes a layout, the sum of its page times, and a text that its report has to contain.
check() {
  generate "$1" > spans
  "$PROGRAM" --by page spans > report || { echo "$1: failed, or ran out of time"; exit 1; }
  sum=$(awk -F '|' '
    NF == 3 && split($1, cells, " ") == 5 { gsub(",", "", cells[5]); sum += cells[5] }
    END { print sum }' report)
  [ "$sum" = "$2" ] || { echo "$1: expected path times of $2 ms in all, but got $sum"; exit 1; }
  grep -qF -- "$3" report || { echo "$1: expected '$3' in the report"; exit 1; }
}

check wide 200000 '  99,998 ms  99,998 ms  up to 99,999 in a row  in 1 request  get'
check kinds 200000 '99,999 ms  50%  (others)'
check staggered 200000 '100,000 ms  50%  get'
check deep 200000 '199,998 ms  100%  get'
check outliving 200000 '199,999 ms  100%  get'
check orphans 200000 'up to 99,999 in a row'
check pages 249999 '100,000 spans in 100,000 requests of 50,001 pages'
check nested-runs 200000 '  2 ms  2 ms  up to 3 in a row  in 1 request  get'
