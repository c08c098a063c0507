#!/bin/sh
# Runs $PROGRAM with --caller on a request of 100,000 spans, in each of the hardest arrangements and
# in both reports. Half of the spans are orphans, and all of those have to get the right note.
set -eu
. "$(dirname "$0")/print_spans.sh"
count=50000

# A run needs under a second of processor time, unless its work grows faster than its input.
ulimit -t 8

# Takes a layout, and how many pairs of services there are. The service cartN calls dbN.
generate() {
  print_spans '
    BEGIN {
      span("root", "", 0, 3 * count, "get", "web")
      for (n = 0; n < count; n++) {
        cart = "cart" n % pairs
        if (layout == "apart") span("s" n, "root", count + n, count + n + 1, "get", cart)
        if (layout == "equal") span("s" n, "root", count, 2 * count, "get", cart)
        if (layout == "staggered") span("s" n, "root", n, 2 * count + n, "get", cart)
        if (layout == "deep") span("s" n, n ? "s" (n - 1) : "root", n, 3 * count - n, "get", cart)

        # Just the shortest span is of the caller.
        service = n < count - 1 ? "web" : cart
        if (layout == "hidden") span("s" n, "root", n, 3 * count - n, "get", service)

        # Every span of the caller is below the one lost parent.
        if (layout == "related") span("s" n, "orphan" n, n, 3 * count - n, "get", cart)

        lost = layout == "related" ? "lost" : "lost" n
        span("orphan" n, lost, count + n, count + n + 1, "get", "db" n % pairs)
      }
    }' -v layout="$1" -v pairs="$2" -v count=$count
}

# Takes a layout, a number of pairs, a note and how many rows have to have it.
check() {
  generate "$1" "$2" > spans
  callers=$(awk -v pairs="$2" 'BEGIN { for (n = 0; n < pairs; n++) print "--caller=db" n "=cart" n }')
  for by in shape page; do
    "$PROGRAM" --by $by $callers spans > report || { echo "$*: failed, or ran out of time"; exit 1; }
    [ "$(grep -cF -- "$3" report)" -eq "$4" ] || { echo "$1: expected '$3' on $4 rows"; exit 1; }
  done
}

check apart 1 '[adopted' $count
check apart 10000 '[adopted' $count
check hidden 1 '[adopted' $count
check equal 1 '[more than one' $count
check staggered 1 '[more than one' $count
check deep 1 '[more than one' $count
check deep 10000 '[more than one' $count
check related 1 '[no plausible parent' 1
