#!/bin/sh
# Runs $PROGRAM on a request with 100,000 runs, each below a placeholder of its own, for several
# ways that they can overlap. Checks the saving, and the time that lost parents cover.
set -eu
. "$(dirname "$0")/print_spans.sh"
count=100000

# A check needs under a second of processor time, unless its work grows faster than its input.
ulimit -t 8

# A run is two calls, and batching them saves the shorter. Two roots enclose everything, so that no
# orphan is adopted.
generate() {
  print_spans '
    function run(n, start, end) {
      span("a" n, "lost" n, start, (start + end) / 2)
      span("b" n, "lost" n, (start + end) / 2, end)
    }
    BEGIN {
      span("first", "0", 0, 4 * count)
      span("second", "0", 0, 4 * count)
      for (n = 0; n < count; n++) {
        if (times == "apart") run(n, 3 * n, 3 * n + 2)
        if (times == "touching") run(n, 2 * n, 2 * n + 2)
        if (times == "equal") run(n, 0, 2)
        if (times == "nested") run(n, n, 2 * count - n)
        if (times == "staggered") run(n, n, n + count / 2)
      }
    }' -v times="$1" -v count=$count
}

# Takes a pattern of times, the saving and the time that's covered.
check() {
  generate "$1" > spans
  "$PROGRAM" --min-run 2 spans > report || { echo "$1: failed, or ran out of time"; exit 1; }
  for text in "  $2 ms  up to 2 in a row  in 1 request" "Lost parents cover $3 ms," '»100000: '; do
    grep -qF -- "$text" report || { echo "$1: expected '$text' in the report"; exit 1; }
  done
}

check apart 100,000 200,000
check touching 100,000 200,000
check equal 1 2
check nested 100,000 200,000
check staggered 50,000 149,999
