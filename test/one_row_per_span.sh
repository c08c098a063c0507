#!/bin/sh
# Runs $PROGRAM on 100,000 spans in each of the hardest arrangements, and checks that every span has
# exactly one row.
set -eu
. "$(dirname "$0")/print_spans.sh"
count=100000

# A run needs about half a second of processor time, unless its work grows faster than its input.
ulimit -t 8

generate() {
  print_spans '
    BEGIN {
      span("s0", "", 0, 2 * count, "get 0")
      for (n = 1; n < count; n++) {
        name = "get " n
        root = n % 20 ? "s" (n - n % 20) : ""
        if (layout == "requests") span("s" n, root, n, n + 1, name, "", int(n / 20))
        if (layout == "wide") span("s" n, "s0", n, n + 1, name)
        if (layout == "deep") span("s" n, "s" (n - 1), n, 2 * count - n, name)
        if (layout == "loop") span("s" n, "s" (n % (count - 1) + 1), n, n + 1, name)
        if (layout == "orphans") span("s" n, "lost" n, n, n + 1, name)
        if (layout == "fan-out") span("s" n, "lost", 1, 1 + n, name)
      }
    }' -v layout="$1" -v count=$count
}

# Takes a layout, and a text that its report has to contain.
check() {
  generate "$1" | "$PROGRAM" > report
  grep -o 'get [0-9]* #s[0-9]*' report > rows
  if [ "$(wc -l < rows)" -ne $count ] || [ "$(sort -u rows | wc -l)" -ne $count ]; then
    echo "$1: expected one row for each of $count spans"
    exit 1
  fi

  grep -qF -- "$2" report || { echo "$1: expected '$2' in the report"; exit 1; }
}

check requests '100,000 spans in 5,000 requests of 1 shape'
check wide '99,999 calls in a row took 99,999 ms'
check deep '(depth 99999) get 99999'
check loop 'get 1 #s1  [cut from #s2 to break a loop]'
check orphans 'get 99999 #s99999  [adopted: its parent #lost99999 was lost]'
check fan-out 'get 99999 #s99999  [adopted: its parent #lost was lost]'
