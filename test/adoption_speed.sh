#!/bin/sh
# Checks that the work of $PROGRAM keeps in step with its input, however the spans are arranged.
# Each request has a crowd of spans, with one pattern of times and one of parents. A second root
# comes after it, and has as many orphans to adopt, each of which has to search past the crowd.
set -eu
. "$(dirname "$0")/print_spans.sh"
count=60000

# A run needs under a second of processor time. Comparing each span with each takes 15 or more.
ulimit -t 8

generate() {
  print_spans '
    BEGIN {
      span("s0", "", 0, 2 * count + 1)
      span("second", "", 3 * count, 5 * count)
      for (n = 1; n <= count; n++) {
        if (parents == "root") parent = "s0"
        if (parents == "chain") parent = "s" (n - 1)
        if (parents == "one-lost") parent = "lost"
        if (parents == "each-lost") parent = "lost" n

        if (times == "apart") span("s" n, parent, n, n + 1)
        if (times == "equal") span("s" n, parent, 1, 2)
        if (times == "nested") span("s" n, parent, n, 2 * count + 1 - n)
        if (times == "staggered") span("s" n, parent, n, count + n)

        span("orphan" n, "gone" n, 3 * count + n, 3 * count + n + 1)
      }
    }' -v times="$1" -v parents="$2" -v count=$count
}

status=0
for times in apart equal nested staggered; do
  for parents in root chain one-lost each-lost; do
    generate $times $parents > spans
    if ! "$PROGRAM" spans > report; then
      echo "times $times, parents $parents: the program failed, or ran out of time"
      status=1
    elif [ "$(grep -c 'adopted: its parent #gone' report)" -ne $count ]; then
      echo "times $times, parents $parents: expected $count orphans to be adopted"
      status=1
    fi
  done
done

exit $status
