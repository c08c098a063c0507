#!/bin/sh
# Tests the output and exit codes of the built program, $PROGRAM. It runs in an empty folder.
set -eu

# Runs a command, saves what it prints in the files out and err, and checks its exit code.
expect_exit() {
  expected_code=$1
  shift
  code=0
  "$@" > out 2> err || code=$?
  if [ "$code" != "$expected_code" ]; then
    echo "$*: expected exit code $expected_code, but got $code: $(cat err)"
    exit 1
  fi
}

expect_text() {
  grep -qF -- "$2" "$1" || { echo "expected '$2' in $1, but got: $(cat "$1")"; exit 1; }
}

echo '{"trace":"t","id":"a","name":"GET /","start":0,"end":5}' > in
expect_exit 0 "$PROGRAM" in
expect_text out '1 span'

echo 'not a span' >> in
expect_exit 1 "$PROGRAM" in
expect_text out '1 span'
expect_text err 'in:2: skipped'

expect_exit 2 "$PROGRAM" missing
expect_text err 'no such file or folder'

# A report that can't be written isn't a success.
if [ -c /dev/full ]; then
  expect_exit 2 sh -c 'head -n 1 in | "$PROGRAM" > /dev/full'
  expect_text err 'the output is incomplete'
fi

expect_exit 0 "$PROGRAM" --help
expect_text out usage
