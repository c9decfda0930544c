#!/bin/sh
# Tests the output and exit codes of the built program, $PROGRAM. It runs in an empty folder.
set -eu

# Runs a command, saves what it prints in the files out and err, and checks its exit code.
expect_exit() {
  expected_code=$1
  shift
  code=0
  "$@" > out 2> err || code=$?
  if [ "$code" != "$expected_code" ]; then
    echo "$*: expected exit code $expected_code, but got $code: $(cat err)"
    exit 1
  fi
}

expect_text() {
  grep -qF -- "$2" "$1" || { echo "expected '$2' in $1, but got: $(cat "$1")"; exit 1; }
}

expect_exit 0 "$PROGRAM" --seed 7
expect_text out 'Seam 7: 2000 mm long'
expect_text out 'Breakpoints'

expect_exit 1 "$PROGRAM" --min-area 500 --max-area 600
expect_text err 'found no plan'

expect_exit 2 "$PROGRAM" --gap 1
expect_text err '--gap-wander is above --gap'

expect_exit 0 "$PROGRAM" --help
expect_text out usage

# The file that the table goes to isn't replaced.
expect_exit 2 "$PROGRAM" --csv out
expect_text err '--csv'
test ! -s out
