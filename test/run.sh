#!/bin/sh
# Tests the output and exit codes of the built program, $PROGRAM. It runs in an empty folder.
set -eu

# Runs a command, saves what it prints in the files out and err, and checks its exit code.
expect_exit() {
  expected_code=$1
  shift
  code=0
  "$@" > out 2> err || code=$?
  if [ "$code" != "$expected_code" ]; then
    echo "$*: expected exit code $expected_code, but got $code: $(cat err)"
    exit 1
  fi
}

expect_text() {
  grep -qF -- "$2" "$1" || { echo "expected '$2' in $1, but got: $(cat "$1")"; exit 1; }
}

expect_exit 0 "$PROGRAM" --seed 7
expect_text out 'Seam 7: 2000 mm long'
expect_text out 'Breakpoints'

expect_exit 1 "$PROGRAM" --min-area 500 --max-area 600
expect_text err 'found no plan'

expect_exit 2 "$PROGRAM" --gap 1
expect_text err '--gap-wander is above --gap'

expect_exit 0 "$PROGRAM" --help
expect_text out usage

# The file that the table goes to isn't replaced.
expect_exit 2 "$PROGRAM" --csv out
expect_text err '--csv'
test ! -s out

# That holds for each option and any name for the file. Nothing is saved, and what the file held is
# still there.
mkdir folder
ln out hard-link
ln -s out link
ln -s ../link folder/link
for options in '--svg other --csv' '--csv other --svg'; do
  for name in out ./out "$PWD/out" folder/../out hard-link link folder/link; do
    echo 'an earlier table' > out
    code=0
    "$PROGRAM" $options "$name" >> out 2> err || code=$?
    test "$code" -eq 2 || { echo "$options $name: got exit code $code"; exit 1; }
    expect_text err "${options##* } is the file that standard output goes to"
    test "$(cat out)" = 'an earlier table'
    test ! -e other
  done
done

# Other names lose nothing, whether the table goes to a file, a pipe or a device.
ln -s /dev/stdout stream
"$PROGRAM" > table
for option in --csv --svg; do
  "$PROGRAM" $option saved > /dev/null
  for name in /dev/stdout /dev/fd/1 stream /dev/stderr; do
    "$PROGRAM" $option $name > out 2>&1
    cat saved table | cmp - out
    "$PROGRAM" $option $name 2>&1 | cmp - out
  done

  "$PROGRAM" $option /dev/null > /dev/null
  for name in /dev/null saved; do
    "$PROGRAM" $option $name > out
    cmp table out
  done
done
