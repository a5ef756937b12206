#!/bin/sh
# Tests the output and exit codes of the built program, $PROGRAM. It runs in an empty folder.
set -eu

# Runs a command, saves what it prints in the files out and err, and checks its exit code.
expect_exit() {
  expected_code=$1
  shift
  code=0
  "$@" > out 2> err || code=$?
  if [ "$code" != "$expected_code" ]; then
    echo "$*: expected exit code $expected_code, but got $code: $(cat err)"
    exit 1
  fi
}

expect_text() {
  grep -qF -- "$2" "$1" || { echo "expected '$2' in $1, but got: $(cat "$1")"; exit 1; }
}

printf 'rows: 2 1\ncolumns: 2 1\n' > corner
expect_exit 0 "$PROGRAM" corner
expect_text out 'The only matching pattern'

printf 'rows: 2 0\ncolumns: 2 0\n' > impossible
expect_exit 1 "$PROGRAM" impossible
expect_text out 'where row 1 and column 2 cross'

# A report that's lost exits with 3, whether or not a pattern matches. Not every system has a device
# that's always full, but any can close the output.
for puzzle in corner impossible; do
  expect_exit 3 sh -c '"$PROGRAM" "$1" >&-' sh "$puzzle"
  expect_text err 'shapes: the output is incomplete'
  if [ -c /dev/full ]; then
    expect_exit 3 sh -c '"$PROGRAM" "$1" > /dev/full' sh "$puzzle"
    expect_text err 'the disk is full'
  fi
done

expect_exit 2 "$PROGRAM" missing
expect_text err 'no such file or folder'

expect_exit 0 "$PROGRAM" --help
expect_text out usage
expect_exit 3 sh -c '"$PROGRAM" --help >&-'
expect_text err 'shapes: the output is incomplete'
