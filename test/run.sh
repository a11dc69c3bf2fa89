#!/bin/sh
# Runs the built program, $PROGRAM, in an empty folder.
set -eu

expect_text() {
  grep -qF -- "$2" "$1" || { echo "expected '$2' in $1, but got: $(cat "$1")"; exit 1; }
}

# Every question leaves out the smallest survivor, so to someone thinking of 1, a no is always true.
yes n | timeout 10 "$PROGRAM" > out
expect_text out 'Your number is 1.'
expect_text out 'You never lied.'

code=0
echo y | "$PROGRAM" > out 2> err || code=$?
[ "$code" = 1 ]
expect_text err 'the input ended before the game did'

"$PROGRAM" --help > out
expect_text out usage

# Runs the program, whose input or output the caller has broken.
expect_io_failure() {
  stream=$1
  shift
  code=0
  timeout 10 "$PROGRAM" "$@" 2> err || code=$?
  [ "$code" = 2 ] || { echo "exit code $code with a broken $stream, for: $*" >&2; exit 1; }
  expect_text err "$stream" >&2
}

expect_io_failure 'standard input' < . > out
if [ -c /dev/full ]; then
  expect_io_failure 'standard output' < /dev/null > /dev/full
  expect_io_failure 'standard output' self-play --games 1 > /dev/full
  expect_io_failure 'standard output' --help > /dev/full
fi
