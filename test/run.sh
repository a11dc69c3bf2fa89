#!/bin/sh
# Runs the built program, $PROGRAM, in an empty folder.
set -eu

expect_text() {
  grep -qF -- "$2" "$1" || { echo "expected '$2' in $1, but got: $(cat "$1")"; exit 1; }
}

# Every question leaves out the smallest survivor, so to someone thinking of 1, a no is always true.
yes n | timeout 10 "$PROGRAM" > out
expect_text out 'Your number is 1.'
expect_text out 'You never lied.'

code=0
echo y | "$PROGRAM" > out 2> err || code=$?
[ "$code" = 1 ]
expect_text err 'the input ended before the game did'

"$PROGRAM" --help > out
expect_text out usage
