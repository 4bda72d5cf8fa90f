#!/bin/sh
# Tests the output and exit codes of the built program, $PROGRAM. It runs in an empty folder.
set -eu
. "$(dirname "$0")/expect.sh"

expect_exit 0 "$PROGRAM" '-x^2 + x > -1'
expect_text out 'Solution: ((1 - √5)/2, (1 + √5)/2)'

expect_exit 0 "$PROGRAM" 'x^2 <= 2' '-sqrt(8)/2 <= x <= √2'
expect_text out 'Correct'

expect_exit 1 "$PROGRAM" '(x^2 - 1)/(x - 1) >= 0' '[-1, inf)'
expect_text out 'Try x = 1:'

expect_exit 1 "$PROGRAM" '-2x < 4' 'x < -2' '-x > 2' '(-2, inf)'
expect_text out "Your answer doesn't follow from step 2, which gives (-∞, -2)."

expect_exit 1 "$PROGRAM" --decimals '1/x < 2' 'x != 0'
expect_text out 'Try x = 0.33:'

expect_exit 2 "$PROGRAM" '1/2x < 1'
expect_text err 'is this in the denominator?'

expect_exit 3 "$PROGRAM" 'x^3 > 2'
expect_text err 'x^3 - 2'

expect_exit 0 "$PROGRAM" --help
expect_text out usage
expect_text out 'steps of your working'
expect_text out 'With --decimals'

# Output that's lost is reported, however the answer was marked.
to_full_disk() { "$@" > /dev/full; }
for answer in '(2, inf)' '(1, inf)'; do
  expect_exit 2 to_full_disk "$PROGRAM" 'x > 1' "$answer"
  expect_text err 'the disk is full'
done
