#!/bin/sh
# Questions about interest have numbers with thousands of digits. The built program, $PROGRAM, has ten
# seconds for each.
set -eu
. "$(dirname "$0")/expect.sh"

# An answer that's accepted gives exit code 0, and 124 means that time ran out.
in_time() { timeout 10 "$PROGRAM" "$@"; }

expect_exit 0 in_time '1.0001369863014^1000 x > 1000' 'x > 1000/1.0001369863014^1000'
expect_exit 0 in_time '(1 + x/12)^120 > 1.005^120' 'x < -24.06 or x > 0.06'
expect_exit 0 in_time '(1 + x)^30 > 1.005^360' 'x < -1 - 1.005^12 or x > 1.005^12 - 1'
expect_exit 3 in_time '(1 + x/12)^12 > 1.000136986^365'
expect_text err "can't solve this exactly"

# Each rate, for each term, is compared with a power of x that gives it a fraction or a square root
# for an endpoint, or neither.
for rate in 1.05 1.004375 1.000136986 1.0001369863014; do
  for periods in 30 330 990; do
    growth="$rate^$periods"
    expect_exit 0 in_time "$growth x >= 1000" "x >= 1000/$growth"
    expect_exit 0 in_time "(1 + x/12)^15 < $growth" "x < 12($rate^($periods/15) - 1)"
    expect_exit 0 in_time "1/(1 + x)^4 = 1/$growth" "x = -1 ± $rate^($periods/4)"
    expect_exit 0 in_time "(x - $growth)(x^2 + 1) + 1 > 1" "x > $growth"
    expect_exit 3 in_time "(1 + x)^7 > $growth"
  done
done
