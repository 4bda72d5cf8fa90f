#!/bin/sh
# Runs problems far larger than any in a textbook through the built program, $PROGRAM.
set -eu
. "$(dirname "$0")/expect.sh"

# Joins a pattern's copies for 1 to N, with & standing for the number.
series() { seq "$1" | sed "s,.*,$2," | paste -sd "$3" -; }

# Each of these exits with 0 only if the answer is accepted.
expect_exit 0 "$PROGRAM" "$(series 100 '(x-&)^2' '*') > 0" "x != $(series 100 '&' ',')"
expect_exit 0 "$PROGRAM" "$(series 100 '|x-&|' '+') <= 2500" '[50, 51]'
expect_exit 0 "$PROGRAM" "$(series 20000 'x' '+') > 1" '(1/20000, inf)'
expect_exit 0 "$PROGRAM" '(x + 1)^100 > 1' 'x < -2 or x > 0'
expect_exit 0 "$PROGRAM" 'x^1000 > x^-1000' 'x < -1 or x > 1'
expect_exit 0 "$PROGRAM" '1 <= x < 201' "$(series 200 '[&;&+1)' 'U')"

# These also need every step to follow.
cases="x = 0 $(series 200 'or x = &' ' ')"
expect_exit 0 "$PROGRAM" "$cases" "$cases" "{0, $(series 200 '&' ',')}"
expect_exit 0 "$PROGRAM" "x > 0, $(series 200 'x != -&' ',')" 'x > 0' 'x > 0'
expect_exit 0 "$PROGRAM" 'x > 1' $(series 5000 '&x>&' ' ') '(1, inf)'
expect_text out 'Your answer follows from step 5000'

# 10^-1000 is enough to make an endpoint wrong.
expect_exit 1 "$PROGRAM" 'x^2 < 2' '(-√2, √2 - 10^-1000]'
expect_text out 'You left out'

# A decimal needs over 1,000 places to fit in there, and a fraction's interval can be as narrow.
for problem in 'x^2 <= 2:[-√2, √2 - 10^-1000]' '3x >= 1:x >= 1/3 + 10^-1000'; do
  expect_exit 1 "$PROGRAM" --decimals "${problem%:*}" "${problem#*:}"
  grep -Eq 'Try x = [01]\.[0-9]{1000,}:$' out
done

# So does the decimal that tells the two sides apart.
expect_exit 1 "$PROGRAM" '√2 x/10^1000 >= 0' 'R'
grep -Eq '\(≈-0\.0{999}1\) ≥ 0, which is false' out
