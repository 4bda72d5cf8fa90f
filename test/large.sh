#!/bin/sh
# Runs problems far larger than any in a textbook through the built program, $PROGRAM.
set -eu

# Joins a pattern's copies for 1 to N, with & standing for the number.
series() { seq "$1" | sed "s,.*,$2," | paste -sd "$3" -; }

# Each of these exits with 0 only if the answer is accepted.
"$PROGRAM" "$(series 100 '(x-&)^2' '*') > 0" "x != $(series 100 '&' ',')" > out
"$PROGRAM" "$(series 100 '|x-&|' '+') <= 2500" '[50, 51]' > out
"$PROGRAM" "$(series 20000 'x' '+') > 1" '(1/20000, inf)' > out
"$PROGRAM" '(x + 1)^100 > 1' 'x < -2 or x > 0' > out
"$PROGRAM" 'x^1000 > x^-1000' 'x < -1 or x > 1' > out
"$PROGRAM" '1 <= x < 201' "$(series 200 '[&;&+1)' 'U')" > out

# These also need every step to follow.
cases="x = 0 $(series 200 'or x = &' ' ')"
"$PROGRAM" "$cases" "$cases" "{0, $(series 200 '&' ',')}" > out
"$PROGRAM" "x > 0, $(series 200 'x != -&' ',')" 'x > 0' 'x > 0' > out
"$PROGRAM" 'x > 1' $(series 5000 '&x>&' ' ') '(1, inf)' > out
grep -q 'Your answer follows from step 5000' out

# 10^-1000 is enough to make an endpoint wrong.
code=0
"$PROGRAM" 'x^2 < 2' '(-√2, √2 - 10^-1000]' > out || code=$?
[ "$code" = 1 ]
grep -q 'You left out' out

# A decimal needs over 1,000 places to fit in there, and a fraction's interval can be as narrow.
for problem in 'x^2 <= 2:[-√2, √2 - 10^-1000]' '3x >= 1:x >= 1/3 + 10^-1000'; do
  code=0
  "$PROGRAM" --decimals "${problem%:*}" "${problem#*:}" > out || code=$?
  [ "$code" = 1 ]
  grep -Eq 'Try x = [01]\.[0-9]{1000,}:$' out
done

# So does the decimal that tells the two sides apart.
code=0
"$PROGRAM" '√2 x/10^1000 >= 0' 'R' > out || code=$?
[ "$code" = 1 ]
grep -Eq '\(≈-0\.0{999}1\) ≥ 0, which is false' out
