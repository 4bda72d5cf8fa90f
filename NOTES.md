# Notes

## Rules that must always hold
1. The solution has every number that makes my inequality true, and no other. A number that makes one of
   my denominators zero is never in it, even if the factor cancels, or the other side of an `or` holds.
2. Endpoints are compared exactly, and a decimal means just what it says: √8/2 is √2, but 1.41421356 is
   not, and 0.333 isn't 1/3.
3. My answer is accepted if it's the same set as the solution, however I wrote it, and only then.
4. If I'm told that my answer or a step is wrong, I get a number that really shows it when I put it in.
5. If the command can't read or solve what I typed, it says so, and if it can't tell what my answer
   means, it asks. It doesn't guess.
6. Adding ", x ∈ ℝ" to my answer never changes how it's read, refused or marked. That holds wherever a
   comma or a semicolon sets it off, and after a comma even if `or`, `U` or `and` comes next. But before
   `\`, a minus, `except` or `∩`, the ℝ begins a smaller set.
7. A checked step is said to follow exactly when it agrees with the line before, wherever the problem
   is defined. If I give steps and a wrong answer, a step or the answer is said not to follow.
8. Neither my steps nor `--decimals` ever changes the solution, or whether my answer is called correct.
   Nor does `--decimals` change whether a step is said to follow, or the exit code.
9. The decimals in a "becomes" line never disagree with its "true" or "false".

## Other rules

### Expressions
- Anything to the power 0 is 1, if it's defined. A negative exponent makes a denominator.
- The variable can't be under a square root or in an exponent.
- Bars that could pair up in two ways, as in `|2|x + 1| - 3|`, are refused. `|x^2 - 3|x| + 2|` is
  read as nested.
- `1/2x` is refused with a request for parentheses, since books differ on what it means.
- Two numbers side by side, as in `1 1/2`, are refused, and so is nesting beyond 400 levels.

### Problems and steps
- `=` and `!=` can be solved too.
- A chain holds if each of its comparisons does. It counts as one inequality, so `1 < x < 2 or x > 3`
  needs no parentheses. `∧` and `∨` are `and` and `or`, but `U` and `∩` aren't read.
- Each `, x != …` at the end is one more comparison, with its own part and its own "becomes" line. It
  makes the line false there, and not undefined, so it sets no number aside. It takes one value, so
  `x != 1, 2` and `x != ±2` are refused, and it can't be inside parentheses.
- If a problem has no letter, its steps and its answer are in x.
- A step can't be checked if any one of its comparisons can't be solved exactly.

### Answers
- In a condition the variable stands alone, so the inequality can't be copied as its own answer unless
  it's already solved.
- `[1, inf]` is accepted, since it has the same real numbers as `[1, inf)`.
- An interval with its larger end first is refused as a slip. `3 < x < 1` is the empty set.
- `and`, or `∧`, binds tighter than `or`. Between conditions, `U` is `or`, and `∩` is `and`. But sets that
  are joined by `U` or `∩` count as one, so the `and` in `(0, 2) U (3, 4) and x > 1` applies to both.

### Answers that are asked about
- A comma that isn't before `x != …` means "or". But it's asked about before a condition that overlaps the
  rest, as in `x > 0, x < 5` or `x > 1, x ∈ (0, 5)`. So it is before a bare set that overlaps the rest, if
  any earlier part is a condition or has `x ∈`, as in `x < 0, (1, 3), (2, 4)`. An earlier `{x | x > 0}`
  counts as a bare set.
- An `x != …` or a `0 != x` that's joined on by `and`, before or after, is asked about if another side of
  an `or`, a `U` or a comma has a number that it leaves out. Parentheses settle it, unless they hold
  nothing else, as in `x < 2 or x > 3 and (x != 0)`.
- Parts that are joined by `and` are asked about if no number is in them all, and one of them is
  `x = …` or a set. Several of those in parentheses count too, but `x ∈ ℝ` doesn't. A part takes in
  a comma that means "and", so `(-∞, 1), x != 0 and (2, ∞)` is asked about.
- What's joined on straight after a removal is asked about if it could be more to leave out: always after
  `and` or `∩`, and otherwise if it overlaps what's left, as in `all reals except x = 1 or x = 2`.
  So `(0, 5) \ {1} U {7}` adds 7. A condition after `x ∈ ℝ \ {1}` is never part of the removal.
- A minus that could remove a condition is asked about if the condition begins with a number, even with
  `∞` or a number that has a sign of its own, as in `R - -1 < x < 2`.
- A minus straight after a number subtracts, even where a `U` may have been forgotten, as in
  `x = 1, 2 -3 < x < 0` and `R \ 1 -3 < x < 0`. But `R - 1 - 2` is asked about, since after a minus that
  removes, a second one could leave out 2. After `\` or `except`, `1 - 2` is one number.
- Two ± in one number are asked about even if the signs would make no difference.

### The page
- The number where two cases meet belongs to the case on its right.
- Each interval or point where an answer is wrong gets its own number to try, and a zero denominator
  is always mentioned apart. So what a step loses is split where its own denominators are zero, and
  what it adds is split where those of the line before are.
- With `--decimals`, an interval that the rounded number misses gets the decimal just above or below the
  usual number, with as few places from two up as it takes, and the nearer one if both are in it.
- A ≈ decimal that's exactly halfway goes up, so square roots that come to -0.0625 get ≈-0.062.
- If a fraction whose decimal never ends is exactly equal to a side that's written with square roots,
  it gets a ≈ decimal too, even without `--decimals`. Otherwise no number of places would agree.

### The command line and the prompt
- `--decimals` is also understood after the inequality, but not at a prompt.
- At the prompt, `so ` has to be in lower case and at the very start of the line. A step that's refused
  there takes no number, and the earlier steps are kept.
