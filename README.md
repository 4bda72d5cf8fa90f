# Sign charts for inequalities

`signchart` solves an inequality with fractions, squares and absolute values, and shows the cases,
the factors and the sign chart. If you give it your answer and that's wrong, it names a number that
shows why. It works offline, and never rounds an endpoint.

Build it with `stet release -o out/signchart`. Then run `out/signchart` by itself to be asked for
one problem after another, or give it an inequality and, if you like, your answer:

    $ out/signchart "(x^2 - 1)/(x - 1) >= 0" "[-1, inf)"
    Solve (x^2 - 1)/(x - 1) ≥ 0

    With everything on the left, in factors: x + 1 ≥ 0

      x             -1          1
              ───────┬──────────┬────────
      try      -2         0           2
      x + 1     -    0    +     +     +
      overall   -    0    +   undef   +
      ≥ 0?     no   yes  yes   no    yes

    A factor canceled, but the original is still undefined at x = 1.

    x can't be 1, which makes the denominator (x - 1) zero.

    Solution: [-1, 1) ∪ (1, ∞)

      solution <──────●━━━━━━━━━○━━━━━━>
      yours    <──────●━━━━━━━━━━━━━━━━>
                      -1        1

    Not quite. Your answer is [-1, ∞).

    You included {1}. Try x = 1:
      (x^2 - 1)/(x - 1) ≥ 0 is undefined, because the denominator (x - 1) is zero.

In a chart, `try` is a number from each gap, `(below)` marks a factor of the denominator, and `undef`
means undefined. On a number line, ━ and ● are in the set, and ─ and ○ aren't. It isn't to scale.

## What you can type
| | Examples |
|-|-|
| Inequalities, in any one letter | `x + 1 <= 3/(x - 1)`, `abs(2t - 1) > t²`, `1 < abs(x - 2) ≤ 3` |
| Intervals | `(-inf, -1] U (2, 3)`, `]2; ∞[`, `R \ {1}`, `{1, 2}`, `{}` |
| Conditions | `x <= -1 or 2 < x < 3`, `x > 0, x != 2`, `x = ±√2`, `all reals except 1`, `no solution` |
| Set-builder form | `{x : x > 1, x ∈ ℝ}`, `{x in R : x > 1}` |
| Endpoints | `1.5`, `3/2`, `sqrt(8)/2`, `(1 + √5)/2`, `1/(√2 - 1)`, `2^(1/2)` |

An absolute value can also be written with bars, as in `|x - 2|`, and a set's colon as a bar.
An `x ∈ ℝ` that's set off by a comma only says what kind of number x is, so `x > 1, x ∈ ℝ` is `x > 1`.

The exit code is 0 for a right answer or none, 1 for a wrong one, 2 for input that can't be read,
and 3 for a problem that can't be solved exactly, such as `x^3 > 2`.

A problem has to split into linear and quadratic factors. If one factor doesn't, the command names it
and refuses the problem, unless that factor is never zero in its case. Where the coefficients are
rational, it finds every rational or quadratic root, and splits what's left if that's a quartic like
`x^4 - 2`. It doesn't split a longer remainder, or a multiplied-out cubic or higher with square roots
in its coefficients, so it refuses a few problems whose endpoints could be written.

Problems with hundreds of factors or cases take seconds. One endpoint that adds up more than about
ten different square roots can take minutes or longer, and so can an exponent of many thousands.

## How it's checked
**Proved,** for calls that finish:
- Adding, multiplying, negating, inverting and rounding down a fraction give the exact result.
- The rules for the sign of a product or a sum, and for which signs satisfy <, ≤, >, ≥, = and ≠, are
  right. They're stated for whole numbers.
- Grouping a set's points and gaps into intervals adds none, loses none, and leaves no two touching.
- Each number that's picked to show a mistake does show it: your answer has it and substituting it
  fails, or the reverse. One that's said to make a denominator zero does so when it's substituted.
- Marking finds no mistake exactly when your answer agrees with substitution at every number that
  it tries.

The last two rest on substitution and on looking a number up in your answer, which are only tested.
So is the choice of numbers to try: every endpoint and zero denominator, and one in each gap.

**Checked on every run:** each column of a chart is compared with the result of substituting its
number into the inequality as you typed it. If they differ, even about a zero denominator, the
command stops without showing a solution.

**Only tested:** reading what you type, arithmetic and comparison with square roots, substitution,
splitting into cases, finding every root and every zero of a denominator, unions and intersections,
and all that's printed. Generated inequalities are compared with a separate model, and so are
generated answers with commas and `x ∈ ℝ` in them.
