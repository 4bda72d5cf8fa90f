# Sign charts for inequalities

`signchart` is a command for someone who is learning to solve inequalities. It solves one with
fractions, squares and absolute values, and shows the cases, the factors and the sign chart. If you
give it your answer and that's wrong, it names a number that shows why. If you give it your working
too, it shows the line where that went wrong. It works offline, and never rounds an endpoint.

Everyday use comes first below. After it come [what you can type](#what-you-can-type), the
[exit codes](#exit-codes), the [limits](#limits), [what can be slow](#what-can-be-slow), and
[what is proved and what is only tested](#what-is-proved-and-what-is-only-tested).

## Checking an answer
Build the command once, by running `stet release -o out/signchart` in this folder. Then give it an
inequality and your answer, each in quotes:

    $ out/signchart "(x^2 - 1)/(x - 1) >= 0" "[-1, inf)"
    Solve (x^2 - 1)/(x - 1) ≥ 0

    With everything on the left, in factors: x + 1 ≥ 0

      x             -1          1
              ───────┬──────────┬────────
      try      -2         0           2
      x + 1     -    0    +     +     +
      overall   -    0    +   undef   +
      ≥ 0?     no   yes  yes   no    yes

    A factor canceled, but the original is still undefined at x = 1.

    x can't be 1, which makes the denominator (x - 1) zero.

    Solution: [-1, 1) ∪ (1, ∞)

      solution <──────●━━━━━━━━━○━━━━━━>
      yours    <──────●━━━━━━━━━━━━━━━━>
                      -1        1

    Not quite. Your answer is [-1, ∞).

    You included {1}. Try x = 1:
      (x^2 - 1)/(x - 1) ≥ 0 is undefined, because the denominator (x - 1) is zero.

Leave out the answer to see just the solution. To practice, run `out/signchart` by itself. It then
asks for one inequality after another, and for your answer to each, and you don't need quotes. Press
Enter in place of an inequality to stop.

## Reading the page
In a chart, `try` is a number from each gap, `(below)` marks a factor of the denominator, and `undef`
means undefined. On a number line, ━ and ● are in the set, and ─ and ○ aren't. It isn't to scale.

In a "becomes" line, a value with a square root in it is followed by a rounded decimal. That has the
fewest places, three or more, at which the two sides compare as their exact values do, as in
`1.4141 > √2 (≈1.4142), which is false`. If both sides have one, they get the same number of places.

## Checking your working
Put your steps between the inequality and your answer, which is always last. At the answer prompt,
begin a line with `so ` to give a step, as in `so -2x <= -7`, and you'll be asked again. After the
usual page comes a paragraph for each step:

    $ out/signchart "(x + 1)/(x - 2) <= 3" "x + 1 <= 3(x - 2)" "-2x <= -7" "[7/2, inf)"
    …
    Step 1: x + 1 <= 3(x - 2)
      This loses (-∞, 2). Try x = 0:
        Before: (x + 1)/(x - 2) ≤ 3 becomes -1/2 ≤ 3, which is true.
        Now: x + 1 ≤ 3(x - 2) becomes 1 ≤ -6, which is false.

    Step 2: -2x <= -7
      This follows.

    Your answer follows from step 2.

A step is an inequality in the problem's letter, or in none, like `1 < 4`. It follows if it's true of
the same numbers as the line before, so one slip is blamed once. If it can't be solved exactly, you're
told so, and what comes next is compared with the last line that was solved.

Numbers where the problem is undefined are set aside. A step that lets one in gets a "Watch out", which
isn't a mistake, but your answer has to leave it out. Your answer follows if it's the last solved
line's set, less those numbers. Your steps never change the solution, or how your answer is marked.

To write out cases, join inequalities and chains by `and` or `or`. Using both words needs parentheses.
You can end with `, x != …`, once or more, which applies to the whole line. A number that makes any
denominator in a line zero never satisfies it, even if the other side of an `or` holds. A problem can
be written in the same way, and is then solved in parts.

## Using a calculator
Put `--decimals` before the inequality, or give it alone to be asked for problems. For a wrong answer
or a step that doesn't follow, the number to try is then rounded to two places, with a half going away
from zero, and the lines under it put that decimal in:

    $ out/signchart --decimals "1/x < 2" "x < 0 or x > 0"
    …
    You included (0, 1/2]. Try x = 0.33:
      1/x < 2 becomes 100/33 (≈3.030) < 2, which is false.

In those lines, a fraction that's exactly a decimal is written as one, such as `6.25`, and any other is
followed by its rounded decimal, as a square root is. The rest of the page and the exit code stay as
they are.

The number always has to show your mistake, so it's never rounded out of the interval that's named.
For `[1/3, 1/2)` you get `0.34`, and for `(0.331, 0.34)` you get `0.333`. If a single number is wrong,
no other will do, so you get it exactly: `0.125`, `1/3` or `√2 (≈1.414)`.

## What you can type
Most symbols can be typed from a keyboard or pasted from a book, so `<=` and `≤` are the same.

| | Examples |
|-|-|
| Inequalities, in one letter from a to z | `x + 1 <= 3/(x - 1)`, `abs(2t - 1) > t²`, `1 < abs(x - 2) ≤ 3` |
| Joined inequalities | `(x > 2 and x + 1 <= 3(x - 2)) or x < 2`, `x >= 7/2 or x <= 2, x != 2` |
| Intervals | `(-inf, -1] U (2, 3)`, `]2; ∞[`, `R \ {1}`, `{1, 2}`, `{}` |
| Conditions | `x <= -1 or 2 < x < 3`, `x > 0, x != 2`, `x = ±√2`, `all reals except 1`, `no solution` |
| Set-builder form | `{x : x > 1, x ∈ ℝ}`, `{x in R : x > 1}` |
| Endpoints | `1.5`, `3/2`, `sqrt(8)/2`, `(1 + √5)/2`, `1/(√2 - 1)`, `2^(1/2)` |

An absolute value can also be written with bars, as in `|x - 2|`, and a set's colon as a bar.
A no-break space, as in text that's copied from a book, counts as a space.

### How it's read
- `√2x` and `sqrt 2x` both mean (√2)x.
- `0.(3)` and `2(1/2)` are products, so write `1/3` and `5/2` if you mean those fractions.
- A comma is never part of a number, so `x = 1,5` is 1 or 5.
- An `x ∈ ℝ` that's set off by a comma only says what kind of number x is. So `x > 1, x ∈ ℝ` is `x > 1`,
  and `x < -2, x ∈ ℝ or x > 2` is `x < -2 or x > 2`. But `x > 1 or x ∈ ℝ` is every number.
- A removal applies to all that's before it, so `{0} U R \ (-1, 1)` lacks 0. But after `x ∈`, a `\` or a
  minus is part of that set, so `x < 0 or x ∈ ℝ \ (-5, 5)` has -1.
- `all reals except x != 2` is a double negative, so it's {2}.
- `x < 1 and x > 2` is marked as the empty set. So is `x < -1, x != 5 and x > 3`, since a comma before
  `x != …` means "and".

### When it asks what you meant
If an answer could mean two things, the command asks what you meant, and doesn't mark it:

| It asks about | Write |
|-|-|
| `x < 2 or x > 3 and x != 0` | `(x < 2 or x > 3) and x != 0`, or `x < 2 or (x > 3 and x != 0)` |
| `(-inf, 1) and (2, inf)` | `(-inf, 1) or (2, inf)`, or `(-inf, 1) ∩ (2, inf)` |
| `x != 1, [0, 3]` | `x != 1 and [0, 3]`, or `x != 1 or [0, 3]` |
| `(-inf, 5) -3 < x < 9` | `(-inf, 5) U -3 < x < 9`, or `(-inf, 5) \ 3 < x < 9` |
| `x = ±√2 ± √3` | `x = ±(√2 + √3)`, or `x = √2 ± √3, -√2 ± √3` |

Of the ways to leave a number out of one side, only an `x != …` that's joined on by `and` is asked
about. So `x < 2 or x > 3 ∩ x != 0`, `x > 3, x != 0 or x < 2` and `x < 2 or x > 3 and x ∈ ℝ \ {0}` are
marked, and all have 0.

## Exit codes
The command exits with the first of these codes that applies.

| Code | When |
|-|-|
| 2 | What you typed can't be read or is asked about, or the output can't be written. |
| 3 | The problem can't be solved exactly, as with `x^3 > 2`. |
| 1 | Your answer is wrong, or a step doesn't follow. |
| 3 | A step couldn't be checked. |
| 0 | Nothing is wrong. |

When it asks for problems, it exits with 0 however your answers and steps went.

## Limits
A problem has to split into linear and quadratic factors. If one factor doesn't, the command names
it and refuses the problem, unless that factor is never zero in its case or at either end of it.
Where the coefficients are rational, it finds every rational or quadratic root, and splits what's
left if that's a quartic like `x^4 - 2`. It doesn't split a longer remainder, or a multiplied-out
cubic or higher with square roots in its coefficients, so it refuses a few problems whose endpoints
could be written. `(x - √2)^3 < 1` and `x/(x - √2) >= 3/(x^2 - 2)` are refused in that way, for a cubic
that the command multiplied out itself.

An exponent above 1000 or below -1000 is refused, in an inequality or an answer. Each is judged alone,
so a power of a power, such as `(x^1000)^1000`, is read and may be very slow.

## What can be slow
Problems with hundreds of factors or cases take seconds. So do most questions about interest, such as
`(1 + x/365)^365 > 1.000136986^365`. These can take minutes or longer, even if they end in a refusal:
- Seven or so different square roots that have to be multiplied out, as in
  `(x-√2)(x-√3)(x-√5)(x-√7)(x-√11)(x-√13)(x-√17) > 1`.
- One endpoint that adds up more than about ten different square roots, or square roots nested more
  than twenty deep.
- A factor with hundreds of terms that doesn't split, as in `x^1000 + (1 - x)^1000 < 1`, or a thirty-year
  loan like `(1 - (1 + x)^-360)/x > (1 - 1.005^-360)/0.005`.
- A power of the variable near 1000 against a number with thousands of digits, as in
  `(1 + x)^1000 > 1.000136986^1000`.
- A wrong answer that's only off after a thousand places, if the endpoint adds up several square roots.

## What is proved and what is only tested
The proofs start once your inequality, steps and answer are read, and stop before anything is printed.
They don't say that a problem is solved and not refused, or how long that takes. Below, "every number"
is every one that can be written with arithmetic and square roots.

**Proved.** The compiler has checked that these hold for every input.
- Adding, multiplying, dividing, whole powers, absolute values, square roots and comparison are
  exact, however square roots are nested or written.
- Putting a number into your inequality says rightly whether it's true, false or undefined there.
- The union, intersection and difference of two sets have just the numbers that they should.
- A linear or quadratic factor is zero at the roots that are found and nowhere else, and keeps its
  sign between them.
- When a set is split into intervals, no number is added or lost, and intervals that touch are joined.
- Each number that's picked to show a mistake does show it: your answer has it and the inequality is
  false or undefined there, or your answer lacks it and the inequality is true. That holds with
  `--decimals` too.

**Proved, if one tested part is right.** When a factor is longer than a quadratic, the command counts
its roots by Sturm's theorem. If it finds none in a case, it takes the factor to keep one sign there.
That part is only tested, and these proofs rely on it:
- The solution has every number that makes your inequality true, and no other.
- A number that makes a denominator zero is never in the solution, even if the factor cancels.
- In a chart, the overall sign and the yes or no hold all through their gap, and not just at the
  number that's tried.
- Your answer is accepted exactly when it's the same set as the solution, whatever your steps are.
- Each step that can be solved is compared with the last solved line before it. It's found to follow
  exactly when the two agree wherever the problem is defined.
- Each number that's picked to show what a step loses or adds does show it, and the problem is defined
  there.
- A step's "Watch out" has just the numbers where the problem is undefined, the step is true, and the
  line before isn't.
- If your answer is wrong, then a step or the answer is found not to follow.
- All of these hold with `--decimals` too, so it never changes the solution, whether your answer is
  accepted, or whether a step is found to follow.

**Checked on every run,** which the proofs in that last list rely on. If a check fails, the command
stops without showing the solution or the steps that it was working on.
- The factors that a polynomial is split into multiply back to it.
- Each column of a chart agrees with putting its number into the inequality as you typed it.
- The cases cover the whole line, in order.

**Only tested.** These are tried on examples and on generated inputs, and aren't proved.
- Reading what you type is tested against models. For answers, one model has commas and `x ∈ ℝ`, and
  another has `and`, `or`, `U`, `∩`, `\` and `except`, with each endpoint written in several ways. The tests
  also check that an unclear `and`, comma, removal, minus or ± is refused, as is an exponent beyond the
  limits, and that a no-break space does what a space does. Generated problems and steps with `and`,
  `or` and `, x != …` are compared with a model too.
- A problem should only be refused for a factor that's beyond the limits above. Generated problems are
  compared with models, and some are built from their roots, so that it's known which must be solved
  and which refused.
- Counting roots by Sturm's theorem is tested on polynomials whose roots are known. Closing in on one is
  compared with plain halving, and questions about interest are timed on the built program.
- The proofs cover only the number to try in each interval that you're told you included, left out,
  lost or added. Tests check the intervals themselves, and that none is missing.
- Tests check what comes before a chart's overall sign: how each absolute value is opened, the line in
  factors, and each factor's row.
- Tests check all that's printed, including the rounded decimals, and the exit code. For generated
  problems the charts, the number line and the marking are read back from the page, and compared with a
  model and with the printed solution. So are the steps' paragraphs, including the intervals that they
  name, and the page above them is compared with the one that you'd get with no steps.
- The decimals in a "becomes" line should agree with it, at the fewest places. They're read back from
  generated pages, including ones whose two sides are equal or nearly so.
- `--decimals` should round a number as described, and keep it in the interval that's named. Generated
  pages are compared with a model, and line by line with the page and the exit code that you'd get
  without it.

## For programmers
Run `stet prove --thorough` for the proofs, and `stet test --thorough --scripts` for the tests. NOTES.md
has the rules that must always hold, and the finer ones that this page leaves out.

The grammar of answers is at the top of src/answer_reader.stet, and each question about an unclear one
is in src/questions.stet. A module's tests are beside it. Those in src/pages/ check whole pages, and the
scripts in test/ run the built command.

To judge the claims, read what their words mean: src/value.stet defines the real numbers,
src/quotient.stet division, and the spec functions in src/inequality.stet when an inequality is true.
Those in src/steps.stet say when a step follows. src/proofs/ has the lemmas, and the fractions that
real numbers are estimated by.
