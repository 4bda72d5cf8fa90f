# Reviews

## 2027-01-09, at 446590e

### What I tried
All of it ran through the program from `stet build`.
- 8,000 generated problems with fractions, absolute values, nested square roots, `and` and `or`, against
  a separate model that works to 120 digits. For the 6,471 that were solved, I compared the solution, the
  factored forms, and each number to try and its "becomes" values, with a step, and with and without
  `--decimals`. I also typed each solution back in as the answer. Nothing differed.
- 4,000 multiplied-out products of linear and quadratic factors with whole coefficients. None was refused.
- 150,000 random strings of tokens. None caused a panic, and adding `, x ∈ ℝ` changed no marked answer.
- About 250 odd answers and problems by hand, `--decimals` on narrow intervals and single points, steps
  that can't be checked, 30,000 levels of nesting, and the prompt with CRLF, bad bytes and its own output.
- About 90 large problems, for their times. I stopped `(x^1000)^1000 > 1`, which README warns of, after 60 s.

I found no wrong solution, and no number to try that doesn't show its mistake.

### Bugs
1. **A high power compared with the same power of a decimal takes minutes.**
   - Input: `signchart "(1 + x/12)^120 > 1.005^120"`. It asks which yearly rates beat 6%, when they're
     compounded monthly for ten years.
   - Right: `(-∞, -24.06) ∪ (3/50, ∞)`, in seconds. It says that |1 + x/12| > 1.005, so both endpoints are
     fractions. The exponent is far below the limit of 1000, and none of README's warnings about time
     applies: there's no power of a power, and no square root.
   - What it did: it printed nothing for 153 s on an idle machine, and then gave that solution. With 60 for
     120 it takes 4 s. With 360, for thirty years, I stopped it after 560 s. I stopped `x^120 > 1.005^120`
     and `(1 + x)^120 > 1.005^120` after 200 s, and `x^1000 + (1 - x)^1000 < 1` after 560 s. By comparison,
     `(x + 1)^1000 > 1` takes 2 s, and `(1 + x/12)^120 > 2` is refused in 0.1 s.
2. **Seven square roots can take minutes, just to be refused.** A learner is much less likely to meet this.
   - Input: `signchart "(x-√2)(x-√3)(x-√5)(x-√7)(x-√11)(x-√13)(x-√17) > 1"`.
   - Right: a refusal with exit code 3, in seconds. README only warns of an endpoint that adds up more than
     about ten square roots.
   - What it did: it refused after 379 s, beside three other runs on four cores. Without the last factor it
     takes 2 s. I stopped `1/(x-√2) + … + 1/(x-√17) > 1`, with the same seven roots, after 130 s.

### For the owner to decide
These follow from what README.md or NOTES.md says, but could hurt a learner.
- **Should a factor with a square root in it cancel against a quadratic?** `(x^2 - 2)/(x - √2) > 1/x` is
  refused for `x^3 - 3x + √2`, a cubic that she never typed and wouldn't meet by hand. Written as
  `(x - √2)(x + √2)/(x - √2) > 1/x`, it's solved. `x/(x - √2) >= 3/(x^2 - 2)` is refused in the same way.
- **Should `all reals except x != 2` be asked about?** It's read as a double negative, `{2}`. So for
  `x != 2` she's told that she's wrong at every number, where she most likely meant the right set.
- **Should a forgotten `U` before a negative number be asked about?** For `x < -5`, the answer
  `(-inf, -5) -3 < x < 0` is called correct, since it's read as removing the empty set `3 < x < 0`.
- **Should `x < -2, x ∈ ℝ or x > 2` be every real number?** It's marked wrong for `x < -2 or x > 2`.
- **Should `x = 1,5` be asked about?** It's marked as 1 or 5, and `x = 1,000` as 1 or 0.
- **Should `--decimals` give more places where three hide the point?** For `x/3000 >= 0` answered by `R`, it
  says `-1/3000 (≈0.000) ≥ 0, which is false`, so the decimal has lost the sign. And for `3x >= 1` answered
  by `x > 1/3`, it says `Try x = 1/3`, which she can't key. That's the open question in NOTES.md.
- **Should an endpoint be shown in her own form, if that's shorter?** For `x^2 - (1 + √2 + √3)x + √2 + √3 < 0`,
  the endpoint 1 is printed as `(1 + √2 + √3 - 2√((3 - √2 - √3 + √6)/2))/2`. It's exact, and 1 is accepted.

## 2027-01-09, a second review, at 3c5db9b

### What I tried
I looked where the review above didn't. The code hasn't changed since then.
- 12,000 generated problems, of which 10,278 were solved. I read their working back from the page, and
  compared it with a separate model: the case headings, how each absolute value is opened, every cell
  of every chart, the excluded numbers, and the dots and decimals on the number line. Nothing differed.
  The comparison did catch each of six kinds of error that I planted in the pages.
- All 38,395 readable strings of up to 11 of `|`, `x`, `2` and `-` that have four or more bars, against
  every way to pair the bars. None was given a value that no pairing has. Of the 3,049 whose pairings
  differ in value, 1,029 are read and not refused, such as `|x|-2|x|x`.
- The program from `stet release`. It printed the same as `stet build`'s on 3,000 of those problems.
- The prompt on a terminal, with Ctrl-D, Ctrl-C and an arrow key. Arguments that look like options.
- About 120 odd answers and problems by hand, with zeros in disguise and nesting just under the limit.
- About 100 large problems for their times, many of them about loans and interest.

I found no wrong solution, wrong chart or panic.

### Bug
1. **One long number makes even a linear inequality take minutes.** It may share a cause with bug 1 above,
   but it needs no high power of the variable. The times are the release's, two runs at once on four cores.
   - Input: `signchart "1.0001369863014^1000 x > 1000"`. It asks what deposit grows past 1000 in 1000 days,
     at 5% a year, with the daily factor copied from a calculator.
   - Right: `x > 1000/1.0001369863014^1000`, in seconds, since it's one division. The exponent is allowed,
     and none of README's warnings about time applies. Given as the answer to `x > 1`, that same endpoint
     is read, compared and printed in 0.1 s.
   - What it did: it took 136 s to give that solution. With `1.000136986`, it takes 47 s.
   - Also: `(1 + x)^2 > 1.000136986^730` takes 64 s. `(1 + x)^30 > 1.005^360`, which asks what yearly rate
     beats 0.5% a month, takes 156 s. I stopped `(1 + x/12)^12 > 1.000136986^365` after 280 s, with nothing
     printed.

Bug 1 above is in the release too, where its input took 173 s.

### For the owner to decide
These are new, and could hurt a learner, though none is plainly against README.md or NOTES.md.
- **Should two ± in one number be asked about?** For `x^4 - 10x^2 + 1 = 0`, the usual way to write its
  four roots, `x = ±√2 ± √3`, is marked wrong, since both take the same sign. So is `x = ±√(2 ± √3)` for
  `x^4 - 4x^2 + 1 = 0`.
- **Should `√2x` and `sqrt 2x` be asked about, as `1/2x` is?** `sqrt 2x > 4` is solved as `(2√2, ∞)`. If she
  meant `√(2x) > 4`, whose solution is `(8, ∞)`, nothing tells her that it was read another way.
- **Should a repeating decimal or a mixed number in parentheses be asked about?** Both are multiplied. For
  `3x > 1`, the answer `x > 0.(3)` is marked as `(0, ∞)`. For `2x > 5`, `x > 2(1/2)` is marked as `(1, ∞)`.
- **Should a comma before `x != … and …` be asked about?** For `(x+1)(x-3)/(x-5)^2 > 0`, the answer
  `x < -1, x > 3 and x != 5` is correct, but `x < -1, x != 5 and x > 3` is marked as the empty set.
- **Should more problems with easy endpoints be solved?** `(x - √2)^3 < 1` is refused for a cubic that the
  command multiplied out itself, though it's just `x < 1 + √2`. `|x^4 - 3| < (x^4 - 3)^2` is refused, but
  `|x^4 - 3| < |x^4 - 3|^2` is solved.
- **Should a long fraction get a decimal on the number line, as a square root does?** `1.05^10 x > 1000`
  gives `10240000000000000/16679880978201` and never about 613.9, even with `--decimals`.
