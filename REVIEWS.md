# Reviews

## 2027-01-09, at 446590e

### What I tried
All of it ran through the program from `stet build`.
- 8,000 generated problems with fractions, absolute values, nested square roots, `and` and `or`, against
  a separate model that works to 120 digits. For the 6,471 that were solved, I compared the solution, the
  factored forms, and each number to try and its "becomes" values, with a step, and with and without
  `--decimals`. I also typed each solution back in as the answer. Nothing differed.
- 4,000 multiplied-out products of linear and quadratic factors with whole coefficients. None was refused.
- 150,000 random strings of tokens. None caused a panic, and adding `, x ∈ ℝ` changed no marked answer.
- About 250 odd answers and problems by hand, `--decimals` on narrow intervals and single points, steps
  that can't be checked, 30,000 levels of nesting, and the prompt with CRLF, bad bytes and its own output.
- About 90 large problems, for their times. I stopped `(x^1000)^1000 > 1`, which README warns of, after 60 s.

I found no wrong solution, and no number to try that doesn't show its mistake.

### Bugs
1. **A high power compared with the same power of a decimal takes minutes.**
   - Input: `signchart "(1 + x/12)^120 > 1.005^120"`. It asks which yearly rates beat 6%, when they're
     compounded monthly for ten years.
   - Right: `(-∞, -24.06) ∪ (3/50, ∞)`, in seconds. It says that |1 + x/12| > 1.005, so both endpoints are
     fractions. The exponent is far below the limit of 1000, and none of README's warnings about time
     applies: there's no power of a power, and no square root.
   - What it did: it printed nothing for 153 s on an idle machine, and then gave that solution. With 60 for
     120 it takes 4 s. With 360, for thirty years, I stopped it after 560 s. I stopped `x^120 > 1.005^120`
     and `(1 + x)^120 > 1.005^120` after 200 s, and `x^1000 + (1 - x)^1000 < 1` after 560 s. By comparison,
     `(x + 1)^1000 > 1` takes 2 s, and `(1 + x/12)^120 > 2` is refused in 0.1 s.
2. **Seven square roots can take minutes, just to be refused.** A learner is much less likely to meet this.
   - Input: `signchart "(x-√2)(x-√3)(x-√5)(x-√7)(x-√11)(x-√13)(x-√17) > 1"`.
   - Right: a refusal with exit code 3, in seconds. README only warns of an endpoint that adds up more than
     about ten square roots.
   - What it did: it refused after 379 s, beside three other runs on four cores. Without the last factor it
     takes 2 s. I stopped `1/(x-√2) + … + 1/(x-√17) > 1`, with the same seven roots, after 130 s.

### For the owner to decide
These follow from what README.md or NOTES.md says, but could hurt a learner.
- **Should a factor with a square root in it cancel against a quadratic?** `(x^2 - 2)/(x - √2) > 1/x` is
  refused for `x^3 - 3x + √2`, a cubic that she never typed and wouldn't meet by hand. Written as
  `(x - √2)(x + √2)/(x - √2) > 1/x`, it's solved. `x/(x - √2) >= 3/(x^2 - 2)` is refused in the same way.
- **Should `all reals except x != 2` be asked about?** It's read as a double negative, `{2}`. So for
  `x != 2` she's told that she's wrong at every number, where she most likely meant the right set.
- **Should a forgotten `U` before a negative number be asked about?** For `x < -5`, the answer
  `(-inf, -5) -3 < x < 0` is called correct, since it's read as removing the empty set `3 < x < 0`.
- **Should `x < -2, x ∈ ℝ or x > 2` be every real number?** It's marked wrong for `x < -2 or x > 2`.
- **Should `x = 1,5` be asked about?** It's marked as 1 or 5, and `x = 1,000` as 1 or 0.
- **Should `--decimals` give more places where three hide the point?** For `x/3000 >= 0` answered by `R`, it
  says `-1/3000 (≈0.000) ≥ 0, which is false`, so the decimal has lost the sign. And for `3x >= 1` answered
  by `x > 1/3`, it says `Try x = 1/3`, which she can't key. That's the open question in NOTES.md.
- **Should an endpoint be shown in her own form, if that's shorter?** For `x^2 - (1 + √2 + √3)x + √2 + √3 < 0`,
  the endpoint 1 is printed as `(1 + √2 + √3 - 2√((3 - √2 - √3 + √6)/2))/2`. It's exact, and 1 is accepted.
