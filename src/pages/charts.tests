// The page as far as the solution.
import random
import server/scenarios { CommandResult }
import ../main { signchart, with_tool }
import ../number_set { NumberSet }
import ../problem_model { Chain, Formula }
import ../reader
import ../real { Real }
import ./checker { expect_true_chart }
import ./printed

test "a factor that cancels" with scenarios {
  expected = """
    Solve (x^2 - 1)/(x - 1) ≥ 0

    With everything on the left, in factors: x + 1 ≥ 0

      x             -1          1
              ───────┬──────────┬────────
      try      -2         0           2
      x + 1     -    0    +     +     +
      overall   -    0    +   undef   +
      ≥ 0?     no   yes  yes   no    yes

    A factor canceled, but the original is still undefined at x = 1.

    x can't be 1, which makes the denominator (x - 1) zero.

    Solution: [-1, 1) ∪ (1, ∞)

       <──────●━━━━━━━━━○━━━━━━>
              -1        1

    """

  with_tool(() => {
    expect signchart(["(x^2 - 1)/(x - 1) >= 0"]) == CommandResult { stdout: expected }
  })
}

test "cases, chains and square roots are shown" with scenarios {
  with_tool(() => {
    cases = signchart(["|2x-1| < 3/(x+1)"]).stdout
    expect cases.contains("Case 1: x < 1/2\n|2x-1| = -(2x-1)\n")
    expect cases.contains("in factors: (2x^2 + x - 4)/(x + 1) < 0\n")
    expect cases.contains("Solution: (-1, (-1 + √33)/4)\n") and cases.ends_with("≈1.186\n")
    expect not cases.contains("canceled")

    chain = signchart(["-1 < 1/(|t| - t) <= 3"]).stdout
    expect chain.contains("Part 2 of 2: solve 1/(|t| - t) ≤ 3\n")
    expect chain.contains("t can't be in [0, ∞), where a denominator is zero.\n")
  })
}

test "each case has its own chart" with scenarios {
  expected = """
    Solve |2x - 1| < 3/(x + 1)

    Case 1: x < 1/2
    |2x - 1| = -(2x - 1)
    With everything on the left, in factors: -(2x^2 + x + 2)/(x + 1) < 0

      x                    -1
                    ────────┬────────
      try            -2           0
      -1              -     -     -
      2x^2 + x + 2    +     +     +
      x + 1 (below)   -     0     +
      overall         +   undef   -
      < 0?           no    no    yes

    Case 2: x ≥ 1/2
    |2x - 1| = 2x - 1
    With everything on the left, in factors: (2x^2 + x - 4)/(x + 1) < 0

      x              1/2       (-1 + √33)/4
                    ──┬─────────────┬────────────
      try                  1                  2
      2x^2 + x - 4    -    -        0         +
      x + 1 (below)   +    +        +         +
      overall         -    -        0         +
      < 0?           yes  yes       no       no

    x can't be -1, which makes the denominator (x + 1) zero.

    Solution: (-1, (-1 + √33)/4)

       <──────○━━━━━━━━━━━━━━○────────────>
              -1        (-1 + √33)/4
                           ≈1.186

    """

  with_tool(() => {
    expect signchart(["|2x - 1| < 3/(x + 1)"]) == CommandResult { stdout: expected }
  })
}

test "a case where a denominator is always zero has no chart" with scenarios {
  expected = """
    Solve 1/(|x| - x) > 0

    Case 1: x < 0
    |x| = -x
    With everything on the left, in factors: -1/(2x) > 0

      x
                ─────
      try        -1
      -1/2        -
      x (below)   -
      overall     +
      > 0?       yes

    Case 2: x ≥ 0
    |x| = x
    A denominator is zero all through, so nothing here is a solution.

    x can't be in [0, ∞), where a denominator is zero.

    Solution: (-∞, 0)

      solution <━━━━━━○──────>
      yours    <━━━━━━○━━━━━━>
                      0

    Not quite. Your answer is (-∞, 0) ∪ (0, ∞).

    You included (0, ∞). Try x = 1:
      1/(|x| - x) > 0 is undefined, because the denominator (|x| - x) is zero.

    """

  with_tool(() => {
    expect signchart(["1/(|x| - x) > 0", "x != 0"])
      == CommandResult { exit_code: 1, stdout: expected }
  })
}

test "a joined problem is shown in parts" with scenarios {
  expected = """
    Part 1 of 2: solve 1/x > 1

    With everything on the left, in factors: -(x - 1)/x > 0

      x                 0         1
                ────────┬─────────┬───────
      try        -1          1/2       2
      -1          -     -     -   -    -
      x - 1       -     -     -   0    +
      x (below)   -     0     +   +    +
      overall     -   undef   +   0    -
      > 0?       no    no    yes  no  no

    This part holds on (0, 1).

    Part 2 of 2: solve x ≤ 0

    With everything on the left, in factors: x ≤ 0

      x              0
              ───────┬───────
      try      -1         1
      x         -    0    +
      overall   -    0    +
      ≤ 0?     yes  yes  no

    This part holds on (-∞, 0].

    x can't be 0, which makes the denominator x zero.

    Solution: (-∞, 0) ∪ (0, 1)

      solution <━━━━━━○━━━━━━━━○──────>
      yours    <━━━━━━━━━━━━━━━○──────>
                      0        1

    Not quite. Your answer is (-∞, 1).

    You included \{0}. Try x = 0:
      1/x > 1 is undefined, because the denominator x is zero.
      x ≤ 0 becomes 0 ≤ 0, which is true.

    """

  with_tool(() => {
    expect signchart(["1/x > 1 or x <= 0", "(-inf, 1)"])
      == CommandResult { exit_code: 1, stdout: expected }
  })
}

test "a wide chart is drawn in panels" with scenarios {
  with_tool(() => {
    lines =
      signchart(["(x^2-x-1)(x^2-3x-1)(x^2-5x+1)(x^2-7) < 0"]).stdout.lines().map(line => "{line}")
    expect lines.count(line => line.starts_with("  overall")) == 3
    expect lines.all(line => not line.starts_with("  ") or line.char_count() <= 80)
  })
}

test "a factor above and one below can share a root" with scenarios {
  above = Formula.sum(:power(:variable, 2), :constant(-2, 1))
  chain = Chain {
    sides: [:quotient(above, :sum(:variable, :constant(1, 2))), :constant(0, 1)],
    links: [problem_model.links[0]],
  }

  with_tool(() => {
    paragraphs = printed.paragraphs(signchart([chain.typed()]).stdout)
    expect expect_true_chart(chain, 0, paragraphs[1..]).size == 5
    expect printed.chart(paragraphs[2..])[3..5].map(row => row.label)
      == ["x^2 - 2", "x + √2 (below)"]
  })
}

test "the charts say what the model and the solution do" (seed: u64) with scenarios {
  var rng = random.new(seed)
  chain = problem_model.draw_chain(edit rng)
  with_tool(() => {
    run = signchart([chain.typed()])
    expect run.exit_code == 0 or (run.exit_code == 3 and chain.degree() > 2 and run.stdout == "")
    if run.exit_code == 3 { return }

    solution = reader.read_answer(printed.between(run.stdout, "Solution: ", "\n"), 'x')
    paragraphs = printed.paragraphs(run.stdout)
    var link: Size = 0, verdicts = List<(Real, Bool)>(), tried = List<Real>()
    for at, lines in paragraphs {
      if lines[lines.size - 1].starts_with("With everything") {
        verdicts.append(expect_true_chart(chain, link, paragraphs[at..]))
      } else if lines[0].starts_with("This part holds") or lines[0].starts_with("Solution: ") {
        if link == chain.links.size { continue }
        part = if chain.links.size == 1 {
          copy solution
        } else {
          reader.read_answer(printed.between(lines[0] + "\n", " on ", ".\n"), 'x')
        }

        expect verdicts.all(((x, holds)) => part.has(x) == holds)
        expect every later in 1..verdicts.size { verdicts[later - 1].0.is_below(verdicts[later].0) }
        tried.append(replace(edit verdicts, []).map(((x, _)) => x))
        link += 1
      }
    }

    expect link == chain.links.size
    expect tried.size > 0 or run.stdout.contains("A denominator is zero all through")

    var excluded = NumberSet.of_points([])
    for line in run.stdout.lines().filter(line => line.starts_with("x can't be ")) {
      place = printed.between(line, "can't be ", ", wh").trim_prefix("in ")
      excluded = excluded.union(reader.read_answer(place, 'x'))
      if line.contains("which makes") {
        denominator = printed.between(line, "the denominator ", " zero.")
        expect printed.value_at(denominator, printed.number(place)) is some(value)
          and value.is_zero()
      }
    }

    for x in tried + solution.line.samples() + excluded.line.samples() {
      expect (solution.has(x), excluded.has(x)) == (chain.holds_at(x), not chain.is_defined_at(x))
    }
  })
}
