// What --decimals changes, and the decimals that follow a ≈.
import random
import server/scenarios { CommandResult, run_command }
import ../helpers { pick }
import ../main { signchart, with_tool }
import ../problem_model { Chain, Formula }
import ../reader
import ../rounding
import ./checker { expect_fewest_places, expect_true_mistakes }
import ./decimals_checker { run_in_both_notations }
import ./printed

// Runs with --decimals, and expects the usual page as far as the first mistake, and then this.
fn expect_calculator_page(arguments: [Text], ending: Str) {
  with_tool(() => {
    top = signchart(arguments).stdout.cut_text("\nYou ").0
    expect signchart(["--decimals"] + arguments)
      == CommandResult { exit_code: 1, stdout: "{top}\n{ending}\n" }
  })
}

test "--decimals writes a fraction that's exactly a decimal as one" with scenarios {
  expect_calculator_page(["x^2 < 7", "(-sqrt(7), 2]"], """
    You left out (2, √7). Try x = 2.5:
      x^2 < 7 becomes 6.25 < 7, which is true.
    """)
}

test "--decimals writes a value with a square root in it as usual" with scenarios {
  expect_calculator_page(["x > sqrt(2)", "x >= 7/4"], """
    You left out (√2, 7/4). Try x = 1.5:
      x > sqrt(2) becomes 1.5 > √2 (≈1.414), which is true.
    """)
}

test "--decimals rounds the number to try, and puts that in" with scenarios {
  expect_calculator_page(["1/x < 2", "x < 0 or x > 0"], """
    You included (0, 1/2]. Try x = 0.33:
      1/x < 2 becomes 100/33 (≈3.030) < 2, which is false.
    """)
}

test "--decimals rounds a negative number" with scenarios {
  expect_calculator_page(["1/(2x + 1) < -2", "no solution"], """
    You left out (-3/4, -1/2). Try x = -0.67:
      1/(2x + 1) < -2 becomes -50/17 (≈-2.941) < -2, which is true.
    """)
}

test "--decimals rounds a half away from zero" with scenarios {
  expect_calculator_page(["8x >= 1", "x >= 1/7"], """
    You left out [1/8, 1/7). Try x = 0.13:
      8x ≥ 1 becomes 1.04 ≥ 1, which is true.
    """)
}

test "--decimals gives a single point exactly, if rounding would miss it" with scenarios {
  expect_calculator_page(
    ["(8x - 1)(3x - 1) <= 0", "1/8 < x <= 1/3", "1/8 < x < 1/3", "(1/8, 1/3)"],
    """
      You left out \{1/8}. Try x = 0.125:
        (8x - 1)(3x - 1) ≤ 0 becomes 0 ≤ 0, which is true.

      You left out \{1/3}. Try x = 1/3:
        (8x - 1)(3x - 1) ≤ 0 becomes 0 ≤ 0, which is true.

      Step 1: 1/8 < x <= 1/3
        This loses \{1/8}. Try x = 0.125:
          Before: (8x - 1)(3x - 1) ≤ 0 becomes 0 ≤ 0, which is true.
          Now: 1/8 < x becomes 0.125 < 0.125, which is false.
          Now: x ≤ 1/3 becomes 0.125 ≤ 1/3 (≈0.333), which is true.

      Step 2: 1/8 < x < 1/3
        This loses \{1/3}. Try x = 1/3:
          Before: 1/8 < x becomes 0.125 < 1/3 (≈0.333), which is true.
          Before: x ≤ 1/3 becomes 1/3 (≈0.333) ≤ 1/3 (≈0.333), which is true.
          Now: 1/8 < x becomes 0.125 < 1/3 (≈0.333), which is true.
          Now: x < 1/3 becomes 1/3 (≈0.333) < 1/3 (≈0.333), which is false.

      Your answer follows from step 2.
      """,
  )
}

test "--decimals stays inside an interval that the rounded number misses" with scenarios {
  expected = """
    Solve (3x - 1)(x - 2/3) ≤ 0

    With everything on the left, in factors: (3x - 1)(3x - 2)/3 ≤ 0

      x             1/3       2/3
              ───────┬─────────┬───────
      try       0        1/2        1
      3x - 1    -    0    +    +    +
      3x - 2    -    -    -    0    +
      overall   +    0    -    0    +
      ≤ 0?     no   yes  yes  yes  no

    Solution: [1/3, 2/3]

      solution <───────●━━━━━━━━━━━━━━━━━━━━━●───────>
      yours    <──────────────────●━━━━━━━━━━○───────>
                      1/3        1/2        2/3

    Not quite. Your answer is [1/2, 2/3).

    You left out [1/3, 1/2). Try x = 0.34:
      (3x - 1)(x - 2/3) ≤ 0 becomes -49/7500 (≈-0.007) ≤ 0, which is true.

    You left out \{2/3}. Try x = 2/3:
      (3x - 1)(x - 2/3) ≤ 0 becomes 0 ≤ 0, which is true.

    """

  with_tool(() => {
    expect signchart(["--decimals", "(3x - 1)(x - 2/3) <= 0", "[1/2, 2/3)"])
      == CommandResult { exit_code: 1, stdout: expected }
  })
}

test "--decimals applies to the steps too, and leaves their sets exact" with scenarios {
  expect_calculator_page(["(x + 1)/(x - 2) <= 3", "x + 1 <= 3(x - 2)", "2x > 7", "x > 7/2"], """
    You left out (-∞, 2). Try x = 0:
      (x + 1)/(x - 2) ≤ 3 becomes -0.5 ≤ 3, which is true.

    You left out \{7/2}. Try x = 3.5:
      (x + 1)/(x - 2) ≤ 3 becomes 3 ≤ 3, which is true.

    Step 1: x + 1 <= 3(x - 2)
      This loses (-∞, 2). Try x = 0:
        Before: (x + 1)/(x - 2) ≤ 3 becomes -0.5 ≤ 3, which is true.
        Now: x + 1 ≤ 3(x - 2) becomes 1 ≤ -6, which is false.

    Step 2: 2x > 7
      This loses \{7/2}. Try x = 3.5:
        Before: x + 1 ≤ 3(x - 2) becomes 4.5 ≤ 4.5, which is true.
        Now: 2x > 7 becomes 7 > 7, which is false.

    Your answer follows from step 2.
    """)
}

test "without --decimals, fractions stay as they are" with scenarios {
  with_tool(() => {
    run = signchart(["1/(2x + 1) < -2", "-1 < x < -1/2"])
    expect run.exit_code == 1 and run.stdout.ends_with("""
      You included (-1, -3/4]. Try x = -4/5:
        1/(2x + 1) < -2 becomes -5/3 < -2, which is false.

      """)
  })
}

test "--decimals shows each mistake, however narrow it is" (seed: u64) with scenarios {
  var rng = random.new(seed)
  (top, bottom) = (rng.below(41) - 20, 1 + rng.below(16))
  end = Formula.quotient(:constant(top, pick(edit rng, [1, 1, 2])), :constant(bottom, 1))
  side = Formula.difference(:variable, end)
  chain = Chain {
    sides: [pick(edit rng, [side, :power(side, -1)]), :constant(0, 1)],
    links: [pick(edit rng, problem_model.links)],
  }

  slip = "{rng.below(7) - 3}/{pick(edit rng, [30, 100, 700, 1000, 30_000])}"
  attempt = "x {pick(edit rng, problem_model.links).symbol} {end.typed()} + ({slip})"
  with_tool(() => {
    run = run_in_both_notations([chain.typed(), attempt, attempt])
    named = expect_true_mistakes(run.stdout, chain, reader.read_answer(attempt, 'x'))
    expect run.exit_code == if named.is_empty() { 0 } else { 1 }
  })
}

// How many places a decimal has after a ≈, with the option or without it.

test "a decimal gets the places that it takes to agree with its line" with scenarios {
  (arguments, line) = each(
    ("'x > sqrt(2)' 'x > 1.414'", "x > sqrt(2) becomes 1.4141 > √2 (≈1.4142), which is false."),
    ("--decimals 'x > 1/3' 'x > 0.333'", "becomes 0.3333 > 1/3 (≈0.33333), which is false."),
    ("--decimals 'x/3000 >= 0' R", "becomes -1/3000 (≈-0.0003) ≥ 0, which is false."),
  )

  with_tool(() => {
    run = run_command(arguments)
    expect run.exit_code == 1 and run.stdout.ends_with(" {line}\n")
  })
}

test "both sides get the same places, in a step too, and the number line keeps three"
    with scenarios {
  ending = """
      solution <─────────○━━━━━━━━━━━━━━━━━━━━━━━>
      yours    <────────────────────────○━━━━━━━━>
                      -√2 + √3        0.318
                       ≈0.318

    Not quite. Your answer is (0.318, ∞).

    You left out (-√2 + √3, 0.318]. Try x = 0.318:
      x + √2 > √3 becomes (159 + 500√2)/500 (≈1.7322) > √3 (≈1.7321), which is true.

    Step 1: x > 0.318
      This loses (-√2 + √3, 0.318]. Try x = 0.318:
        Before: x + √2 > √3 becomes (159 + 500√2)/500 (≈1.7322) > √3 (≈1.7321), which is true.
        Now: x > 0.318 becomes 0.318 > 0.318, which is false.

    Your answer follows from step 1.

    """

  with_tool(() => {
    run = signchart(["x + √2 > √3", "x > 0.318", "(0.318, inf)"])
    expect run.exit_code == 1 and run.stdout.last_bytes(ending.size) == ending
  })
}

// The last is 1/3, though it can't be seen to be a fraction.
const hard_to_round: List<Text> = ["0", "1/3", "-1/7000", "√2", "-√3", "√(3 + √3)√(3 - √3)/√54"]

test "a line's decimals agree with it, however close its sides are" (seed: u64) with scenarios {
  var rng = random.new(seed)
  (added, right) = (pick(edit rng, hard_to_round), pick(edit rng, hard_to_round))
  symbol = pick(edit rng, problem_model.links).symbol
  end = printed.number("{right} - {added}")
  rounded = "x {symbol} {rounding.half_away_from_zero(end, rng.below(9)).value()}"
  arguments: List<Text> = ["x + {added} {symbol} {right}", rounded, each(rounded, "R", "∅")]
  with_tool(() => {
    for options in [List<Text>(), ["--decimals"]] {
      run = signchart(options + arguments)
      expect run.exit_code <= 1
      for line in run.stdout.lines().filter(line => line.contains(" becomes ")) {
        becomes = printed.becomes_line(line)
        expect_fewest_places(becomes)
        expect becomes.sides()
          .all(side => side.approximation is not none or not side.exact.contains("√"))
      }
    }
  })
}
