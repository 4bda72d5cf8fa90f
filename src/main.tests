// These tests run the real main on a simulated machine.
import shlex
import server/scenarios { CommandResult, run_command }

fn with_tool(scene: fn()) { scenarios.run(main, autostart: false, scene) }

fn signchart(arguments: [Text]) -> CommandResult { run_command(shlex.join(arguments)) }

test "a factor that cancels" with scenarios {
  expected = """
    Solve (x^2 - 1)/(x - 1) ≥ 0

    With everything on the left, in factors: x + 1 ≥ 0

      x             -1          1
              ───────┬──────────┬────────
      try      -2         0           2
      x + 1     -    0    +     +     +
      overall   -    0    +   undef   +
      ≥ 0?     no   yes  yes   no    yes

    A factor canceled, but the original is still undefined at x = 1.

    x can't be 1, which makes the denominator (x - 1) zero.

    Solution: [-1, 1) ∪ (1, ∞)

       <──────●━━━━━━━━━○━━━━━━>
              -1        1

    """

  with_tool(() => {
    expect signchart(["(x^2 - 1)/(x - 1) >= 0"]) == CommandResult { stdout: expected }
  })
}

test "cases, chains and square roots are shown" with scenarios {
  with_tool(() => {
    cases = signchart(["|2x-1| < 3/(x+1)"]).stdout
    expect cases.contains("Case 1: x < 1/2\n|2x-1| = -(2x-1)\n")
    expect cases.contains("in factors: (2x^2 + x - 4)/(x + 1) < 0\n")
    expect cases.contains("Solution: (-1, (-1 + √33)/4)\n") and cases.ends_with("≈1.186\n")
    expect not cases.contains("canceled")

    chain = signchart(["-1 < 1/(|t| - t) <= 3"]).stdout
    expect chain.contains("Part 2 of 2: solve 1/(|t| - t) ≤ 3\n")
    expect chain.contains("t can't be in [0, ∞), where a denominator is zero.\n")
  })
}

test "a wide chart is drawn in panels" with scenarios {
  with_tool(() => {
    lines =
      signchart(["(x^2-x-1)(x^2-3x-1)(x^2-5x+1)(x^2-7) < 0"]).stdout.lines().map(line => "{line}")
    expect lines.count(line => line.starts_with("  overall")) == 3
    expect lines.all(line => not line.starts_with("  ") or line.char_count() <= 80)
  })
}

test "what can't be read or solved is refused" with scenarios {
  with_tool(() => {
    expect signchart(["x² + < 1"]) == CommandResult {
      exit_code: 2,
      stderr: "signchart: can't read the inequality: I expected a number or an expression.\n"
        + "  x² + < 1\n       ^\n",
    }

    expect signchart(["x^3 > 2"]) == CommandResult {
      exit_code: 3,
      stderr: "signchart: can't solve this exactly: it depends on where x^3 - 2 is zero, "
        + "and I can't split that into linear and quadratic factors.\n",
    }

    expect signchart(["(x^9999999999)^9999999999 > 0"]).exit_code == 3
    expect signchart(["(".repeat(2000)]).exit_code == 2
  })
}

test "an answer is marked" with scenarios {
  ending = """
    Solution: (-∞, 0) ∪ [1/2, ∞)

      solution <━━━━━━○─────────●━━━━━━━>
      yours    <──────●━━━━━━━━━○━━━━━━━>
                      0        1/2

    Not quite. Your answer is [0, 1/2) ∪ (1/2, ∞).

    You left out (-∞, 0). Try x = -1:
      1/x ≤ 2 becomes -1 ≤ 2, which is true.

    You included \{0}. Try x = 0:
      1/x ≤ 2 is undefined, because the denominator x is zero.

    You included (0, 1/2). Try x = 1/3:
      1/x ≤ 2 becomes 3 ≤ 2, which is false.

    You left out \{1/2}. Try x = 1/2:
      1/x ≤ 2 becomes 2 ≤ 2, which is true.

    """

  with_tool(() => {
    wrong = signchart(["1/x <= 2", "x >= 0, x != 0.5"])
    expect wrong.exit_code == 1 and wrong.stdout.last_bytes(ending.size) == ending

    right = signchart(["1/x <= 2", "[0.5, oo) U (-oo, 0)"])
    expect right.exit_code == 0
      and right.stdout.ends_with("Correct: your answer is the same set.\n")

    unreadable = signchart(["1/x <= 2", "(0, 1"])
    expect unreadable.exit_code == 2 and unreadable.stdout == ""
    expect unreadable.stderr.starts_with("signchart: can't read the answer: I expected ) or ].")
  })
}

test "with no arguments it asks, and a typo can be corrected" with scenarios {
  with_tool(() => {
    session = run_command("", input: "x <\nx^3 > 2\n|x| < 1\n(-1, 1\n(-1, 1)\nx > 0\n\n\nx < 7\n")
    expect session.exit_code == 0
    expect session.stderr.count("signchart: can't") == 3
    expect session.stdout.count("Inequality (Enter to stop): ") == 5
    expect session.stdout.count("Your answer (Enter to see the solution): ") == 3
    expect session.stdout.count("Solution: ") == 2 and session.stdout.count("Correct") == 1

    expect run_command("", input: "x > 0").stdout.contains("Solution: (0, ∞)")
  })
}

test "x ∈ ℝ beside an answer doesn't change its marking" with scenarios {
  correct = "Correct: your answer is the same set.\n"
  (problem, answer, without, exit_code, verdict) = each(
    ("x - 1 > 0", `{x | x > 1, x ∈ ℝ}`, "x > 1", 0, correct),
    ("x - 1 > 0", `{x | x ∈ ℝ, x > 1}`, "x > 1", 0, correct),
    ("x^2 > 4", `{x | x < -2 or x > 2, x ∈ ℝ}`, "x < -2 or x > 2", 0, correct),
    ("(x - 1)^2 > 0", "x != 1, x in R", "x != 1", 0, correct),
    ("t^2 <= 2", `{t | t ∈ ℝ, -√2 <= t <= √2}`, "[-√2, √2]", 0, correct),
    ("x^2 + 1 > 0", "x > 1, x in R", "x > 1", 1, "You left out (-∞, 1]. Try x = 0:"),
    ("(x^2 - 1)/(x - 1) >= 0", "x >= -1; x in R", "x >= -1", 1, `You included {1}. Try x = 1:`),
  )

  with_tool(() => {
    marked = signchart([problem, answer])
    expect marked.exit_code == exit_code and marked.stdout.contains(verdict)
    expect marked == signchart([problem, without])
  })
}

test "x ∈ ℝ after or is the whole line, and it clears up no other comma" with scenarios {
  with_tool(() => {
    whole = signchart(["x - 1 > 0", "x > 1 or x in R"])
    expect whole.exit_code == 1 and whole.stdout.contains("Your answer is (-∞, ∞).")

    unclear = signchart(["x(x - 5) < 0", "x > 0, x < 5, x ∈ ℝ"])
    expect unclear.exit_code == 2 and unclear.stdout == "" and unclear.stderr.contains("comma")
  })
}
