// The number line, and how an answer is marked.
import random
import server/scenarios { CommandResult }
import ../main { signchart, with_tool }
import ../notation { Notation }
import ../number_line { NumberLine }
import ../problem_model
import ../reader
import ../solver
import ../span { CannotFactor }
import ./attempts { draw_attempt }
import ./checker { expect_true_mistakes, expect_true_number_line }
import ./decimals_checker { signchart_in }
import ./printed

test "an answer is marked" with scenarios {
  ending = """
    Solution: (-∞, 0) ∪ [1/2, ∞)

      solution <━━━━━━○─────────●━━━━━━━>
      yours    <──────●━━━━━━━━━○━━━━━━━>
                      0        1/2

    Not quite. Your answer is [0, 1/2) ∪ (1/2, ∞).

    You left out (-∞, 0). Try x = -1:
      1/x ≤ 2 becomes -1 ≤ 2, which is true.

    You included \{0}. Try x = 0:
      1/x ≤ 2 is undefined, because the denominator x is zero.

    You included (0, 1/2). Try x = 1/3:
      1/x ≤ 2 becomes 3 ≤ 2, which is false.

    You left out \{1/2}. Try x = 1/2:
      1/x ≤ 2 becomes 2 ≤ 2, which is true.

    """

  with_tool(() => {
    wrong = signchart(["1/x <= 2", "x >= 0, x != 0.5"])
    expect wrong.exit_code == 1 and wrong.stdout.last_bytes(ending.size) == ending

    right = signchart(["1/x <= 2", "[0.5, oo) U (-oo, 0)"])
    expect right.exit_code == 0
      and right.stdout.ends_with("Correct: your answer is the same set.\n")

    unreadable = signchart(["1/x <= 2", "(0, 1"])
    expect unreadable.exit_code == 2 and unreadable.stdout == ""
    expect unreadable.stderr.starts_with("signchart: can't read the answer: I expected ) or ].")
  })
}

test "a right answer is drawn under the solution" with scenarios {
  expected = """
    Solve x^2 - x - 1 ≠ 0

    With everything on the left, in factors: x^2 - x - 1 ≠ 0

      x                 (1 - √5)/2       (1 + √5)/2
                  ──────────┬────────────────┬───────────
      try          -1                0                2
      x^2 - x - 1   +       0        -       0        +
      overall       +       0        -       0        +
      ≠ 0?         yes      no      yes      no      yes

    Solution: (-∞, (1 - √5)/2) ∪ ((1 - √5)/2, (1 + √5)/2) ∪ ((1 + √5)/2, ∞)

      solution <━━━━━━━━━━○━━━━━━━━━━━━━━━━━○━━━━━━━━━━━>
      yours    <━━━━━━━━━━○━━━━━━━━━━━━━━━━━○━━━━━━━━━━━>
                      (1 - √5)/2        (1 + √5)/2
                       ≈-0.618            ≈1.618

    Correct: your answer is the same set.

    """

  with_tool(() => {
    expect signchart(["x^2 - x - 1 != 0", `x ∈ ℝ \ {(1 ± √5)/2}`])
      == CommandResult { stdout: expected }
  })
}

test "a wide number line has one blank line after each panel" with scenarios {
  with_tool(() => {
    page = signchart(["x^2 < 2", "(1, 2) U (3, 4) U (5, 6) U (7, 8) U (9, 10)"]).stdout
    expect page.count("  solution ") == 2 and not page.contains("\n\n\n")
  })
}

test "√2x isn't taken for the root of 2x" with scenarios {
  expected = """
    Solve √2x > 4

    With everything on the left, in factors: √2·(x - 2√2) > 0

      x             2√2
              ───────┬───────
      try       0         3
      x - 2√2   -    0    +
      overall   -    0    +
      > 0?     no   no   yes

    Solution: (2√2, ∞)

      solution <────────○━━━━━━━━━━━━━━━━━━>
      yours    <────────────────────○━━━━━━>
                       2√2          8
                      ≈2.828

    Not quite. Your answer is (8, ∞).

    You left out (2√2, 8]. Try x = 3:
      √2x > 4 becomes 3√2 (≈4.243) > 4, which is true.

    """

  with_tool(() => {
    expect signchart(["√2x > 4", "x > 8"]) == CommandResult { exit_code: 1, stdout: expected }
  })
}

test "an x != is marked if no other side has its number" with scenarios {
  problem = "(x - 2)(x - 3)/(x - 5)^2 > 0"
  with_tool(() => {
    marked = signchart([problem, "x < 2 or x > 3 and x != 5"])
    expect marked.exit_code == 0 and marked == signchart([problem, "(-∞, 2) ∪ (3, 5) ∪ (5, ∞)"])
  })
}

test "inequalities that can't both hold are marked as the empty set" with scenarios {
  problem = "(x - 1)(x - 2) > 0"
  with_tool(() => {
    marked = signchart([problem, "x < 1 and x > 2" + each("", ", x ∈ ℝ", " and x ∈ ℝ")])
    expect marked.exit_code == 1 and marked.stdout.contains("Not quite. Your answer is ∅.")
    expect marked == signchart([problem, "∅"])
  })
}

test "x ∈ ℝ beside an answer doesn't change its marking" with scenarios {
  correct = "Correct: your answer is the same set.\n"
  (problem, answer, without, exit_code, verdict) = each(
    ("x - 1 > 0", `{x | x > 1, x ∈ ℝ}`, "x > 1", 0, correct),
    ("x - 1 > 0", `{x | x ∈ ℝ, x > 1}`, "x > 1", 0, correct),
    ("x^2 > 4", `{x | x < -2 or x > 2, x ∈ ℝ}`, "x < -2 or x > 2", 0, correct),
    ("x^2 > 4", "x < -2, x ∈ ℝ or x > 2, x ∈ ℝ", "x < -2 or x > 2", 0, correct),
    ("x^2 > 4", "x < -2, x ∈ ℝ and x > 2, x ∈ ℝ", "x < -2 and x > 2", 1, "Your answer is ∅."),
    ("(x - 1)^2 > 0", "x != 1, x in R", "x != 1", 0, correct),
    ("t^2 <= 2", `{t | t ∈ ℝ, -√2 <= t <= √2}`, "[-√2, √2]", 0, correct),
    ("x^2 + 1 > 0", "x > 1, x in R", "x > 1", 1, "You left out (-∞, 1]. Try x = 0:"),
    ("(x^2 - 1)/(x - 1) >= 0", "x >= -1; x in R", "x >= -1", 1, `You included {1}. Try x = 1:`),
  )

  with_tool(() => {
    marked = signchart([problem, answer])
    expect marked.exit_code == exit_code and marked.stdout.contains(verdict)
    expect marked == signchart([problem, without])
  })
}

test "x ∈ ℝ after or is the whole line, and it clears up no other comma" with scenarios {
  with_tool(() => {
    whole = signchart(["x - 1 > 0", "x > 1 or x in R"])
    expect whole.exit_code == 1 and whole.stdout.contains("Your answer is (-∞, ∞).")

    unclear = signchart(["x(x - 5) < 0", "x > 0, x < 5, x ∈ ℝ"])
    expect unclear.exit_code == 2 and unclear.stdout == "" and unclear.stderr.contains("comma")
  })
}

test "the number line and the marking say what the model and the solution do" (seed: u64)
    with scenarios {
  var rng = random.new(seed)
  chain = problem_model.draw_chain(edit rng)
  solution = solver.solve(reader.read_inequality(chain.typed())) catch CannotFactor(_) { return }
  attempt = draw_attempt(edit rng, solution)
  answer = reader.read_answer(attempt, 'x')
  notation = each(Notation.all)
  with_tool(() => {
    run = signchart_in(notation, [chain.typed(), attempt])
    expect_true_number_line(run.stdout, printed.between(run.stdout, "Solution: ", "\n"), "{answer}")

    named = expect_true_mistakes(run.stdout, chain, answer)
    numbers =
      NumberLine(solution.set.line.points + answer.line.points + named.line.points).samples()
    expect numbers.all(x => named.has(x) == (answer.has(x) != chain.holds_at(x)))
    expect run.exit_code == if named.is_empty() { 0 } else { 1 }
    expect run.stdout.contains(
      if named.is_empty() { "Correct: " } else { "Not quite. Your answer is {answer}.\n" }
    )
  })
}
