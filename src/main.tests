// These tests run the real main on a simulated machine.
import random
import shlex
import server/scenarios { CommandResult, run_command }
import ./answer_model
import ./helpers { pick }
import ./number_line { NumberLine }
import ./problem_model
import ./pages/attempts { draw_attempt }
import ./pages/checker { expect_true_mistakes, expect_true_number_line }
import ./pages/decimals_checker { signchart_in }
import ./pages/printed

pub fn with_tool(scene: fn()) { scenarios.run(main, autostart: false, scene) }

pub fn signchart(arguments: [Text]) -> CommandResult { run_command(shlex.join(arguments)) }

test "a wide number line has one blank line after each panel" with scenarios {
  with_tool(() => {
    page = signchart(["x^2 < 2", "(1, 2) U (3, 4) U (5, 6) U (7, 8) U (9, 10)"]).stdout
    expect page.count("  solution ") == 2 and not page.contains("\n\n\n")
  })
}

test "what can't be read or solved is refused" with scenarios {
  with_tool(() => {
    expect signchart(["x² + < 1"]) == CommandResult {
      exit_code: 2,
      stderr: "signchart: can't read the inequality: I expected a number or an expression.\n"
        + "  x² + < 1\n       ^\n",
    }

    expect signchart(["x^3 > 2"]) == CommandResult {
      exit_code: 3,
      stderr: "signchart: can't solve this exactly: it depends on where x^3 - 2 is zero, "
        + "and I can't split that into linear and quadratic factors.\n",
    }

    expect signchart(["(x^9999999999)^9999999999 > 0"]).exit_code == 2
    expect signchart(["(".repeat(7) + "x" + ")^1000".repeat(7) + " > 0"]).exit_code == 3
    expect signchart(["(".repeat(2000)]).exit_code == 2
  })
}

test "an answer is marked" with scenarios {
  ending = """
    Solution: (-∞, 0) ∪ [1/2, ∞)

      solution <━━━━━━○─────────●━━━━━━━>
      yours    <──────●━━━━━━━━━○━━━━━━━>
                      0        1/2

    Not quite. Your answer is [0, 1/2) ∪ (1/2, ∞).

    You left out (-∞, 0). Try x = -1:
      1/x ≤ 2 becomes -1 ≤ 2, which is true.

    You included \{0}. Try x = 0:
      1/x ≤ 2 is undefined, because the denominator x is zero.

    You included (0, 1/2). Try x = 1/3:
      1/x ≤ 2 becomes 3 ≤ 2, which is false.

    You left out \{1/2}. Try x = 1/2:
      1/x ≤ 2 becomes 2 ≤ 2, which is true.

    """

  with_tool(() => {
    wrong = signchart(["1/x <= 2", "x >= 0, x != 0.5"])
    expect wrong.exit_code == 1 and wrong.stdout.last_bytes(ending.size) == ending

    right = signchart(["1/x <= 2", "[0.5, oo) U (-oo, 0)"])
    expect right.exit_code == 0
      and right.stdout.ends_with("Correct: your answer is the same set.\n")

    unreadable = signchart(["1/x <= 2", "(0, 1"])
    expect unreadable.exit_code == 2 and unreadable.stdout == ""
    expect unreadable.stderr.starts_with("signchart: can't read the answer: I expected ) or ].")
  })
}

test "a right answer is drawn under the solution" with scenarios {
  expected = """
    Solve x^2 - x - 1 ≠ 0

    With everything on the left, in factors: x^2 - x - 1 ≠ 0

      x                 (1 - √5)/2       (1 + √5)/2
                  ──────────┬────────────────┬───────────
      try          -1                0                2
      x^2 - x - 1   +       0        -       0        +
      overall       +       0        -       0        +
      ≠ 0?         yes      no      yes      no      yes

    Solution: (-∞, (1 - √5)/2) ∪ ((1 - √5)/2, (1 + √5)/2) ∪ ((1 + √5)/2, ∞)

      solution <━━━━━━━━━━○━━━━━━━━━━━━━━━━━○━━━━━━━━━━━>
      yours    <━━━━━━━━━━○━━━━━━━━━━━━━━━━━○━━━━━━━━━━━>
                      (1 - √5)/2        (1 + √5)/2
                       ≈-0.618            ≈1.618

    Correct: your answer is the same set.

    """

  with_tool(() => {
    expect signchart(["x^2 - x - 1 != 0", `x ∈ ℝ \ {(1 ± √5)/2}`])
      == CommandResult { stdout: expected }
  })
}

test "√2x isn't taken for the root of 2x" with scenarios {
  expected = """
    Solve √2x > 4

    With everything on the left, in factors: √2·(x - 2√2) > 0

      x             2√2
              ───────┬───────
      try       0         3
      x - 2√2   -    0    +
      overall   -    0    +
      > 0?     no   no   yes

    Solution: (2√2, ∞)

      solution <────────○━━━━━━━━━━━━━━━━━━>
      yours    <────────────────────○━━━━━━>
                       2√2          8
                      ≈2.828

    Not quite. Your answer is (8, ∞).

    You left out (2√2, 8]. Try x = 3:
      √2x > 4 becomes 3√2 (≈4.243) > 4, which is true.

    """

  with_tool(() => {
    expect signchart(["√2x > 4", "x > 8"]) == CommandResult { exit_code: 1, stdout: expected }
  })
}

test "with no arguments it asks, and a typo can be corrected" with scenarios {
  with_tool(() => {
    session = run_command("", input: "x <\nx^3 > 2\n|x| < 1\n(-1, 1\n(-1, 1)\nx > 0\n\n\nx < 7\n")
    expect session.exit_code == 0
    expect session.stderr.count("signchart: can't") == 3
    expect session.stdout.count("Inequality (Enter to stop): ") == 5
    expect session.stdout.count("Your answer (Enter to see the solution): ") == 3
    expect session.stdout.count("Solution: ") == 2 and session.stdout.count("Correct") == 1

    expect run_command("", input: "x > 0").stdout.contains("Solution: (0, ∞)")
  })
}

test "a refused problem or answer is asked for again, and the page is the usual one"
    with scenarios {
  input = "1/2x < 1\nx^3 > 2\n1/(2x) < 1\n(1/2, \n]-oo; 0[ U ]0.5; oo[\n\n"
  (problem, answer) = ("Inequality (Enter to stop): ", "Your answer (Enter to see the solution): ")
  page = """
    Solve 1/(2x) < 1

    With everything on the left, in factors: -(2x - 1)/(2x) < 0

      x                 0         1/2
                ────────┬──────────┬───────
      try        -1          1/3        1
      -1/2        -     -     -    -    -
      2x - 1      -     -     -    0    +
      x (below)   -     0     +    +    +
      overall     -   undef   +    0    -
      < 0?       yes   no    no   no   yes

    x can't be 0, which makes the denominator (2x) zero.

    Solution: (-∞, 0) ∪ (1/2, ∞)

      solution <━━━━━━○─────────○━━━━━━━>
      yours    <━━━━━━○─────────○━━━━━━━>
                      0        1/2

    Correct: your answer is the same set.

    """

  with_tool(() => {
    session = run_command("", input)
    expect session.exit_code == 0 and session.stderr.contains("denominator")
    expect session.stdout == "{problem.repeat(3)}{answer.repeat(2)}\n{page}\n{problem}"
  })
}

test "x ∈ ℝ beside an answer doesn't change its marking" with scenarios {
  correct = "Correct: your answer is the same set.\n"
  (problem, answer, without, exit_code, verdict) = each(
    ("x - 1 > 0", `{x | x > 1, x ∈ ℝ}`, "x > 1", 0, correct),
    ("x - 1 > 0", `{x | x ∈ ℝ, x > 1}`, "x > 1", 0, correct),
    ("x^2 > 4", `{x | x < -2 or x > 2, x ∈ ℝ}`, "x < -2 or x > 2", 0, correct),
    ("x^2 > 4", "x < -2, x ∈ ℝ or x > 2, x ∈ ℝ", "x < -2 or x > 2", 0, correct),
    ("x^2 > 4", "x < -2, x ∈ ℝ and x > 2, x ∈ ℝ", "x < -2 and x > 2", 1, "Your answer is ∅."),
    ("(x - 1)^2 > 0", "x != 1, x in R", "x != 1", 0, correct),
    ("t^2 <= 2", `{t | t ∈ ℝ, -√2 <= t <= √2}`, "[-√2, √2]", 0, correct),
    ("x^2 + 1 > 0", "x > 1, x in R", "x > 1", 1, "You left out (-∞, 1]. Try x = 0:"),
    ("(x^2 - 1)/(x - 1) >= 0", "x >= -1; x in R", "x >= -1", 1, `You included {1}. Try x = 1:`),
  )

  with_tool(() => {
    marked = signchart([problem, answer])
    expect marked.exit_code == exit_code and marked.stdout.contains(verdict)
    expect marked == signchart([problem, without])
  })
}

test "x ∈ ℝ after or is the whole line, and it clears up no other comma" with scenarios {
  with_tool(() => {
    whole = signchart(["x - 1 > 0", "x > 1 or x in R"])
    expect whole.exit_code == 1 and whole.stdout.contains("Your answer is (-∞, ∞).")

    unclear = signchart(["x(x - 5) < 0", "x > 0, x < 5, x ∈ ℝ"])
    expect unclear.exit_code == 2 and unclear.stdout == "" and unclear.stderr.contains("comma")
  })
}

test "a comma before x ∈ isn't taken for or where it could be and" with scenarios {
  (problem, answer) = each(
    ("x(3 - x)/(x - 1)^2 >= 0", `{x | x != 1, x ∈ [0, 3]}`),
    ("x^2 + 1 > 0", `x > 0, x ∈ ℝ \ {1}`),
    ("x(x - 1)^2 > 0", `x > 0, x ∈ ℝ \ {1}`),
    ("x^2 + 1 > 0", "x > 1, (x ∈ ℝ)"),
    ("x > 1", "x > 1, x ∈ (-∞, ∞)"),
  )

  with_tool(() => {
    run = signchart([problem, answer])
    expect run.exit_code == 2 and run.stdout == "" and run.stderr.contains("comma")
  })
}

test "what may or may not be left out is asked about, and isn't marked" with scenarios {
  problem = each("1/((x - 1)(x - 2))^2 > 0", "1/(x - 1)^2 > 0")
  answer = each("all reals except x = 1 or x = 2", `R \ {1} U {2}`, `R - {1}, {2}`)
  with_tool(() => {
    run = signchart([problem, answer])
    expect run.exit_code == 2 and run.stdout == "" and run.stderr.contains("left out too?")
  })
}

test "an x != that may apply to the whole answer is asked about, and isn't marked" with scenarios {
  answer = "x < 2 or x > 3 and x != 0"
  with_tool(() => {
    expect signchart([each("(x - 2)(x - 3)/x^2 > 0", "(x - 2)(x - 3) > 0"), answer])
      == CommandResult {
        exit_code: 2,
        stderr: "signchart: can't read the answer: does this apply to the whole answer? "
          + "Add parentheses.\n  {answer}\n                     ^\n",
      }
  })
}

test "an x != is marked if no other side has its number" with scenarios {
  problem = "(x - 2)(x - 3)/(x - 5)^2 > 0"
  with_tool(() => {
    marked = signchart([problem, "x < 2 or x > 3 and x != 5"])
    expect marked.exit_code == 0 and marked == signchart([problem, "(-∞, 2) ∪ (3, 5) ∪ (5, ∞)"])
  })
}

test "a list with and is asked about, and isn't marked as empty" with scenarios {
  (problem, answer) = each(
    ("(x - 1)(x - 2) > 0", "(-inf, 1) and (2, inf)"),
    ("(x - 1)(x - 2) = 0", "x = 1 and x = 2"),
    ("x^2 < 0", "x = 1 and x = 2"),
  )

  with_tool(() => {
    run = signchart([problem, answer])
    expect run.exit_code == 2 and run.stdout == ""
    expect run.stderr.starts_with(
      `signchart: can't read the answer: these have no number in common. Write "or" to list them all.`
    )
  })
}

test "inequalities that can't both hold are marked as the empty set" with scenarios {
  problem = "(x - 1)(x - 2) > 0"
  with_tool(() => {
    marked = signchart([problem, "x < 1 and x > 2" + each("", ", x ∈ ℝ", " and x ∈ ℝ")])
    expect marked.exit_code == 1 and marked.stdout.contains("Not quite. Your answer is ∅.")
    expect marked == signchart([problem, "∅"])
  })
}

test "a comma between a condition and a set isn't taken for or where it could be and"
    with scenarios {
  (problem, answer) =
    each(("x(3 - x)/(x - 1)^2 >= 0", "x != 1, [0, 3]"), ("x^2 + 1 > 0", "x > 0, (-inf, 5)"))

  with_tool(() => {
    run = signchart([problem, answer])
    expect run.exit_code == 2 and run.stdout == "" and run.stderr.contains("does this comma mean")
  })
}

test "a forgotten U before a negative number is asked about, and isn't marked" with scenarios {
  problem = each("x < -5", "x < -5 or -3 < x < 0")
  answer = each("(-inf, -5) -3 < x < 0", "x ∈ ℝ -3 < x < 0", "R - 1 < x < 2")
  with_tool(() => {
    run = signchart([problem, answer])
    expect run.exit_code == 2 and run.stdout == "" and run.stderr.contains("minus")
  })
}

test "a number with two ± is asked about, and isn't marked" with scenarios {
  (problem, answer) =
    each(("x^4 - 10x^2 + 1 = 0", "x = ±√2 ± √3"), ("x^4 - 4x^2 + 1 = 0", "x = ±√(2 ± √3)"))

  with_tool(() => {
    run = signchart([problem, answer])
    expect run.exit_code == 2 and run.stdout == "" and run.stderr.contains("same sign")
  })
}

test "an exponent beyond 1000 either way is refused" with scenarios {
  arguments = each("'x^1001 > 1'", "'x^-1001 > 1'", "'x > 1' 'x > 2^1001'", "'x^100000 > 1'")
  with_tool(() => {
    run = run_command(arguments)
    expect run.exit_code == 2 and run.stdout == ""
    expect run.stderr.contains(": this exponent is too large.\n")
  })
}

test "pasted no-break spaces are read" with scenarios {
  with_tool(() => {
    pasted = signchart(["x\u{a0}-\u{a0}1 >= 0", "[1,\u{a0}inf)"])
    expect pasted.exit_code == 0 and pasted == signchart(["x - 1 >= 0", "[1, inf)"])
  })
}

test "a no-break space does just what a space does, wherever it is" (seed: u64) with scenarios {
  var rng = random.new(seed)
  problem = " {problem_model.draw_chain(edit rng).typed()} "
  drawn = answer_model.draw_answer(edit rng, 1).text
  answer = pick(edit rng, [drawn, "all real numbers", "no solution", "x > 1 1", " "])
  (pasted_problem, pasted_answer) = (problem.replace(" ", "\u{a0}"), answer.replace(" ", "\u{a0}"))
  with_tool(() => {
    expect signchart([pasted_problem, pasted_answer]) == signchart([problem, answer])
    expect run_command("", input: "{pasted_problem}\n{pasted_answer}\n\u{a0}\n")
      == run_command("", input: "{problem}\n{answer}\n \n")
  })
}

test "a step that can't be read is refused by its number" with scenarios {
  with_tool(() => {
    mixed = "x > 0 and x > 1 or x < 0 and x < 1"
    expect signchart(["x(x - 1) > 0", "x^2 - x > 0", mixed, "x < 0 or x > 1"]) == CommandResult {
      exit_code: 2,
      stderr: `signchart: can't read step 2: "and" and "or" together need parentheses.`
        + "\n  {mixed}\n                  ^\n",
    }

    expect signchart(["t > 0", "x > 0", "t > 0"]) == CommandResult {
      exit_code: 2,
      stderr: "signchart: can't read step 1: there can only be one variable, and it's t.\n  x > 0\n  ^\n",
    }
  })
}

test "at the prompt, a line that begins with so is a step" with scenarios {
  input = "t^3 >= t^2\nso t^3/t^2 >= 1\nso t >= 1\n\nx + 1 < x + 4\nso 1 < 4\nall reals\n\n"
  (problem, answer) = ("Inequality (Enter to stop): ", "Your answer (Enter to see the solution): ")
  first = """
    Step 1: t^3/t^2 >= 1
      This loses \{0}. Try t = 0:
        Before: t^3 ≥ t^2 becomes 0 ≥ 0, which is true.
        Now: t^3/t^2 ≥ 1 is undefined, because the denominator t^2 is zero.

    Step 2: t >= 1
      This follows.

    """

  second = "Step 1: 1 < 4\n  This follows.\n\nYour answer follows from step 1.\n"
  with_tool(() => {
    first_page = signchart(["t^3 >= t^2"]).stdout
    second_page = signchart(["x + 1 < x + 4", "all reals"]).stdout
    expect run_command("", input) == CommandResult {
      stdout: "{problem}{answer.repeat(3)}\n{first_page}\n{first}\n"
        + "{problem}{answer.repeat(2)}\n{second_page}\n{second}\n{problem}",
    }
  })
}

test "a typo at the prompt takes no number, and loses no step" with scenarios {
  with_tool(() => {
    session = run_command("", input: "x > 1\nso 2x > 2\nso x >\n(1,\nso\u{a0}x > 0\nso \nx > 0\n")
    expect session.exit_code == 0
    expect session.stdout.contains(signchart(["x > 1", "2x > 2", "x > 0", "x > 0"]).stdout)
    expect session.stderr.lines()
        .filter(line => line.starts_with("signchart: "))
        .map(line => printed.between(line, "can't read ", ":"))
      == ["step 2", "the answer", "step 3"]
  })
}

test "steps are checked if the input ends after them" with scenarios {
  with_tool(() => {
    expect run_command("", input: "x > 1\nso 2x > 2").stdout
      .ends_with("Step 1: 2x > 2\n  This follows.\n\nInequality (Enter to stop): ")
  })
}

test "--decimals alone asks for problems, and applies to each" with scenarios {
  input = "(x + 1)/(2x - 5) >= 1\n[5/2, 6]\n".repeat(2) + "\n"
  with_tool(() => {
    usual = run_command("", input).stdout
    expect usual.count(`You included {5/2}. Try x = 5/2:`) == 2
    expect run_command("--decimals", input)
      == CommandResult { stdout: usual.replace("Try x = 5/2:", "Try x = 2.5:") }
  })
}

test "--decimals can come later, and other dashes are still minus signs" with scenarios {
  with_tool(() => {
    run = signchart(["--decimals", "--d >= 1/2", "-d < -1/2", "d > 1/2"])
    expect run.exit_code == 1 and run.stdout.count("Try d = 0.5:") == 2
    expect signchart(["--d >= 1/2", "-d < -1/2", "d > 1/2", "--decimals"]) == run
  })
}

test "the number line and the marking say what the model and the solution do" (seed: u64)
    with scenarios {
  var rng = random.new(seed)
  chain = problem_model.draw_chain(edit rng)
  solution = solver.solve(reader.read_inequality(chain.typed())) catch CannotFactor(_) { return }
  attempt = draw_attempt(edit rng, solution)
  answer = reader.read_answer(attempt, 'x')
  notation = each(Notation.all)
  with_tool(() => {
    run = signchart_in(notation, [chain.typed(), attempt])
    expect_true_number_line(run.stdout, printed.between(run.stdout, "Solution: ", "\n"), "{answer}")

    named = expect_true_mistakes(run.stdout, chain, answer)
    numbers =
      NumberLine(solution.set.line.points + answer.line.points + named.line.points).samples()
    expect numbers.all(x => named.has(x) == (answer.has(x) != chain.holds_at(x)))
    expect run.exit_code == if named.is_empty() { 0 } else { 1 }
    expect run.stdout.contains(
      if named.is_empty() { "Correct: " } else { "Not quite. Your answer is {answer}.\n" }
    )
  })
}
