// These tests run the real main on a simulated machine. Those of what it prints are in pages/.
import random
import shlex
import server/scenarios { CommandResult, run_command }
import ./answer_model
import ./helpers { pick }
import ./problem_model
import ./pages/printed

pub fn with_tool(scene: fn()) { scenarios.run(main, autostart: false, scene) }

pub fn signchart(arguments: [Text]) -> CommandResult { run_command(shlex.join(arguments)) }

// Refusals.

test "what can't be read or solved is refused" with scenarios {
  with_tool(() => {
    expect signchart(["x² + < 1"]) == CommandResult {
      exit_code: 2,
      stderr: "signchart: can't read the inequality: I expected a number or an expression.\n"
        + "  x² + < 1\n       ^\n",
    }

    expect signchart(["x^3 > 2"]) == CommandResult {
      exit_code: 3,
      stderr: "signchart: can't solve this exactly: it depends on where x^3 - 2 is zero, "
        + "and I can't split that into linear and quadratic factors.\n",
    }

    expect signchart(["(x^9999999999)^9999999999 > 0"]).exit_code == 2
    expect signchart(["(".repeat(7) + "x" + ")^1000".repeat(7) + " > 0"]).exit_code == 3
    expect signchart(["(".repeat(2000)]).exit_code == 2
  })
}

test "an exponent beyond 1000 either way is refused" with scenarios {
  arguments = each("'x^1001 > 1'", "'x^-1001 > 1'", "'x > 1' 'x > 2^1001'", "'x^100000 > 1'")
  with_tool(() => {
    run = run_command(arguments)
    expect run.exit_code == 2 and run.stdout == ""
    expect run.stderr.contains(": this exponent is too large.\n")
  })
}

test "a step that can't be read is refused by its number" with scenarios {
  with_tool(() => {
    mixed = "x > 0 and x > 1 or x < 0 and x < 1"
    expect signchart(["x(x - 1) > 0", "x^2 - x > 0", mixed, "x < 0 or x > 1"]) == CommandResult {
      exit_code: 2,
      stderr: `signchart: can't read step 2: "and" and "or" together need parentheses.`
        + "\n  {mixed}\n                  ^\n",
    }

    expect signchart(["t > 0", "x > 0", "t > 0"]) == CommandResult {
      exit_code: 2,
      stderr: "signchart: can't read step 1: there can only be one variable, and it's t.\n  x > 0\n  ^\n",
    }
  })
}

// Dashes and spaces.

test "--decimals can come later, and other dashes are still minus signs" with scenarios {
  with_tool(() => {
    run = signchart(["--decimals", "--d >= 1/2", "-d < -1/2", "d > 1/2"])
    expect run.exit_code == 1 and run.stdout.count("Try d = 0.5:") == 2
    expect signchart(["--d >= 1/2", "-d < -1/2", "d > 1/2", "--decimals"]) == run
  })
}

test "pasted no-break spaces are read" with scenarios {
  with_tool(() => {
    pasted = signchart(["x\u{a0}-\u{a0}1 >= 0", "[1,\u{a0}inf)"])
    expect pasted.exit_code == 0 and pasted == signchart(["x - 1 >= 0", "[1, inf)"])
  })
}

test "a no-break space does just what a space does, wherever it is" (seed: u64) with scenarios {
  var rng = random.new(seed)
  problem = " {problem_model.draw_chain(edit rng).typed()} "
  drawn = answer_model.draw_answer(edit rng, 1).text
  answer = pick(edit rng, [drawn, "all real numbers", "no solution", "x > 1 1", " "])
  (pasted_problem, pasted_answer) = (problem.replace(" ", "\u{a0}"), answer.replace(" ", "\u{a0}"))
  with_tool(() => {
    expect signchart([pasted_problem, pasted_answer]) == signchart([problem, answer])
    expect run_command("", input: "{pasted_problem}\n{pasted_answer}\n\u{a0}\n")
      == run_command("", input: "{problem}\n{answer}\n \n")
  })
}

// The prompt.

test "with no arguments it asks, and a typo can be corrected" with scenarios {
  with_tool(() => {
    session = run_command("", input: "x <\nx^3 > 2\n|x| < 1\n(-1, 1\n(-1, 1)\nx > 0\n\n\nx < 7\n")
    expect session.exit_code == 0
    expect session.stderr.count("signchart: can't") == 3
    expect session.stdout.count("Inequality (Enter to stop): ") == 5
    expect session.stdout.count("Your answer (Enter to see the solution): ") == 3
    expect session.stdout.count("Solution: ") == 2 and session.stdout.count("Correct") == 1

    expect run_command("", input: "x > 0").stdout.contains("Solution: (0, ∞)")
  })
}

test "a refused problem or answer is asked for again, and the page is the usual one"
    with scenarios {
  input = "1/2x < 1\nx^3 > 2\n1/(2x) < 1\n(1/2, \n]-oo; 0[ U ]0.5; oo[\n\n"
  (problem, answer) = ("Inequality (Enter to stop): ", "Your answer (Enter to see the solution): ")
  page = """
    Solve 1/(2x) < 1

    With everything on the left, in factors: -(2x - 1)/(2x) < 0

      x                 0         1/2
                ────────┬──────────┬───────
      try        -1          1/3        1
      -1/2        -     -     -    -    -
      2x - 1      -     -     -    0    +
      x (below)   -     0     +    +    +
      overall     -   undef   +    0    -
      < 0?       yes   no    no   no   yes

    x can't be 0, which makes the denominator (2x) zero.

    Solution: (-∞, 0) ∪ (1/2, ∞)

      solution <━━━━━━○─────────○━━━━━━━>
      yours    <━━━━━━○─────────○━━━━━━━>
                      0        1/2

    Correct: your answer is the same set.

    """

  with_tool(() => {
    session = run_command("", input)
    expect session.exit_code == 0 and session.stderr.contains("denominator")
    expect session.stdout == "{problem.repeat(3)}{answer.repeat(2)}\n{page}\n{problem}"
  })
}

test "at the prompt, a line that begins with so is a step" with scenarios {
  input = "t^3 >= t^2\nso t^3/t^2 >= 1\nso t >= 1\n\nx + 1 < x + 4\nso 1 < 4\nall reals\n\n"
  (problem, answer) = ("Inequality (Enter to stop): ", "Your answer (Enter to see the solution): ")
  first = """
    Step 1: t^3/t^2 >= 1
      This loses \{0}. Try t = 0:
        Before: t^3 ≥ t^2 becomes 0 ≥ 0, which is true.
        Now: t^3/t^2 ≥ 1 is undefined, because the denominator t^2 is zero.

    Step 2: t >= 1
      This follows.

    """

  second = "Step 1: 1 < 4\n  This follows.\n\nYour answer follows from step 1.\n"
  with_tool(() => {
    first_page = signchart(["t^3 >= t^2"]).stdout
    second_page = signchart(["x + 1 < x + 4", "all reals"]).stdout
    expect run_command("", input) == CommandResult {
      stdout: "{problem}{answer.repeat(3)}\n{first_page}\n{first}\n"
        + "{problem}{answer.repeat(2)}\n{second_page}\n{second}\n{problem}",
    }
  })
}

test "a typo at the prompt takes no number, and loses no step" with scenarios {
  with_tool(() => {
    session = run_command("", input: "x > 1\nso 2x > 2\nso x >\n(1,\nso\u{a0}x > 0\nso \nx > 0\n")
    expect session.exit_code == 0
    expect session.stdout.contains(signchart(["x > 1", "2x > 2", "x > 0", "x > 0"]).stdout)
    expect session.stderr.lines()
        .filter(line => line.starts_with("signchart: "))
        .map(line => printed.between(line, "can't read ", ":"))
      == ["step 2", "the answer", "step 3"]
  })
}

test "steps are checked if the input ends after them" with scenarios {
  with_tool(() => {
    expect run_command("", input: "x > 1\nso 2x > 2").stdout
      .ends_with("Step 1: 2x > 2\n  This follows.\n\nInequality (Enter to stop): ")
  })
}

test "--decimals alone asks for problems, and applies to each" with scenarios {
  input = "(x + 1)/(2x - 5) >= 1\n[5/2, 6]\n".repeat(2) + "\n"
  with_tool(() => {
    usual = run_command("", input).stdout
    expect usual.count(`You included {5/2}. Try x = 5/2:`) == 2
    expect run_command("--decimals", input)
      == CommandResult { stdout: usual.replace("Try x = 5/2:", "Try x = 2.5:") }
  })
}
