// An answer that could mean two things is asked about, and isn't marked.
import server/scenarios { CommandResult }
import ../main { signchart, with_tool }

test "a comma before x ∈ isn't taken for or where it could be and" with scenarios {
  (problem, answer) = each(
    ("x(3 - x)/(x - 1)^2 >= 0", `{x | x != 1, x ∈ [0, 3]}`),
    ("x^2 + 1 > 0", `x > 0, x ∈ ℝ \ {1}`),
    ("x(x - 1)^2 > 0", `x > 0, x ∈ ℝ \ {1}`),
    ("x^2 + 1 > 0", "x > 1, (x ∈ ℝ)"),
    ("x > 1", "x > 1, x ∈ (-∞, ∞)"),
  )

  with_tool(() => {
    run = signchart([problem, answer])
    expect run.exit_code == 2 and run.stdout == "" and run.stderr.contains("comma")
  })
}

test "a comma between a condition and a set isn't taken for or where it could be and"
    with scenarios {
  (problem, answer) =
    each(("x(3 - x)/(x - 1)^2 >= 0", "x != 1, [0, 3]"), ("x^2 + 1 > 0", "x > 0, (-inf, 5)"))

  with_tool(() => {
    run = signchart([problem, answer])
    expect run.exit_code == 2 and run.stdout == "" and run.stderr.contains("does this comma mean")
  })
}

test "a list with and is asked about, and isn't marked as empty" with scenarios {
  (problem, answer) = each(
    ("(x - 1)(x - 2) > 0", "(-inf, 1) and (2, inf)"),
    ("(x - 1)(x - 2) = 0", "x = 1 and x = 2"),
    ("x^2 < 0", "x = 1 and x = 2"),
  )

  with_tool(() => {
    run = signchart([problem, answer])
    expect run.exit_code == 2 and run.stdout == ""
    expect run.stderr.starts_with(
      `signchart: can't read the answer: these have no number in common. Write "or" to list them all.`
    )
  })
}

test "an x != that may apply to the whole answer is asked about, and isn't marked" with scenarios {
  answer = "x < 2 or x > 3 and x != 0"
  with_tool(() => {
    expect signchart([each("(x - 2)(x - 3)/x^2 > 0", "(x - 2)(x - 3) > 0"), answer])
      == CommandResult {
        exit_code: 2,
        stderr: "signchart: can't read the answer: does this apply to the whole answer? "
          + "Add parentheses.\n  {answer}\n                     ^\n",
      }
  })
}

test "what may or may not be left out is asked about, and isn't marked" with scenarios {
  problem = each("1/((x - 1)(x - 2))^2 > 0", "1/(x - 1)^2 > 0")
  answer = each("all reals except x = 1 or x = 2", `R \ {1} U {2}`, `R - {1}, {2}`)
  with_tool(() => {
    run = signchart([problem, answer])
    expect run.exit_code == 2 and run.stdout == "" and run.stderr.contains("left out too?")
  })
}

test "a forgotten U before a negative number is asked about, and isn't marked" with scenarios {
  problem = each("x < -5", "x < -5 or -3 < x < 0")
  answer = each("(-inf, -5) -3 < x < 0", "x ∈ ℝ -3 < x < 0", "R - 1 < x < 2")
  with_tool(() => {
    run = signchart([problem, answer])
    expect run.exit_code == 2 and run.stdout == "" and run.stderr.contains("minus")
  })
}

test "a number with two ± is asked about, and isn't marked" with scenarios {
  (problem, answer) =
    each(("x^4 - 10x^2 + 1 = 0", "x = ±√2 ± √3"), ("x^4 - 4x^2 + 1 = 0", "x = ±√(2 ± √3)"))

  with_tool(() => {
    run = signchart([problem, answer])
    expect run.exit_code == 2 and run.stdout == "" and run.stderr.contains("same sign")
  })
}
