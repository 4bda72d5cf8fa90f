// The paragraphs on the learner's steps.
import random { Rng }
import server/scenarios { CommandResult, run_command }
import ../helpers { pick }
import ../main { signchart, with_tool }
import ../notation { Notation }
import ../number_line { NumberLine }
import ../number_set { NumberSet }
import ../problem_model { Statement }
import ../reader
import ../solver
import ../span { CannotFactor }
import ./attempts { draw_attempt }
import ./checker { expect_true_step }
import ./decimals_checker { signchart_in }
import ./printed

// Expects the page that the problem and the answer get by themselves, and then these paragraphs.
fn expect_checked(arguments: [Text], exit_code: u8, paragraphs: Str) {
  with_tool(() => {
    page = signchart([arguments[0], arguments[arguments.size - 1]]).stdout
    expect signchart(arguments) == CommandResult { exit_code, stdout: "{page}\n{paragraphs}" }
  })
}

test "multiplying by a denominator is blamed once" with scenarios {
  expected = """
    Step 1: x + 1 <= 3(x - 2)
      This loses (-∞, 2). Try x = 0:
        Before: (x + 1)/(x - 2) ≤ 3 becomes -1/2 ≤ 3, which is true.
        Now: x + 1 ≤ 3(x - 2) becomes 1 ≤ -6, which is false.

    Step 2: -2x <= -7
      This follows.

    Your answer follows from step 2.

    """

  expect_checked(
    ["(x + 1)/(x - 2) <= 3", "x + 1 <= 3(x - 2)", "-2x <= -7", "[7/2, inf)"],
    1,
    expected,
  )
}

test "cases can be written out" with scenarios {
  expected = """
    Step 1: (x > 2 and x + 1 <= 3(x - 2)) or (x < 2 and x + 1 >= 3(x - 2))
      This follows.

    Step 2: x >= 7/2 or x <= 2, x != 2
      This follows.

    Your answer follows from step 2.

    """

  expect_checked(
    [
      "(x + 1)/(x - 2) <= 3",
      "(x > 2 and x + 1 <= 3(x - 2)) or (x < 2 and x + 1 >= 3(x - 2))",
      "x >= 7/2 or x <= 2, x != 2",
      "(-inf, 2) U [7/2, inf)",
    ],
    0,
    expected,
  )
}

test "a wrong step is shown even if the answer is right" with scenarios {
  expected = """
    Step 1: 2x - 1 > 3 or 2x - 1 > -3
      This loses (-∞, -1). Try x = -2:
        Before: |2x - 1| > 3 becomes 5 > 3, which is true.
        Now: 2x - 1 > 3 becomes -5 > 3, which is false.
        Now: 2x - 1 > -3 becomes -5 > -3, which is false.
      This adds (-1, 2]. Try x = 0:
        Before: |2x - 1| > 3 becomes 1 > 3, which is false.
        Now: 2x - 1 > 3 becomes -1 > 3, which is false.
        Now: 2x - 1 > -3 becomes -1 > -3, which is true.

    Your answer doesn't follow from step 1, which gives (-1, ∞).

    """

  expect_checked(["|2x - 1| > 3", "2x - 1 > 3 or 2x - 1 > -3", "x < -1 or x > 2"], 1, expected)
}

test "a step is shown as it was typed, with the numbers that show its slip" with scenarios {
  with_tool(() => {
    expect signchart(["t^2 <= 2", "-√2<t  <=\u{a0}√2", "[-√2, √2]"]).stdout.contains("""
      Correct: your answer is the same set.

      Step 1: -√2<t  <= √2
        This loses \{-√2}. Try t = -√2 (≈-1.414):
          Before: t^2 ≤ 2 becomes 2 ≤ 2, which is true.
          Now: -√2 < t becomes -√2 (≈-1.414) < -√2 (≈-1.414), which is false.
          Now: t ≤ √2 becomes -√2 (≈-1.414) ≤ √2 (≈1.414), which is true.

      """)
  })
}

test "canceling a factor lets in a number that the answer has to leave out" with scenarios {
  expected = """
    Step 1: x + 1 >= 0
      This follows.
      Watch out: this lets in \{1}, where the problem is undefined.

    Step 2: x >= -1
      This follows.

    Your answer doesn't follow from step 2, which gives [-1, 1) ∪ (1, ∞).

    """

  expect_checked(["(x^2 - 1)/(x - 1) >= 0", "x + 1 >= 0", "x >= -1", "[-1, inf)"], 1, expected)
}

test "letting in a set-aside number isn't a mistake" with scenarios {
  with_tool(() => {
    run = signchart(["x/x > 0", "1 > 0", "x != 0"])
    expect run.exit_code == 0
      and run.stdout.contains(
        "  This follows.\n  Watch out: this lets in \{0}, where the problem is undefined.\n"
      )
  })
}

test "a step that can't be solved is passed over" with scenarios {
  expected = """
    Step 1: x^3 > 6
      I can't check this exactly.

    Step 2: x > 2
      This follows.

    Your answer follows from step 2.

    """

  expect_checked(["x^3 - 1 > 7", "x^3 > 6", "x > 2", "(2, inf)"], 3, expected)
}

test "if no step can be solved, the answer is compared with the problem" with scenarios {
  (answer, exit_code, ending) = each(
    ("x > 2", 3, "follows from the problem"),
    ("x >= 2", 1, "doesn't follow from the problem, which gives (2, ∞)"),
  )

  expect_checked(
    ["x^3 > 8", "x^3 > 6", answer],
    u8(exit_code),
    "Step 1: x^3 > 6\n  I can't check this exactly.\n\nYour answer {ending}.\n",
  )
}

test "anything that's wrong outranks a step that can't be checked" with scenarios {
  (lines, exit_code) = each(
    ("'2x > 4' 'x > 2'", 0),
    ("'2x > 4' 'x > 3'", 1),
    ("'2x > 5' '2x > 4' 'x > 2'", 1),
    ("'x^3 > 6' 'x > 2'", 3),
    ("'x^3 > 6' 'x > 3'", 1),
    ("'x^3 > 6' '2x > 5' 'x > 2'", 1),
    ("'2x > 5' 'x^3 > 6' 'x > 2'", 1),
  )

  with_tool(() => { expect run_command("'x > 2' {lines}").exit_code == exit_code })
}

// Most steps keep some of the line before, so that they often follow or nearly do.
fn draw_step(edit rng: Rng, before: Statement) -> Statement {
  other = problem_model.draw_statement(edit rng, 0)
  match rng.below(5) {
    0 => before
    1 => Statement { ..before, left_out: other.left_out }
    2 => Statement {
      ..before,
      clause: :joined(pick(edit rng, ["and", "or"]), [before.clause, other.clause]),
    }
    else => other
  }
}

fn solution_of(line: Statement) -> solver.Solution? {
  solver.solve(reader.read_inequality(line.typed())) catch CannotFactor(_) { return none }
}

test "what's said of each step and of the answer is what the model says" (seed: u64)
    with scenarios {
  set_time_limit(120s)
  var rng = random.new(seed)
  problem = problem_model.draw_statement(edit rng, 1)
  solution = solution_of(problem) else return
  var lines: List<Statement> = [problem]
  for _ in 0..=rng.below(3) { lines.push(draw_step(edit rng, lines[lines.size - 1])) }

  solutions = lines.map(line => solution_of(line))
  solved = solutions.filter_map(found => found)
  attempt = draw_attempt(edit rng, pick(edit rng, [solution, solved[solved.size - 1]]))
  answer = reader.read_answer(attempt, 'x')
  points = solved.flat_map(found => found.set.line.points + found.domain.line.points)
  numbers = NumberLine(points + answer.line.points).samples()

  notation = each(Notation.all)
  with_tool(() => {
    alone = signchart_in(notation, [problem.typed(), attempt])
    run = signchart_in(notation, lines.map(line => line.typed()) + [attempt])
    rest = run.stdout.strip_prefix(alone.stdout + "\n") else panic("the steps changed the page")
    paragraphs = printed.paragraphs(rest)
    expect paragraphs.size == lines.size

    var last: Size = 0, has_slip = false
    for number in 1..lines.size {
      paragraph = paragraphs[number - 1]
      expect paragraph[0] == "Step {number}: {lines[number].typed()}"
      if solutions[number] is none {
        expect paragraph[1..] == ["  I can't check this exactly."]
        continue
      }

      if not expect_true_step(paragraph[1..], problem, lines[last], lines[number], numbers) {
        has_slip = true
      }

      last = number
    }

    source = if last == 0 { "the problem" } else { "step {last}" }
    gives = NumberSet(points, x => problem.is_defined_at(x) and lines[last].holds_at(x))
    ending = paragraphs[paragraphs.size - 1]
    follows = numbers.all(x => answer.has(x) == gives.has(x))
    expect ending == [
      if follows {
        "Your answer follows from {source}."
      } else {
        "Your answer doesn't follow from {source}, which gives {gives}."
      },
    ]

    is_wrong = numbers.any(x => answer.has(x) != problem.holds_at(x))
    expect not is_wrong or has_slip or not follows
    expect run.exit_code
      == if is_wrong or has_slip { 1 } else if solved.size < lines.size { 3 } else { 0 }
  })
}
