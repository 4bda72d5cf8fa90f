// Words the page: the charts, the solution, and what's said of the learner's answer and steps.
import ./cases { Opening }
import ./cells
import ./drawing
import ./inequality { Inequality }
import ./marking { Mistake }
import ./notation { Notation }
import ./number_set { NumberSet }
import ./real { Real }
import ./solver { Solution, Part }
import ./steps { Check, Review, Step }

// Paragraphs, each a list of lines.
pub type Paragraphs = List<List<Text>>

pub fn page(paragraphs: Paragraphs) -> Text {
  paragraphs.filter(lines => not lines.is_empty()).map(lines => lines.join("\n")).join("\n\n")
}

pub fn charts_and_solution(problem: Inequality, solution: Solution) -> Paragraphs {
  var paragraphs = Paragraphs()
  for at, part in solution.parts {
    if solution.parts.size == 1 {
      paragraphs.push(["Solve {part.comparison}"])
      paragraphs.append(charts(part, problem.variable))
    } else {
      paragraphs.push(["Part {at + 1} of {solution.parts.size}: solve {part.comparison}"])
      paragraphs.append(charts(part, problem.variable))
      paragraphs.push(["This part holds on {part.set}."])
    }
  }

  paragraphs.push(exclusions(problem, solution))
  paragraphs.push(["Solution: {solution.set}"])
  paragraphs
}

fn charts(part: Part, variable: Char) -> Paragraphs {
  var paragraphs = Paragraphs()
  for at, chart in part.charts {
    var heading = List<Text>()
    if part.charts.size > 1 {
      heading.push("Case {at + 1}: {chart.case.span.written_in(variable)}")
    }

    heading.append(chart.case.openings.map(opening => opening_text(opening)))

    relation = part.comparison.relation
    if chart.case.value is some(value) {
      heading.push(
        "With everything on the left, in factors: {value.written_in(variable)} {relation.symbol} 0"
      )
      paragraphs.append([heading, drawing.sign_chart(chart, value, relation, variable)])
      paragraphs.push(chart.canceled_zeros().map(x => {
        "A factor canceled, but the original is still undefined at {variable} = {x}."
      }))
    } else {
      paragraphs.push(
        heading + ["A denominator is zero all through, so nothing here is a solution."]
      )
    }
  }

  paragraphs
}

fn opening_text(opening: Opening) -> Text {
  inside = opening.inside
  if not opening.is_negated { return "|{inside}| = {inside}" }
  if inside.size == 1 { "|{inside}| = -{inside}" } else { "|{inside}| = -({inside})" }
}

// A line for each number or interval at which a denominator is zero.
fn exclusions(problem: Inequality, solution: Solution) -> List<Text> {
  line = solution.domain.line
  cells.runs(line.samples().map(x => not solution.domain.has(x))).map(run => {
    x = line.sample(run.first)
    denominator =
      problem.zero_denominator_at(x) else panic("a denominator is zero outside the domain")
    if run.is_one_point() {
      "{problem.variable} can't be {x}, which makes the denominator {denominator} zero."
    } else {
      "{problem.variable} can't be in {number_set.interval_text(line, run)}, where a denominator is zero."
    }
  })
}

pub fn verdict(
  problem: Inequality,
  answer: NumberSet,
  mistakes: [Mistake],
  notation: Notation,
) -> Paragraphs {
  if mistakes.is_empty() { return [["Correct: your answer is the same set."]] }

  var paragraphs: Paragraphs = [["Not quite. Your answer is {answer}."]]
  for mistake in mistakes { paragraphs.push(explanation(problem, mistake, notation)) }
  paragraphs
}

fn explanation(problem: Inequality, mistake: Mistake, notation: Notation) -> List<Text> {
  x = mistake.witness
  action = if mistake.fault is :left_out { "left out" } else { "included" }
  ["You {action} {mistake.place}. Try {problem.variable} = {notation.try_text(x)}:"]
    + trials("  ", problem, x, notation)
}

// A paragraph for each step.
pub fn checked_steps(
  problem: Inequality,
  given: [Step],
  review: Review,
  notation: Notation,
) -> Paragraphs {
  var paragraphs = Paragraphs()
  for at, step in given {
    findings: List<Text> = match review.checks[at] {
      some(check) => check_lines(
        steps.nth_inequality(problem, given, check.before),
        step.inequality,
        check,
        notation,
      )
      none => ["  I can't check this exactly."]
    }

    paragraphs.push(["Step {at + 1}: {step.typed}"] + findings)
  }

  paragraphs
}

fn check_lines(
  before: Inequality,
  now: Inequality,
  check: Check,
  notation: Notation,
) -> List<Text> {
  var lines = List<Text>()
  if check.follows() { lines.push("  This follows.") }
  for difference in check.differences {
    x = difference.witness
    lines.push(
      "  This {difference.change.name} {difference.place}. Try {now.variable} = {notation.try_text(x)}:"
    )
    lines.append(
      trials("    Before: ", before, x, notation) + trials("    Now: ", now, x, notation)
    )
  }

  if not check.let_in.is_empty() {
    lines.push("  Watch out: this lets in {check.let_in}, where the problem is undefined.")
  }

  lines
}

// Whether the answer follows from the learner's steps.
pub fn conclusion(review: Review, answer: NumberSet) -> Text {
  source = if review.last == 0 { "the problem" } else { "step {review.last}" }
  if review.leads_to(answer) { return "Your answer follows from {source}." }
  "Your answer doesn't follow from {source}, which gives {review.gives}."
}

// A line for each comparison, which says what it comes to at x.
fn trials(prefix: Str, inequality: Inequality, x: Real, notation: Notation) -> List<Text> {
  inequality.comparisons.map(comparison => match comparison.trial(x) {
    :undefined(denominator) =>
      "{prefix}{comparison} is undefined, because the denominator {denominator} is zero."
    :values(left, right) => {
      numbers = notation.comparison_text(left, comparison.relation, right)
      "{prefix}{comparison} becomes {numbers}, which is {comparison.holds_at(x)}."
    }
  })
}
