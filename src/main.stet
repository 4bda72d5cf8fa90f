// signchart [--decimals] [INEQUALITY [[STEP...] ANSWER]]
import cli
import io
import system
import ./drawing
import ./inequality { Inequality }
import ./marking
import ./notation { Notation }
import ./number_set { NumberSet }
import ./product { ExponentTooLarge }
import ./reader
import ./report
import ./solver
import ./span { CannotFactor, sturm_is_right }
import ./steps { Step }
import ./tokens { Misread }

// Solves an inequality with a sign chart, and checks your answer if you give one. Arguments between
// the two are the steps of your working, and each is compared with the line before. With no
// inequality, it asks for both. To give a step at the answer's prompt, begin it with "so ".
// With --decimals, each number to try is rounded to two places, unless that would miss the mistake.
data Options {
  decimals: Bool,  // give the numbers to try, and what they come to, as decimals for a calculator
  inequality: cli.AnyText?,  // such as "(x^2 - 1)/(x - 1) >= 0"
  lines: List<cli.AnyText>,  // any steps, like "x + 1 >= 0", then your answer, like "[-1, inf)"
}

Options is cli.Cli { inequality as "INEQUALITY", lines as "LINE" }

table Outcome    | exit_code: u8 {
  done           | 0
  wrong_answer   | 1
  wrong_step     | 1
  unreadable     | 2
  io_failed      | 2
  unsolved       | 3
  unchecked_step | 3
}

// What the learner gives after a problem.
data Attempt { steps: List<Step> = [], answer: NumberSet? = none }

// Why there's no solution to show.
data Refusal { outcome: Outcome, message: Text }

// Text that's copied from a book has no-break spaces.
fn with_plain_spaces(typed: Str) -> Text { typed.replace("\u{a0}", " ") }

// Reads what the learner typed, or fails with a message that points at the trouble.
fn read<T: Owned>(what: Str, typed: Str, parse: fn(Str) -> T fails Misread | TooDeep) -> T {
  text = with_plain_spaces(typed)
  parse(text) catch trouble {
    detail = match trouble {
      Misread(misread) => {
        indent = " ".repeat(text[..misread.at].char_count())
        "{misread.message}.\n  {text}\n  {indent}^"
      }
      TooDeep(_) => "it's nested too deeply."
    }

    fail Refusal { outcome: :unreadable, message: "can't read {what}: {detail}" }
  }
}

fn solve(problem: Inequality) -> solver.Solution {
  claim if succeeds and sturm_is_right() { result.solves(problem) }

  solver.solve(problem) catch trouble {
    detail = match trouble {
      CannotFactor(factor) => {
        piece = factor.piece.written_in(problem.variable)
        "it depends on where {piece} is zero, and I can't split that into linear and quadratic factors."
      }
      ExponentTooLarge(_) => "its exponents are too large."
    }

    fail Refusal { outcome: :unsolved, message: "can't solve this exactly: {detail}" }
  }
}

fn read_problem(typed: Str) -> Inequality {
  read("the inequality", typed, text => reader.read_inequality(text))
}

fn Attempt.add_step(edit self, typed: Str, problem: Inequality) {
  inequality =
    read("step {@steps.size + 1}", typed, text => reader.read_inequality(text, problem.variable))
  @steps.push(Step { typed: with_plain_spaces(typed), inequality })
}

fn read_answer(typed: Str, problem: Inequality) -> NumberSet {
  read("the answer", typed, text => reader.read_answer(text, problem.variable))
}

// Prints the solution, and the marking of any answer. The outcome says if that answer is wrong.
fn mark_and_show(
  problem: Inequality,
  solution: solver.Solution,
  answer: NumberSet?,
  notation: Notation,
) -> Outcome {
  proved require if sturm_is_right() { solution.solves(problem) }
  claim if succeeds and sturm_is_right() {
    result
      == if answer is some(set) and not marking.is_right(set, problem) {
        Outcome.wrong_answer
      } else {
        Outcome.done
      }
  }

  var paragraphs = report.charts_and_solution(problem, solution), outcome = Outcome.done
  if answer is some(set) {
    mistakes = marking.mistakes(problem, solution, set, notation)
    paragraphs.push(drawing.number_line([("solution", solution.set), ("yours", set)]))
    paragraphs.append(report.verdict(problem, set, mistakes, notation))
    if not mistakes.is_empty() { outcome = :wrong_answer }
  } else {
    paragraphs.push(drawing.number_line([("", solution.set)]))
  }

  io.write_stdout(report.page(paragraphs) + "\n")
  outcome
}

// The solution is shown and the answer is marked before any step is looked at.
fn respond(
  problem: Inequality,
  solution: solver.Solution,
  attempt: Attempt,
  notation: Notation,
) -> Outcome {
  proved require if sturm_is_right() { solution.solves(problem) }
  claim if succeeds and sturm_is_right() {
    (result is :wrong_answer)
      == (attempt.answer is some(set) and not marking.is_right(set, problem))
  }

  marked = mark_and_show(problem, solution, attempt.answer, notation)
  if attempt.steps.is_empty() { return marked }

  review = steps.review(problem, solution, attempt.steps, notation)
  var paragraphs = report.checked_steps(problem, attempt.steps, review, notation)
  if attempt.answer is some(set) { paragraphs.push([report.conclusion(review, set)]) }
  io.write_stdout("\n{report.page(paragraphs)}\n")

  if marked is :wrong_answer { return marked }
  if review.has_slip() { return :wrong_step }
  if review.checks.any(check => check is none) { :unchecked_step } else { :done }
}

fn complain(refusal: Refusal) { io.print_error("signchart: {refusal.message}") }

// Returns none when the input has ended.
fn ask(prompt: Str) -> Text? {
  io.write_stdout(prompt)
  line = try io.read_stdin_line(system.no_limit)
  line.utf8_lossy()
}

// Asks again after a step or a typo. A blank answer just shows the solution.
fn ask_for_attempt(problem: Inequality) -> Attempt {
  var attempt = Attempt {}
  while attempt.answer is none {
    typed = ask("Your answer (Enter to see the solution): ") else break
    if typed.is_blank() { break }
    attempt.add_line(typed, problem) catch Refusal(refusal) { complain(refusal) }
  }

  attempt
}

fn Attempt.add_line(edit self, typed: Str, problem: Inequality) {
  if with_plain_spaces(typed).strip_prefix("so ") is some(step) {
    @add_step(step, problem)
  } else {
    @answer = read_answer(typed, problem)
  }
}

// Takes one problem after another, with no shell quoting to get right.
fn practice(notation: Notation) {
  while ask("Inequality (Enter to stop): ") is some(typed) and not typed.is_blank() {
    practice_one(typed, notation) catch Refusal(refusal) { complain(refusal) }
  }
}

fn practice_one(typed: Str, notation: Notation) {
  problem = read_problem(typed)
  solution = solve(problem)  // She shouldn't work out an answer that can't be marked.
  attempt = ask_for_attempt(problem)
  io.write_stdout("\n")
  _ = respond(problem, solution, attempt, notation)
  io.write_stdout("\n")
}

fn run(options: Options) -> Outcome {
  notation: Notation = if options.decimals { :decimals } else { :fractions }
  typed = options.inequality else {
    practice(notation)
    return :done
  }

  problem = read_problem(typed.text())
  var attempt = Attempt {}
  if options.lines.last() is some(answer) {
    for step in options.lines[..options.lines.size - 1] { attempt.add_step(step.text(), problem) }
    attempt.answer = read_answer(answer.text(), problem)
  }

  respond(problem, solve(problem), attempt, notation)
}

fn main() -> u8 {
  options = cli.read<Options>("signchart") catch e { return cli.report(e) }
  outcome = run(options) catch trouble {
    match trouble {
      Refusal(refusal) => {
        complain(refusal)
        refusal.outcome
      }
      io.Error(error) => {
        io.print_error("signchart: {error}")
        Outcome.io_failed
      }
    }
  }

  outcome.exit_code
}
