// signchart INEQUALITY
import cli
import io
import ./drawing
import ./inequality { Inequality }
import ./product { ExponentTooLarge }
import ./reader
import ./report
import ./solver
import ./span { CannotFactor }
import ./tokens { Misread }

// Solves an inequality with a sign chart, as in: signchart "(x^2 - 1)/(x - 1) >= 0"
data Options { inequality: cli.AnyText }

Options is cli.Cli { inequality as "INEQUALITY" }

table Outcome | exit_code: u8 {
  done        | 0
  unreadable  | 2
  unsolved    | 3
}

// Why there's no solution to show.
data Refusal { outcome: Outcome, message: Text }

// Reads what the learner typed, or fails with a message that points at the trouble.
fn read<T>(what: Str, text: Str, parse: fn(Str) -> T fails Misread | TooDeep) -> T {
  parse(text) catch trouble {
    detail = match trouble {
      Misread(misread) => {
        indent = " ".repeat(text[..misread.at].char_count())
        "{misread.message}.\n  {text}\n  {indent}^"
      }
      TooDeep(_) => "it's nested too deeply."
    }

    fail Refusal { outcome: :unreadable, message: "can't read the {what}: {detail}" }
  }
}

fn solve(problem: Inequality) -> solver.Solution {
  solver.solve(problem) catch trouble {
    detail = match trouble {
      CannotFactor(factor) => {
        piece = factor.piece.written_in(problem.variable)
        "it depends on where {piece} is zero, and I can't split that into linear and quadratic factors."
      }
      ExponentTooLarge(_) => "its exponents are too large."
    }

    fail Refusal { outcome: :unsolved, message: "can't solve this exactly: {detail}" }
  }
}

fn run(options: Options) -> Outcome {
  problem = read("inequality", options.inequality.text(), text => reader.read_inequality(text))
  solution = solve(problem)
  picture = drawing.number_line([("", solution.set)])
  Console.print(report.page(report.working(problem, solution) + [picture]).trim_end())
  :done
}

fn main() -> u8 {
  options = cli.read<Options>("signchart") catch e { return cli.report(e) }
  outcome = run(options) catch refusal {
    io.print_error("signchart: {refusal.message}")
    refusal.outcome
  }

  outcome.exit_code
}
