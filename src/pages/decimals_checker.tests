// Compares the page that --decimals gives with the usual one, and with a model of rounding.
import server/scenarios { CommandResult }
import ../main { signchart }
import ../notation { Notation }
import ../reader
import ../real { Real }
import ./checker { expect_fewest_places }
import ./printed { Figure, TryLine }

pub fn signchart_in(notation: Notation, arguments: [Text]) -> CommandResult {
  if notation is :decimals { run_in_both_notations(arguments) } else { signchart(arguments) }
}

// Runs the command with --decimals and without it, and checks that the option changes the numbers
// that are tried and nothing else. Returns the run that has it.
pub fn run_in_both_notations(arguments: [Text]) -> CommandResult {
  (usual, run) = (signchart(arguments), signchart(["--decimals"] + arguments))
  (usual_lines, lines) = (usual.stdout.lines(), run.stdout.lines())
  expect (run.exit_code, run.stderr, lines.size)
    == (usual.exit_code, usual.stderr, usual_lines.size)
  for at, line in lines {
    if line.contains(". Try x = ") {
      expect_rounded_try(printed.try_line(usual_lines[at]), printed.try_line(line))
    } else if line.contains(" becomes ") {
      becomes = printed.becomes_line(line)
      for side in becomes.sides() { expect_fit_for_calculator(side) }
      expect_fewest_places(becomes)
    } else if not line.contains(" is undefined, because ") {
      expect line == usual_lines[at]
    }
  }

  run
}

// The number to try is the usual one, rounded if that keeps it in the place that's named.
fn expect_rounded_try(usual: TryLine, line: TryLine) {
  expect (line.opening, line.place) == (usual.opening, usual.place)

  (place, x) = (reader.read_answer(line.place, 'x'), line.x.value())
  rounded = to_hundredths(usual.x.value())
  expect place.has(x)
  if place.has(rounded) {
    expect x.equals(rounded) and is_plain_decimal(line.x)
  } else if line.place.starts_with(`{`) and is_endless(x) {
    expect line.x == usual.x
  } else {
    expect is_plain_decimal(line.x)
  }
}

// A side is written as a decimal if it's exactly one, and is otherwise followed by one.
fn expect_fit_for_calculator(side: Figure) {
  value = side.value()
  if not is_endless(value) {
    expect is_plain_decimal(side)
    return
  }

  decimal = side.approximation else panic("a decimal follows")
  expect side.exact == "{value}"
  expect value.sub(printed.number(decimal)).abs().is_below(printed.number("0.0005"))
}

// The model of rounding to two places. It goes by the halfway marks on either side.
fn to_hundredths(x: Real) -> Real {
  if x.sign() is :negative { return to_hundredths(x.neg()).neg() }
  below = Real.whole(x.times(100).floor())
  is_nearer_below = x.times(200).is_below(below.times(2).add(Real.of(1)))
  below.add(Real.of(if is_nearer_below { 0 } else { 1 })).div(Real.of(100))
}

fn is_plain_decimal(figure: Figure) -> Bool {
  text = figure.exact
  figure.approximation is none
    and text.trim_prefix("-").bytes.all(byte => byte.is_digit() or byte == '.')
    and text != "-0"
    and not text.ends_with(".")
    and not (text.contains(".") and text.ends_with("0"))
}

// A fraction's decimal goes on forever if its bottom has a factor other than 2 and 5.
fn is_endless(number: Real) -> Bool {
  var rest = copy number
  for _ in 0..200 {
    if rest is :rational(exact) and exact.is_whole() { return false }
    rest = rest.times(10)
  }

  true
}
