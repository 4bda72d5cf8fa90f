// Expressions, which answers have too, and inequalities.
import ./readings { answer, reading, token_run }

// The expression's value at x = -3.
fn value(text: Str) -> Text {
  match read_inequality("{text} < 0").comparisons[0].trial(Real.of(-3)) {
    :values(left, _) => "{left}"
    :undefined(denominator) => "{denominator} is zero"
  }
}

test "arithmetic is read as in school" {
  expect value("-x^2 + 2x(x + 1) - 1 - 1") == "1"
  expect value("12/x/2 * -x") == "-6"
  expect value("x^-2 + x² + x^0") == "91/9"
  expect value("0.1 + 0.2 - 0.3") == "0"
  expect value("√8/2 + 2^(3/2) + sqrt(2)x") == "0"
}

test "a root takes just the next number, and parentheses after a number multiply it" {
  expect value(each("√2x", "sqrt 2x")) == "-3√2"
  expect value("0.(3)") == "0"
  expect value("2(1/2)") == "1"
}

test "bars are paired up" {
  expect value("||x| - 5|") == "2"
  expect value("|x||x - 1||x - 2|") == "60"
  expect value("|x - 1|(x + 1) + |-x|") == "-5"
  expect value("|x - 1| + 2|x|") == "10"
  expect value("|x^2 - 5|x| + 2|") == "4"
  expect value("|2abs(x + 1) - 7| + |2*|x + 1| - 7|") == "6"
}

test "a zero denominator is found even where it wouldn't matter" {
  expect value(each("(x+3)/(x+3)", "0/(x+3)", "1/(1/(x+3))", "(1/(x+3))^0", "(x+3)^-1"))
    == "(x+3) is zero"
}

test "each exponent is judged alone, and as it was written" {
  expect value("(x + 2)^1000 + (x + 2)^-1000 + ((x + 2)^1000)^1000") == "3"
  expect value("4^(1999/2)/2^1000/2^999") == "1"
  expect read_inequality("1^(1 - 2^-70) < x") fails Misread { at: 2, .. }
}

type Quarters = Int where -8 <= it <= 8

test "any exponent is refused just if it's beyond 1000, wherever it is" (near: Quarters, far: u32) {
  quarters = 4000 + each(near, Int(far))
  exponent = each(
    "^({quarters}/4)",
    "^-({quarters}/4)",
    "**(1000 - {quarters + 4000}/4)",
    "^{quarters / 4}.{quarters % 4 * 25}",
    "^√({quarters}^2/16)",
  )

  for inequality in ["x > 1{exponent}", "1/|x - 1{exponent}| > 0", "x^(1{exponent}) > 0"] {
    if quarters > 4000 {
      expect read_inequality(inequality) fails Misread { message: "this exponent is too large", .. }
    } else {
      expect read_inequality(inequality).holds_at(Real.of(2))
    }
  }

  for text in ["1{exponent}", "[1, 1{exponent}]", "x = √(1{exponent})"] {
    expect reading(text) == if quarters > 4000 { "this exponent is too large" } else { `{1}` }
  }
}

// Chains, and how they are joined.

test "a chain holds if each comparison does" {
  chain = read_inequality("1 < |t| <= 2")
  expect chain.variable == 't'
  expect [-3, -2, 1, 2].map(t => chain.holds_at(Real.of(t))) == [false, true, false, true]
}

// Which of the whole numbers from -3 to 3 make it true.
fn satisfying(text: Str) -> List<Int> {
  inequality = read_inequality(text)
  [-3, -2, -1, 0, 1, 2, 3].filter(x => inequality.holds_at(Real.of(x)))
}

test "inequalities and chains are joined by and or by or" {
  expect satisfying(each("x > -2 and x < 2 and x != 0", "-2 < x < 2 ∧ x != 0")) == [-1, 1]
  expect satisfying(each("x < -2 or 0 < x < 2 or x = 3", "x < -2 ∨ |x - 2| = 1")) == [-3, 1, 3]
}

test "parentheses may hold inequalities or start an expression" {
  expect satisfying("(x < 0 or x > 2) and x > -2") == [-1, 3]
  expect satisfying("x < 0 or (x > 2 and x > -2)") == [-3, -2, -1, 3]
  expect satisfying("((x + 1)(x - 1) = 0 or ((x) > 2)) and (x + 1)/2 > 0") == [1, 3]
}

test "and and or together need parentheses" {
  message = `"and" and "or" together need parentheses`
  expect read_inequality("x > 0 and x > 1 or x < 0") fails Misread { message, at: 16 }
  expect read_inequality("x = 5 or (x > 0 or x > 1 and x < 0)") fails Misread { message, at: 25 }
}

test "an x != after a comma applies to all that's before it" {
  expect satisfying("x < 0 or x > 1, x != -2") == [-3, -1, 2, 3]
  expect satisfying("x < 0 or x > 1, x != -2; x ≠ √9") == [-3, -1, 2]
  expect read_inequality("1 < 4, t != 2").variable == 't'
}

test "a comma is only read before an x != at the end" {
  expect read_inequality("x > 0, " + each("", "x < 5", "2 != x", "2x != 4")) fails Misread {
    at: 5,
    ..,
  }

  expect read_inequality("x > 0, y != 1") fails Misread { at: 7, .. }
  expect read_inequality(
    "x > 0, x != 1" + each("or x < 0", "and x < 5", ", 2", "< 2")
  ) fails Misread { at: 13, .. }
  expect read_inequality("(x > 0, x != 1) or x < 0") fails Misread { at: 6, .. }
}

test "a slip in joining is pointed out" {
  expect read_inequality("x > 0 or") fails Misread { at: 8, .. }
  expect read_inequality("x or x > 0") fails Misread { at: 2, .. }
  expect read_inequality("x > 0 or y > 0") fails Misread { at: 9, .. }
  expect read_inequality("(x > 0 or x < -1") fails Misread { at: 16, .. }
  expect read_inequality("(x > 0) + 1 > 0") fails Misread { at: 8, .. }
  expect read_inequality("(".repeat(500) + "x > 0" + ")".repeat(500)) fails TooDeep {}
}

// What can't be read.

test "what could mean two things is refused" {
  expect read_inequality("1/2x < 1") fails Misread { at: 3, .. }
  expect read_inequality("1/(x-1)(x+2) < 1") fails Misread { at: 7, .. }
  expect read_inequality("1 1/2 < x") fails Misread { at: 2, .. }
  expect read_inequality("|2|x+1|-3| < 1") fails Misread { at: 6, .. }
  expect read_inequality("|2|-x+1|-3| < 1") fails Misread { at: 7, .. }
  expect read_inequality("x^2^3 < 1") fails Misread { at: 3, .. }
}

test "mistakes are pointed out" {
  expect read_inequality("") fails Misread { at: 0, .. }
  expect read_inequality("x + 1") fails Misread { at: 5, .. }
  expect read_inequality("(x + 1 < 2") fails Misread { at: 7, .. }
  expect read_inequality("x < y") fails Misread { at: 4, .. }
  expect read_inequality(each("1 < √x", "1 < √(-1)", "1 < √(1/0)", "1 < x^0.5")) fails Misread {
    at: 4,
    ..,
  }

  expect read_inequality(
    each("2^x < 1", "x^(1/3) < 1", "x^99999999999999999999 < 1")
  ) fails Misread { at: 2, .. }
  expect read_inequality("(".repeat(5000)) fails TooDeep {}
}

test "any run of tokens is read or refused, and what's printed reads back" (picks: List<u8>) {
  words = token_run(picks)

  // A long run is seldom an answer, so try its short stretches too.
  stretches = [1, 3].flat_map(size => words.chunks(size).map(run => run.join(" ")))
  for text in stretches + [words.join(" ")] {
    _ = read_inequality(text).variable catch _ { 'x' }
    printed = answer(text) catch _ { continue }
    expect answer(printed) == printed
  }
}
