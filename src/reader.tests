import random
import ./answer_model
import ./readings { answer, expect_reading, reading, token_run }

// The expression's value at x = -3.
fn value(text: Str) -> Text {
  match read_inequality("{text} < 0").comparisons[0].trial(Real.of(-3)) {
    :values(left, _) => "{left}"
    :undefined(denominator) => "{denominator} is zero"
  }
}

test "arithmetic is read as in school" {
  expect value("-x^2 + 2x(x + 1) - 1 - 1") == "1"
  expect value("12/x/2 * -x") == "-6"
  expect value("x^-2 + x² + x^0") == "91/9"
  expect value("0.1 + 0.2 - 0.3") == "0"
  expect value("√8/2 + 2^(3/2) + sqrt(2)x") == "0"
}

test "a root takes just the next number, and parentheses after a number multiply it" {
  expect value(each("√2x", "sqrt 2x")) == "-3√2"
  expect value("0.(3)") == "0"
  expect value("2(1/2)") == "1"
}

test "bars are paired up" {
  expect value("||x| - 5|") == "2"
  expect value("|x||x - 1||x - 2|") == "60"
  expect value("|x - 1|(x + 1) + |-x|") == "-5"
  expect value("|x - 1| + 2|x|") == "10"
  expect value("|x^2 - 5|x| + 2|") == "4"
  expect value("|2abs(x + 1) - 7| + |2*|x + 1| - 7|") == "6"
}

test "a zero denominator is found even where it wouldn't matter" {
  expect value(each("(x+3)/(x+3)", "0/(x+3)", "1/(1/(x+3))", "(1/(x+3))^0", "(x+3)^-1"))
    == "(x+3) is zero"
}

test "a chain holds if each comparison does" {
  chain = read_inequality("1 < |t| <= 2")
  expect chain.variable == 't'
  expect [-3, -2, 1, 2].map(t => chain.holds_at(Real.of(t))) == [false, true, false, true]
}

// Which of the whole numbers from -3 to 3 make it true.
fn satisfying(text: Str) -> List<Int> {
  inequality = read_inequality(text)
  [-3, -2, -1, 0, 1, 2, 3].filter(x => inequality.holds_at(Real.of(x)))
}

test "inequalities and chains are joined by and or by or" {
  expect satisfying(each("x > -2 and x < 2 and x != 0", "-2 < x < 2 ∧ x != 0")) == [-1, 1]
  expect satisfying(each("x < -2 or 0 < x < 2 or x = 3", "x < -2 ∨ |x - 2| = 1")) == [-3, 1, 3]
}

test "parentheses may hold inequalities or start an expression" {
  expect satisfying("(x < 0 or x > 2) and x > -2") == [-1, 3]
  expect satisfying("x < 0 or (x > 2 and x > -2)") == [-3, -2, -1, 3]
  expect satisfying("((x + 1)(x - 1) = 0 or ((x) > 2)) and (x + 1)/2 > 0") == [1, 3]
}

test "and and or together need parentheses" {
  message = `"and" and "or" together need parentheses`
  expect read_inequality("x > 0 and x > 1 or x < 0") fails Misread { message, at: 16 }
  expect read_inequality("x = 5 or (x > 0 or x > 1 and x < 0)") fails Misread { message, at: 25 }
}

test "an x != after a comma applies to all that's before it" {
  expect satisfying("x < 0 or x > 1, x != -2") == [-3, -1, 2, 3]
  expect satisfying("x < 0 or x > 1, x != -2; x ≠ √9") == [-3, -1, 2]
  expect read_inequality("1 < 4, t != 2").variable == 't'
}

test "a comma is only read before an x != at the end" {
  expect read_inequality("x > 0, " + each("", "x < 5", "2 != x", "2x != 4")) fails Misread {
    at: 5,
    ..,
  }

  expect read_inequality("x > 0, y != 1") fails Misread { at: 7, .. }
  expect read_inequality(
    "x > 0, x != 1" + each("or x < 0", "and x < 5", ", 2", "< 2")
  ) fails Misread { at: 13, .. }
  expect read_inequality("(x > 0, x != 1) or x < 0") fails Misread { at: 6, .. }
}

test "a slip in joining is pointed out" {
  expect read_inequality("x > 0 or") fails Misread { at: 8, .. }
  expect read_inequality("x or x > 0") fails Misread { at: 2, .. }
  expect read_inequality("x > 0 or y > 0") fails Misread { at: 9, .. }
  expect read_inequality("(x > 0 or x < -1") fails Misread { at: 16, .. }
  expect read_inequality("(x > 0) + 1 > 0") fails Misread { at: 8, .. }
  expect read_inequality("(".repeat(500) + "x > 0" + ")".repeat(500)) fails TooDeep {}
}

test "what could mean two things is refused" {
  expect read_inequality("1/2x < 1") fails Misread { at: 3, .. }
  expect read_inequality("1/(x-1)(x+2) < 1") fails Misread { at: 7, .. }
  expect read_inequality("1 1/2 < x") fails Misread { at: 2, .. }
  expect read_inequality("|2|x+1|-3| < 1") fails Misread { at: 6, .. }
  expect read_inequality("|2|-x+1|-3| < 1") fails Misread { at: 7, .. }
  expect read_inequality("x^2^3 < 1") fails Misread { at: 3, .. }
}

test "mistakes are pointed out" {
  expect read_inequality("") fails Misread { at: 0, .. }
  expect read_inequality("x + 1") fails Misread { at: 5, .. }
  expect read_inequality("(x + 1 < 2") fails Misread { at: 7, .. }
  expect read_inequality("x < y") fails Misread { at: 4, .. }
  expect read_inequality(each("1 < √x", "1 < √(-1)", "1 < √(1/0)", "1 < x^0.5")) fails Misread {
    at: 4,
    ..,
  }

  expect read_inequality(
    each("2^x < 1", "x^(1/3) < 1", "x^99999999999999999999 < 1")
  ) fails Misread { at: 2, .. }
  expect read_inequality("(".repeat(5000)) fails TooDeep {}
}

test "each exponent is judged alone, and as it was written" {
  expect value("(x + 2)^1000 + (x + 2)^-1000 + ((x + 2)^1000)^1000") == "3"
  expect value("4^(1999/2)/2^1000/2^999") == "1"
  expect read_inequality("1^(1 - 2^-70) < x") fails Misread { at: 2, .. }
}

test "intervals, however they're split up or ordered" {
  expect answer(
    each(
      "[-1, 1) U (1, inf)",
      "(1,+oo)u[-1,1)",
      "[-1; 1[ ∪ ]1; ∞[",
      "[-1, 0], [-0.5, 1), (1, infinity]",
      "\{-1} or (-1, 1) or (1, inf) or (7, 7) or \{}",
      "[-1, inf) \\ \{1}",
      "((-2, 1) U (1, inf)) ∩ [-1, inf)",
      "x in [-2/2, √1) U (|-1|, inf)",
    )
  ) == "[-1, 1) ∪ (1, ∞)"
}

test "conditions" {
  expect answer(
    each(
      "-1 <= x < 1 or x > 1",
      "1 > x >= -1 U 1 < x < inf",
      "x >= -1 and x < 1 or x > 1",
      "(x < 1 or x > 1) and (1 - 3)/2 <= x",
      "x >= -1, x != 1",
      "x = -1 or -1 < x < 1, x > 1",
      "x >= -1 except 1",
      "\{x | x >= -1 and x ≠ 1}",
      "\{x ∈ R : x ≥ -1, x ≠ 1}",
    )
  ) == "[-1, 1) ∪ (1, ∞)"
}

test "x ∈ takes in a whole union, whichever side an and is on" {
  expect answer(
    each(
      "x ∈ (0, 2) ∪ (3, 4) and x > 1",
      "x > 1 and x in (3, 4) U (-1, 0) U (0, 2)",
      "x ∈ (0, 2) ∪ [3, 9] ∩ (3, 4) ∧ x > 1",
      "x > 1 and x ∈ (3, 4) ∪ ((0, 2) ∩ R)",
      "x ∈ (1, 2) or (3, 9) and x < 4",
      "x ∈ (3, 4) U 1 < x and x < 2",
    )
  ) == "(1, 2) ∪ (3, 4)"
}

test "so does an and beside a union that has no x ∈" {
  expect answer(each("(-inf, 2) U (3, inf) and x != 0", "x ≠ 0 and (3, ∞) ∪ (-∞, 2)"))
    == "(-∞, 0) ∪ (0, 2) ∪ (3, ∞)"
}

test "a removal after x ∈ is part of that set" {
  expect answer(each(`x < 0 or x ∈ ℝ \ (-5, 5)`, "x < 0 or x in R - (-5, 5)")) == "(-∞, 0) ∪ [5, ∞)"
  expect answer(`x ∈ ℝ \ {1} and x > 0`) == "(0, 1) ∪ (1, ∞)"
  expect answer("x < 0 or x ∈ (1, 5) except -1") == "(-∞, -1) ∪ (-1, 0) ∪ (1, 5)"
  expect answer(
    each(`x ∈ ℝ \ {1} and {2}`, `x ∈ ℝ \ {1} U {2}`, `x ∈ ℝ \ {1}, {2}`)
  ) fails Misread { .. }
}

test "lists of numbers" {
  expect answer(each("x != 1, 3", "x ≠ 2 ± 1", "R - \{1, 3}", "all reals except 1 and 3"))
    == "(-∞, 1) ∪ (1, 3) ∪ (3, ∞)"
  expect answer("x = ±1, ±2") == `{-2} ∪ {-1} ∪ {1} ∪ {2}`
  expect answer(each("2", "x = 2", "\{2, 4/2}", "[2, 2]")) == "\{2}"
  expect answer("x = (1 ± √5)/2, (2, 3)") == "\{(1 - √5)/2} ∪ \{(1 + √5)/2} ∪ (2, 3)"
  expect answer(each("\{}", "no solution", "3 < x < 1")) == "∅"
}

test "a removal applies to all that's before it, and a comma is never part of a number" {
  expect answer(`{0} U R \ (-1, 1)`) == "(-∞, -1] ∪ [1, ∞)"
  expect answer("x = 1,5") == `{1} ∪ {5}`
}

test "a ± is a sign wherever + and - are, but only in a list of numbers" {
  expect answer("x = 1/(2 ± √3)") == `{2 - √3} ∪ {2 + √3}`
  expect reading("x = (x ± 1)") == "an endpoint can't contain the variable"
  expect reading("x = |2|(1)| ± 3|").contains("paired in two ways")
  expect reading(each("x < ±1", "x = ±1 or x < ±2")) == "I expected a number or an expression"
}

test "a removal of x != is a double negative" { expect answer("all reals except x != 2") == `{2}` }

test "endpoints in other forms" {
  expect answer("(sqrt(8)/2, 1/(√2 - 1)] U [√(3 + 2√2), 3^(1/2) + 1)") == "(√2, 1 + √3)"
}

test "an answer that's unclear is refused" {
  expect answer(each("", "(3, 1)", "(inf, 1)", "y < 1")) fails Misread { at: 0, .. }
  expect answer("x > 0, x < 5") fails Misread { at: 5, .. }
  expect answer("x < 1,5") fails Misread { .. }
  expect answer(each("x^2 > 2", "(1/0, 2)")) fails Misread { at: 1, .. }
  expect answer("(1, 2x)") fails Misread { at: 4, .. }
  expect answer("(1, 2") fails Misread { at: 5, .. }
  expect answer("\{".repeat(5000)) fails TooDeep {}
}

test "any run of tokens is read or refused, and what's printed reads back" (picks: List<u8>) {
  words = token_run(picks)

  // A long run is seldom an answer, so try its short stretches too.
  stretches = [1, 3].flat_map(size => words.chunks(size).map(run => run.join(" ")))
  for text in stretches + [words.join(" ")] {
    _ = read_inequality(text).variable catch _ { 'x' }
    printed = answer(text) catch _ { continue }
    expect answer(printed) == printed
  }
}

type Quarters = Int where -8 <= it <= 8

test "any exponent is refused just if it's beyond 1000, wherever it is" (near: Quarters, far: u32) {
  quarters = 4000 + each(near, Int(far))
  exponent = each(
    "^({quarters}/4)",
    "^-({quarters}/4)",
    "**(1000 - {quarters + 4000}/4)",
    "^{quarters / 4}.{quarters % 4 * 25}",
    "^√({quarters}^2/16)",
  )

  for inequality in ["x > 1{exponent}", "1/|x - 1{exponent}| > 0", "x^(1{exponent}) > 0"] {
    if quarters > 4000 {
      expect read_inequality(inequality) fails Misread { message: "this exponent is too large", .. }
    } else {
      expect read_inequality(inequality).holds_at(Real.of(2))
    }
  }

  for text in ["1{exponent}", "[1, 1{exponent}]", "x = √(1{exponent})"] {
    expect reading(text) == if quarters > 4000 { "this exponent is too large" } else { `{1}` }
  }
}

test "and, or and except mean what the model says, however an endpoint is written" (seed: u64) {
  var rng = random.new(seed)
  loop {
    drawn = answer_model.draw_answer(edit rng, 2)
    expect_reading(drawn)
    expect answer(drawn.printed()) == drawn.printed()
    if drawn.questions.is_empty() { break }
  }
}

test "a condition joined on by and holds all through a union of sets" (seed: u64) {
  var rng = random.new(seed), union = answer_model.draw_interval(edit rng)
  for _ in 0..=rng.below(2) {
    union = union.either("U", answer_model.draw_interval(edit rng))
  }

  condition = answer_model.draw_condition(edit rng)
  expect_reading(union.inside("(", ")").both("and", condition.inside("(", ")")))
  expect_reading(union.both("and", condition))
  expect_reading(condition.both("and", union))
}

test "x ∈ takes in a whole set, whatever condition is beside it" (seed: u64) {
  var rng = random.new(seed)
  (set, condition) = (answer_model.draw_set(edit rng), answer_model.draw_condition(edit rng))
  member = set.inside("x ∈ ", "")
  for (left, right) in [(member, condition), (condition, member)] {
    expect_reading(left.both("and", right))
    expect_reading(left.either("or", right))
  }
}
