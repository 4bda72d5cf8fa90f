import random
import ./answer_model
import ./comma_model { Parts }
import ./helpers { pick }
import ./readings { answer, expect_reading, reading, token_run }

// The expression's value at x = -3.
fn value(text: Str) -> Text {
  match read_inequality("{text} < 0").comparisons[0].trial(Real.of(-3)) {
    :values(left, _) => "{left}"
    :undefined(denominator) => "{denominator} is zero"
  }
}

test "arithmetic is read as in school" {
  expect value("-x^2 + 2x(x + 1) - 1 - 1") == "1"
  expect value("12/x/2 * -x") == "-6"
  expect value("x^-2 + x² + x^0") == "91/9"
  expect value("0.1 + 0.2 - 0.3") == "0"
  expect value("√8/2 + 2^(3/2) + sqrt(2)x") == "0"
}

test "a root takes just the next number, and parentheses after a number multiply it" {
  expect value(each("√2x", "sqrt 2x")) == "-3√2"
  expect value("0.(3)") == "0"
  expect value("2(1/2)") == "1"
}

test "bars are paired up" {
  expect value("||x| - 5|") == "2"
  expect value("|x||x - 1||x - 2|") == "60"
  expect value("|x - 1|(x + 1) + |-x|") == "-5"
  expect value("|x - 1| + 2|x|") == "10"
  expect value("|x^2 - 5|x| + 2|") == "4"
  expect value("|2abs(x + 1) - 7| + |2*|x + 1| - 7|") == "6"
}

test "a zero denominator is found even where it wouldn't matter" {
  expect value(each("(x+3)/(x+3)", "0/(x+3)", "1/(1/(x+3))", "(1/(x+3))^0", "(x+3)^-1"))
    == "(x+3) is zero"
}

test "a chain holds if each comparison does" {
  chain = read_inequality("1 < |t| <= 2")
  expect chain.variable == 't'
  expect [-3, -2, 1, 2].map(t => chain.holds_at(Real.of(t))) == [false, true, false, true]
}

// Which of the whole numbers from -3 to 3 make it true.
fn satisfying(text: Str) -> List<Int> {
  inequality = read_inequality(text)
  [-3, -2, -1, 0, 1, 2, 3].filter(x => inequality.holds_at(Real.of(x)))
}

test "inequalities and chains are joined by and or by or" {
  expect satisfying(each("x > -2 and x < 2 and x != 0", "-2 < x < 2 ∧ x != 0")) == [-1, 1]
  expect satisfying(each("x < -2 or 0 < x < 2 or x = 3", "x < -2 ∨ |x - 2| = 1")) == [-3, 1, 3]
}

test "parentheses may hold inequalities or start an expression" {
  expect satisfying("(x < 0 or x > 2) and x > -2") == [-1, 3]
  expect satisfying("x < 0 or (x > 2 and x > -2)") == [-3, -2, -1, 3]
  expect satisfying("((x + 1)(x - 1) = 0 or ((x) > 2)) and (x + 1)/2 > 0") == [1, 3]
}

test "and and or together need parentheses" {
  message = `"and" and "or" together need parentheses`
  expect read_inequality("x > 0 and x > 1 or x < 0") fails Misread { message, at: 16 }
  expect read_inequality("x = 5 or (x > 0 or x > 1 and x < 0)") fails Misread { message, at: 25 }
}

test "an x != after a comma applies to all that's before it" {
  expect satisfying("x < 0 or x > 1, x != -2") == [-3, -1, 2, 3]
  expect satisfying("x < 0 or x > 1, x != -2; x ≠ √9") == [-3, -1, 2]
  expect read_inequality("1 < 4, t != 2").variable == 't'
}

test "a comma is only read before an x != at the end" {
  expect read_inequality("x > 0, " + each("", "x < 5", "2 != x", "2x != 4")) fails Misread {
    at: 5,
    ..,
  }

  expect read_inequality("x > 0, y != 1") fails Misread { at: 7, .. }
  expect read_inequality(
    "x > 0, x != 1" + each("or x < 0", "and x < 5", ", 2", "< 2")
  ) fails Misread { at: 13, .. }
  expect read_inequality("(x > 0, x != 1) or x < 0") fails Misread { at: 6, .. }
}

test "a slip in joining is pointed out" {
  expect read_inequality("x > 0 or") fails Misread { at: 8, .. }
  expect read_inequality("x or x > 0") fails Misread { at: 2, .. }
  expect read_inequality("x > 0 or y > 0") fails Misread { at: 9, .. }
  expect read_inequality("(x > 0 or x < -1") fails Misread { at: 16, .. }
  expect read_inequality("(x > 0) + 1 > 0") fails Misread { at: 8, .. }
  expect read_inequality("(".repeat(500) + "x > 0" + ")".repeat(500)) fails TooDeep {}
}

test "what could mean two things is refused" {
  expect read_inequality("1/2x < 1") fails Misread { at: 3, .. }
  expect read_inequality("1/(x-1)(x+2) < 1") fails Misread { at: 7, .. }
  expect read_inequality("1 1/2 < x") fails Misread { at: 2, .. }
  expect read_inequality("|2|x+1|-3| < 1") fails Misread { at: 6, .. }
  expect read_inequality("|2|-x+1|-3| < 1") fails Misread { at: 7, .. }
  expect read_inequality("x^2^3 < 1") fails Misread { at: 3, .. }
}

test "mistakes are pointed out" {
  expect read_inequality("") fails Misread { at: 0, .. }
  expect read_inequality("x + 1") fails Misread { at: 5, .. }
  expect read_inequality("(x + 1 < 2") fails Misread { at: 7, .. }
  expect read_inequality("x < y") fails Misread { at: 4, .. }
  expect read_inequality(each("1 < √x", "1 < √(-1)", "1 < √(1/0)", "1 < x^0.5")) fails Misread {
    at: 4,
    ..,
  }

  expect read_inequality(
    each("2^x < 1", "x^(1/3) < 1", "x^99999999999999999999 < 1")
  ) fails Misread { at: 2, .. }
  expect read_inequality("(".repeat(5000)) fails TooDeep {}
}

test "each exponent is judged alone, and as it was written" {
  expect value("(x + 2)^1000 + (x + 2)^-1000 + ((x + 2)^1000)^1000") == "3"
  expect value("4^(1999/2)/2^1000/2^999") == "1"
  expect read_inequality("1^(1 - 2^-70) < x") fails Misread { at: 2, .. }
}

test "intervals, however they're split up or ordered" {
  expect answer(
    each(
      "[-1, 1) U (1, inf)",
      "(1,+oo)u[-1,1)",
      "[-1; 1[ ∪ ]1; ∞[",
      "[-1, 0], [-0.5, 1), (1, infinity]",
      "\{-1} or (-1, 1) or (1, inf) or (7, 7) or \{}",
      "[-1, inf) \\ \{1}",
      "((-2, 1) U (1, inf)) ∩ [-1, inf)",
      "x in [-2/2, √1) U (|-1|, inf)",
    )
  ) == "[-1, 1) ∪ (1, ∞)"
}

test "conditions" {
  expect answer(
    each(
      "-1 <= x < 1 or x > 1",
      "1 > x >= -1 U 1 < x < inf",
      "x >= -1 and x < 1 or x > 1",
      "(x < 1 or x > 1) and (1 - 3)/2 <= x",
      "x >= -1, x != 1",
      "x = -1 or -1 < x < 1, x > 1",
      "x >= -1 except 1",
      "\{x | x >= -1 and x ≠ 1}",
      "\{x ∈ R : x ≥ -1, x ≠ 1}",
    )
  ) == "[-1, 1) ∪ (1, ∞)"
}

test "x ∈ takes in a whole union, whichever side an and is on" {
  expect answer(
    each(
      "x ∈ (0, 2) ∪ (3, 4) and x > 1",
      "x > 1 and x in (3, 4) U (-1, 0) U (0, 2)",
      "x ∈ (0, 2) ∪ [3, 9] ∩ (3, 4) ∧ x > 1",
      "x > 1 and x ∈ (3, 4) ∪ ((0, 2) ∩ R)",
      "x ∈ (1, 2) or (3, 9) and x < 4",
      "x ∈ (3, 4) U 1 < x and x < 2",
    )
  ) == "(1, 2) ∪ (3, 4)"
}

test "so does an and beside a union that has no x ∈" {
  expect answer(each("(-inf, 2) U (3, inf) and x != 0", "x ≠ 0 and (3, ∞) ∪ (-∞, 2)"))
    == "(-∞, 0) ∪ (0, 2) ∪ (3, ∞)"
}

test "a removal after x ∈ is part of that set" {
  expect answer(each(`x < 0 or x ∈ ℝ \ (-5, 5)`, "x < 0 or x in R - (-5, 5)")) == "(-∞, 0) ∪ [5, ∞)"
  expect answer(`x ∈ ℝ \ {1} and x > 0`) == "(0, 1) ∪ (1, ∞)"
  expect answer("x < 0 or x ∈ (1, 5) except -1") == "(-∞, -1) ∪ (-1, 0) ∪ (1, 5)"
  expect answer(
    each(`x ∈ ℝ \ {1} and {2}`, `x ∈ ℝ \ {1} U {2}`, `x ∈ ℝ \ {1}, {2}`)
  ) fails Misread { .. }
}

test "any of the sets after a removal could be more to leave out" {
  expect reading(each("", "x ∈ ") + `(0, 5) \ {1} U {7} U {2}`).contains("left out too?")
}

test "a removal ends at a bracket, or at a condition after x ∈" {
  expect answer(
    each(`((0, 5) \ {1}) U {2}`, `{x ∈ (0, 5) \ {1}} U {2}`, `x ∈ (0, 5) \ {1} or x = 2`)
  ) == "(0, 1) ∪ (1, 5)"
  expect reading(`x > 1 and x ∈ (0, 5) \ {1} or (2, 9)`).contains("left out too?")
}

test "a minus that could subtract or leave out is asked about" {
  expect answer("R - 1 - 2") fails Misread { at: 6, .. }
  expect answer(each("R - (1 - 2)", `R - {1 - 2}`, "R - -1", "R - 2*-1/2", "R except 1 - 2"))
    == "(-∞, -1) ∪ (-1, ∞)"
}

test "a minus that can't be a condition's sign is a removal" {
  expect answer(each("R - 1", "R - x = 1")) == "(-∞, 1) ∪ (1, ∞)"
  expect answer(each("R - (1, 2)", "R - (1 < x < 2)", `R \ 1 < x < 2`)) == "(-∞, 1] ∪ [2, ∞)"
  expect reading("0 < x - 3 < 5") == "I expected x by itself"
}

test "lists of numbers" {
  expect answer(each("x != 1, 3", "x ≠ 2 ± 1", "R - \{1, 3}", "all reals except 1 and 3"))
    == "(-∞, 1) ∪ (1, 3) ∪ (3, ∞)"
  expect answer("x = ±1, ±2") == `{-2} ∪ {-1} ∪ {1} ∪ {2}`
  expect answer(each("2", "x = 2", "\{2, 4/2}", "[2, 2]")) == "\{2}"
  expect answer("x = (1 ± √5)/2, (2, 3)") == "\{(1 - √5)/2} ∪ \{(1 + √5)/2} ∪ (2, 3)"
  expect answer(each("\{}", "no solution", "3 < x < 1")) == "∅"
}

test "a removal applies to all that's before it, and a comma is never part of a number" {
  expect answer(`{0} U R \ (-1, 1)`) == "(-∞, -1] ∪ [1, ∞)"
  expect answer("x = 1,5") == `{1} ∪ {5}`
}

test "a ± is a sign wherever + and - are, but only in a list of numbers" {
  expect answer("x = 1/(2 ± √3)") == `{2 - √3} ∪ {2 + √3}`
  expect reading("x = (x ± 1)") == "an endpoint can't contain the variable"
  expect reading("x = |2|(1)| ± 3|").contains("paired in two ways")
  expect reading(each("x < ±1", "x = ±1 or x < ±2")) == "I expected a number or an expression"
}

test "a removal of x != is a double negative" { expect answer("all reals except x != 2") == `{2}` }

test "endpoints in other forms" {
  expect answer("(sqrt(8)/2, 1/(√2 - 1)] U [√(3 + 2√2), 3^(1/2) + 1)") == "(√2, 1 + √3)"
}

test "an answer that's unclear is refused" {
  expect answer(each("", "(3, 1)", "(inf, 1)", "y < 1")) fails Misread { at: 0, .. }
  expect answer("x > 0, x < 5") fails Misread { at: 5, .. }
  expect answer("x < 1,5") fails Misread { .. }
  expect answer(each("x^2 > 2", "(1/0, 2)")) fails Misread { at: 1, .. }
  expect answer("(1, 2x)") fails Misread { at: 4, .. }
  expect answer("(1, 2") fails Misread { at: 5, .. }
  expect answer("\{".repeat(5000)) fails TooDeep {}
}

test "any run of tokens is read or refused, and what's printed reads back" (picks: List<u8>) {
  words = token_run(picks)

  // A long run is seldom an answer, so try its short stretches too.
  stretches = [1, 3].flat_map(size => words.chunks(size).map(run => run.join(" ")))
  for text in stretches + [words.join(" ")] {
    _ = read_inequality(text).variable catch _ { 'x' }
    printed = answer(text) catch _ { continue }
    expect answer(printed) == printed
  }
}

test "an x != after and is asked about if another side has its number" {
  expect reading(
    each(
      "x < 2 or x > 3 and x != 0",
      "x < 2 U x > 3 and x != 0",
      "x < 2, x > 3 and x != 0",
      "x != 5 and x < 2 or x > 3",
      "x != 5 and x < 2; (3, inf)",
      "x != 5 and x < 0 or x = 1 or x > 3",
      "x < 2 or x > 3 and x != 5, 0 and x < 9",
      "x < 2 or x > 3 and 0 ≠ x",
      "(x < 2) or (x > 3) and (x != 0)",
      "x < 2 or x > 3 and (x != 0 and x != 5)",
      "x > 3, x != 0 and x != 5 or x < 2",
      `{x | x < 2 or x > 3 and x != 0, x ∈ ℝ}`,
    )
  ) == "does this apply to the whole answer? Add parentheses"
}

test "parentheses settle what an x != applies to, and so does a comma or a second one" {
  expect answer(each("x < 2 or (x > 3 and x != 0)", "x < 2 or (x > 3 and x != 0) and x > 1"))
    == "(-∞, 2) ∪ (3, ∞)"
  expect answer(
    each(
      "(x < 2 or x > 3) and x != 0",
      "x < 2 or x > 3, x != 0",
      "x < 2 or x > 3, x != 2 and x != 0",
      "x < 2 and x != 0 or x > 3 and x != 0",
    )
  ) == "(-∞, 0) ∪ (0, 2) ∪ (3, ∞)"
}

test "an x != that no and joins on stays on its own side" {
  expect answer(each("x < 2 or x > 3 ∩ x != 0", "x > 3, x != 0 or x < 2")) == "(-∞, 2) ∪ (3, ∞)"
  expect answer("x > 3 and x < 9 or x != 5") == "(-∞, ∞)"
}

test "an and is asked about if it leaves nothing of a set or of an x =" {
  expect reading(
    each(
      "(-inf, 0), (1, 2) and (3, inf)",
      "x ∈ (-inf, 1) and x in (2, inf)",
      "x > 2 and (-inf, 0) U (0, 1)",
      `{1} and {2}`,
      `{x | x < 1} and x > 2`,
      `x ∈ ℝ \ (0, 5) and 1 < x < 2`,
      "x < 0 and x = 1, 2",
      "1 = x ∧ x > 2",
      "(x = 1 or x = 2) and x > 2",
      "(0, 2) and (1, 4) and x > 3",
      "(-inf, 1), x != 0 and (2, inf)",
      `{x | x = 1 and x = 2} U (3, 4)`,
    )
  ) == `these have no number in common. Write "or" to list them all`
}

test "any other and, and every ∩, has its usual meaning" {
  expect answer(
    each(
      "x < 1 and x > 2",
      "(x < 0 or x = 1) and x > 2",
      "x < 1, x != 0 and x > 2",
      "x < -1, x != 5 and x > 3",
      "(-inf, 1) ∩ (2, inf)",
      "x = 1 ∩ x = 2",
      `{1}, x != 1`,
    )
  ) == "∅"
  expect answer(each("x = 1 and 2", `{1, 2} or x < 1 and x > 2`)) == `{1} ∪ {2}`
  expect answer(each("(0, 1] and [1, 2)", "x = 1 and x > 0")) == `{1}`
}

test "a comma before an overlapping set is asked about after any condition" {
  expect reading(
    each(
      "x != 1; [0, 3]",
      "x != 1, x ∈ ℝ, [0, 3]",
      "x ∈ (0, 2), (1, 3)",
      "(x > 0), all reals",
      `x = 1, {1, 2}`,
      "x > 0, (-5, -4) U (1, 2)",
      "x < 0, (1, 3), (2, 4)",
      "[0, 3], x != 1, [2, 5]",
      `{x | x != 1, [0, 3]}`,
    )
  ) == `does this comma mean "and" or "or"? Write the word`
}

test "a condition in braces or in a removal counts after a comma, and not before one" {
  set = each(`{x | 1 < x <= 3}`, `((1, 5) \ x > 3)`)
  expect reading("(0, 2), {set}").contains("comma")
  expect answer("{set}, (0, 2)") == "(0, 3]"
}

test "any other comma before a set means or" {
  expect answer("x < -2, (2, inf)") == "(-∞, -2) ∪ (2, ∞)"
  expect answer("[0, 3], x != 1") == "[0, 1) ∪ (1, 3]"
  expect answer(each("(0, 2), (1, 3)", "x ∈ ℝ, (0, 2), (1, 3)", `{x | 0 < x < 2}, (1, 3)`))
    == "(0, 3)"
}

type Quarters = Int where -8 <= it <= 8

test "any exponent is refused just if it's beyond 1000, wherever it is" (near: Quarters, far: u32) {
  quarters = 4000 + each(near, Int(far))
  exponent = each(
    "^({quarters}/4)",
    "^-({quarters}/4)",
    "**(1000 - {quarters + 4000}/4)",
    "^{quarters / 4}.{quarters % 4 * 25}",
    "^√({quarters}^2/16)",
  )

  for inequality in ["x > 1{exponent}", "1/|x - 1{exponent}| > 0", "x^(1{exponent}) > 0"] {
    if quarters > 4000 {
      expect read_inequality(inequality) fails Misread { message: "this exponent is too large", .. }
    } else {
      expect read_inequality(inequality).holds_at(Real.of(2))
    }
  }

  for text in ["1{exponent}", "[1, 1{exponent}]", "x = √(1{exponent})"] {
    expect reading(text) == if quarters > 4000 { "this exponent is too large" } else { `{1}` }
  }
}

test "parts between commas mean what the model says" (parts: Parts, letter_pick: u8, comma: Bool) {
  letter = ['x', 't', 'u', 'U', 'R'][letter_pick % 5]
  listed = parts.map(part => part.written_in(letter)).join(if comma { ", " } else { ";" })
  for text in [
    listed,
    "({listed})",
    "\{{listed}}",
    "\{{letter} | {listed}}",
    "\{{letter} ∈ ℝ : {listed}} or ∅",
  ] {
    if comma_model.meaning(parts) is some(halves) {
      set = read_answer(text, letter)
      expect List.filled_by(9, at => set.has(Real.of(at - 1).half())) == halves
    } else {
      expect reading(text, letter).contains("comma")
    }
  }
}

test "and, or and except mean what the model says, however an endpoint is written" (seed: u64) {
  var rng = random.new(seed)
  loop {
    drawn = answer_model.draw_answer(edit rng, 2)
    expect_reading(drawn)
    expect answer(drawn.printed()) == drawn.printed()
    if drawn.questions.is_empty() { break }
  }
}

// This goes by the two things that could be meant, and not by the model's questions.
test "an x != among ors is read just if it makes no difference what it applies to" (seed: u64) {
  var rng = random.new(seed)
  (range, exclusion) = (answer_model.draw_range(edit rng), answer_model.draw_exclusion(edit rng))
  side = each(range.both("and", exclusion), exclusion.both("and", range))
  var bare = side, narrow = side.inside("(", ")"), rest = range
  for _ in 0..=rng.below(3) {
    other = if rng.below(2) == 0 {
      answer_model.draw_interval(edit rng)
    } else {
      answer_model.draw_range(edit rng)
    }

    word = pick(edit rng, ["or", "U"])
    is_first = rng.below(2) == 0
    bare = if is_first { other.either(word, bare) } else { bare.either(word, other) }
    narrow = if is_first { other.either(word, narrow) } else { narrow.either(word, other) }
    rest = rest.either(word, other)
  }

  wide = rest.inside("(", ")").both("and", exclusion)
  expected = if narrow.cells == wide.cells { wide.printed() } else { answer_model.scope_question }
  expect (bare.text, reading(bare.text)) == (bare.text, expected)
  for settled in [narrow, wide] {
    expect (settled.text, reading(settled.text)) == (settled.text, settled.printed())
  }
}

test "no item of a list is lost to an and" (seed: u64) {
  var rng = random.new(seed), list = answer_model.draw_item(edit rng), has_and = false
  for _ in 0..=rng.below(6) {
    item = answer_model.draw_item(edit rng)
    if list.overlaps(item) { continue }

    word = pick(edit rng, [",", "or", "and"])
    if word == "and" { has_and = true }
    list = list.either(word, item)
  }

  expected = if has_and { answer_model.list_question } else { list.printed() }
  expect (list.text, reading(list.text)) == (list.text, expected)
}

test "a condition joined on by and holds all through a union of sets" (seed: u64) {
  var rng = random.new(seed), union = answer_model.draw_interval(edit rng)
  for _ in 0..=rng.below(2) {
    union = union.either("U", answer_model.draw_interval(edit rng))
  }

  condition = answer_model.draw_condition(edit rng)
  expect_reading(union.inside("(", ")").both("and", condition.inside("(", ")")))
  expect_reading(union.both("and", condition))
  expect_reading(condition.both("and", union))
}

test "what follows a removal is added only if there's none of it to leave out" (seed: u64) {
  var rng = random.new(seed)
  removed = match rng.below(3) {
    0 => answer_model.draw_interval(edit rng)
    1 => answer_model.draw_condition(edit rng)
    else => answer_model.draw_list(edit rng, [", ", " or "])
  }

  rest = answer_model.draw_interval(edit rng).without(each("except", "\\"), removed)
  for word in ["or", "U", ","] {
    next = if word == "," or rng.below(2) == 0 {
      answer_model.draw_interval(edit rng)
    } else {
      answer_model.draw_condition(edit rng)
    }

    whole = rest.either(word, next)
    if rest.overlaps(next) {
      expect (whole.text, reading(whole.text).contains("left out too?")) == (whole.text, true)
    } else {
      expect (whole.text, reading(whole.text)) == (whole.text, whole.printed())
    }

    expect answer("{rest.text} and {next.text}") fails Misread { .. }
  }
}

test "x ∈ takes in a whole set, whatever condition is beside it" (seed: u64) {
  var rng = random.new(seed)
  (set, condition) = (answer_model.draw_set(edit rng), answer_model.draw_condition(edit rng))
  member = set.inside("x ∈ ", "")
  for (left, right) in [(member, condition), (condition, member)] {
    expect_reading(left.both("and", right))
    expect_reading(left.either("or", right))
  }
}

test "numbers that a minus leaves out in turn are all left out, or it's refused" (seed: u64) {
  var rng = random.new(seed), drawn = answer_model.draw_interval(edit rng), are_in_braces = true
  for _ in 0..=rng.below(3) {
    point = answer_model.draw_point(edit rng)
    if not point.text.starts_with("\{") { are_in_braces = false }
    drawn = drawn.without("-", point)
  }

  text = each("", "x ∈ ") + drawn.text
  read = answer(text) catch _ {
    expect not are_in_braces
    return
  }

  expect (text, read) == (text, drawn.printed())
}

test "a condition with nothing to join it on is never marked, whatever its sign" (seed: u64) {
  set_time_limit(120s)
  var rng = random.new(seed)
  (set, condition) = (answer_model.draw_set(edit rng), answer_model.draw_condition(edit rng))
  minus = each("-", "− ", "–")
  (open, close) = each(("", ""), ("x ∈ ", ""), ("x = 9 or (", ")"), ("\{x | x ∈ ", "}"))
  for next in [condition.text, "inf < x < 0"] {
    if next.starts_with("x") { continue }

    expect answer("{open}{set.text} {next}{close}") fails Misread { .. }
    text = "{open}{set.text} {minus}{next}{close}"
    expect (text, reading(text).contains("minus")) == (text, true)
  }
}

test "a condition is left out if no minus could be its sign" (seed: u64) {
  var rng = random.new(seed)
  (set, condition) = (answer_model.draw_interval(edit rng), answer_model.draw_condition(edit rng))
  expect_reading(set.without(each("\\", "except"), condition))
  expect_reading(set.without("-", condition.inside("(", ")")))
  if condition.text.starts_with("x") { expect_reading(set.without("-", condition)) }
}

// A number with a ? for each of its signs that's in doubt. Some choices leave it undefined.
fn draw_signed(edit rng: random.Rng, depth: Int) -> Text {
  sign = pick(edit rng, ["", "?"])
  if depth == 0 { return "{sign}{pick(edit rng, ["1", "2", "√3"])}" }

  inner = draw_signed(edit rng, depth - 1)
  match rng.below(6) {
    0 => "{inner} ? 1"
    1 => "{sign}√(1 + ({inner}))"
    2 => "{sign}1/(1 + ({inner}))"
    3 => "{sign}abs({inner})"
    4 => "{sign}1^({inner})"
    else => "2*{inner}"
  }
}

test "one ± gives a number with each sign, and a second is asked about" (seed: u64) {
  var rng = random.new(seed)
  depth = rng.below(4)
  number = draw_signed(edit rng, depth)
  typed = number.replace("?", each("±", "+-", "+/-"))
  (open, close) = each(("x = ", ""), ("x ≠ ±5, ", ""), ("\{", ", ±5}"), ("R except ", " and ±5"))
  read = reading("{open}{typed}{close}")
  if number.count("?") > 1 {
    expect (typed, read.contains("same sign")) == (typed, true)
  } else {
    (plus, minus) = (number.replace("?", "+"), number.replace("?", "-"))
    expect (typed, read) == (typed, reading("{open}{plus}, {minus}{close}"))
  }
}
