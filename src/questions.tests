// What's asked about and what isn't, in the order of questions.stet.
import random
import ./answer_model
import ./comma_model { Parts }
import ./helpers { pick }
import ./reader
import ./readings { answer, expect_reading, reading }
import ./real { Real }

// Commas.

test "a comma before an overlapping set is asked about after any condition" {
  expect reading(
    each(
      "x != 1; [0, 3]",
      "x != 1, x ∈ ℝ, [0, 3]",
      "x ∈ (0, 2), (1, 3)",
      "(x > 0), all reals",
      `x = 1, {1, 2}`,
      "x > 0, (-5, -4) U (1, 2)",
      "x < 0, (1, 3), (2, 4)",
      "[0, 3], x != 1, [2, 5]",
      `{x | x != 1, [0, 3]}`,
    )
  ) == `does this comma mean "and" or "or"? Write the word`
}

test "a condition in braces or in a removal counts after a comma, and not before one" {
  set = each(`{x | 1 < x <= 3}`, `((1, 5) \ x > 3)`)
  expect reading("(0, 2), {set}").contains("comma")
  expect answer("{set}, (0, 2)") == "(0, 3]"
}

test "any other comma before a set means or" {
  expect answer("x < -2, (2, inf)") == "(-∞, -2) ∪ (2, ∞)"
  expect answer("[0, 3], x != 1") == "[0, 1) ∪ (1, 3]"
  expect answer(each("(0, 2), (1, 3)", "x ∈ ℝ, (0, 2), (1, 3)", `{x | 0 < x < 2}, (1, 3)`))
    == "(0, 3)"
}

test "parts between commas mean what the model says" (parts: Parts, letter_pick: u8, comma: Bool) {
  letter = ['x', 't', 'u', 'U', 'R'][letter_pick % 5]
  listed = parts.map(part => part.written_in(letter)).join(if comma { ", " } else { ";" })
  for text in [
    listed,
    "({listed})",
    "\{{listed}}",
    "\{{letter} | {listed}}",
    "\{{letter} ∈ ℝ : {listed}} or ∅",
  ] {
    if comma_model.meaning(parts) is some(halves) {
      set = reader.read_answer(text, letter)
      expect List.filled_by(9, at => set.has(Real.of(at - 1).half())) == halves
    } else {
      expect reading(text, letter).contains("comma")
    }
  }
}

// An `and` that may be meant as a list.

test "an and is asked about if it leaves nothing of a set or of an x =" {
  expect reading(
    each(
      "(-inf, 0), (1, 2) and (3, inf)",
      "x ∈ (-inf, 1) and x in (2, inf)",
      "x > 2 and (-inf, 0) U (0, 1)",
      `{1} and {2}`,
      `{x | x < 1} and x > 2`,
      `x ∈ ℝ \ (0, 5) and 1 < x < 2`,
      "x < 0 and x = 1, 2",
      "1 = x ∧ x > 2",
      "(x = 1 or x = 2) and x > 2",
      "(0, 2) and (1, 4) and x > 3",
      "(-inf, 1), x != 0 and (2, inf)",
      `{x | x = 1 and x = 2} U (3, 4)`,
    )
  ) == `these have no number in common. Write "or" to list them all`
}

test "any other and, and every ∩, has its usual meaning" {
  expect answer(
    each(
      "x < 1 and x > 2",
      "(x < 0 or x = 1) and x > 2",
      "x < 1, x != 0 and x > 2",
      "x < -1, x != 5 and x > 3",
      "(-inf, 1) ∩ (2, inf)",
      "x = 1 ∩ x = 2",
      `{1}, x != 1`,
    )
  ) == "∅"
  expect answer(each("x = 1 and 2", `{1, 2} or x < 1 and x > 2`)) == `{1} ∪ {2}`
  expect answer(each("(0, 1] and [1, 2)", "x = 1 and x > 0")) == `{1}`
}

test "no item of a list is lost to an and" (seed: u64) {
  var rng = random.new(seed), list = answer_model.draw_item(edit rng), has_and = false
  for _ in 0..=rng.below(6) {
    item = answer_model.draw_item(edit rng)
    if list.overlaps(item) { continue }

    word = pick(edit rng, [",", "or", "and"])
    if word == "and" { has_and = true }
    list = list.either(word, item)
  }

  expected = if has_and { answer_model.list_question } else { list.printed() }
  expect (list.text, reading(list.text)) == (list.text, expected)
}

// What an `x != …` applies to.

test "an x != after and is asked about if another side has its number" {
  expect reading(
    each(
      "x < 2 or x > 3 and x != 0",
      "x < 2 U x > 3 and x != 0",
      "x < 2, x > 3 and x != 0",
      "x != 5 and x < 2 or x > 3",
      "x != 5 and x < 2; (3, inf)",
      "x != 5 and x < 0 or x = 1 or x > 3",
      "x < 2 or x > 3 and x != 5, 0 and x < 9",
      "x < 2 or x > 3 and 0 ≠ x",
      "(x < 2) or (x > 3) and (x != 0)",
      "x < 2 or x > 3 and (x != 0 and x != 5)",
      "x > 3, x != 0 and x != 5 or x < 2",
      `{x | x < 2 or x > 3 and x != 0, x ∈ ℝ}`,
    )
  ) == "does this apply to the whole answer? Add parentheses"
}

test "parentheses settle what an x != applies to, and so does a comma or a second one" {
  expect answer(each("x < 2 or (x > 3 and x != 0)", "x < 2 or (x > 3 and x != 0) and x > 1"))
    == "(-∞, 2) ∪ (3, ∞)"
  expect answer(
    each(
      "(x < 2 or x > 3) and x != 0",
      "x < 2 or x > 3, x != 0",
      "x < 2 or x > 3, x != 2 and x != 0",
      "x < 2 and x != 0 or x > 3 and x != 0",
    )
  ) == "(-∞, 0) ∪ (0, 2) ∪ (3, ∞)"
}

test "an x != that no and joins on stays on its own side" {
  expect answer(each("x < 2 or x > 3 ∩ x != 0", "x > 3, x != 0 or x < 2")) == "(-∞, 2) ∪ (3, ∞)"
  expect answer("x > 3 and x < 9 or x != 5") == "(-∞, ∞)"
}

// This goes by the two things that could be meant, and not by the model's questions.
test "an x != among ors is read just if it makes no difference what it applies to" (seed: u64) {
  var rng = random.new(seed)
  (range, exclusion) = (answer_model.draw_range(edit rng), answer_model.draw_exclusion(edit rng))
  side = each(range.both("and", exclusion), exclusion.both("and", range))
  var bare = side, narrow = side.inside("(", ")"), rest = range
  for _ in 0..=rng.below(3) {
    other = if rng.below(2) == 0 {
      answer_model.draw_interval(edit rng)
    } else {
      answer_model.draw_range(edit rng)
    }

    word = pick(edit rng, ["or", "U"])
    is_first = rng.below(2) == 0
    bare = if is_first { other.either(word, bare) } else { bare.either(word, other) }
    narrow = if is_first { other.either(word, narrow) } else { narrow.either(word, other) }
    rest = rest.either(word, other)
  }

  wide = rest.inside("(", ")").both("and", exclusion)
  expected = if narrow.cells == wide.cells { wide.printed() } else { answer_model.scope_question }
  expect (bare.text, reading(bare.text)) == (bare.text, expected)
  for settled in [narrow, wide] {
    expect (settled.text, reading(settled.text)) == (settled.text, settled.printed())
  }
}

// What follows a removal.

test "any of the sets after a removal could be more to leave out" {
  expect reading(each("", "x ∈ ") + `(0, 5) \ {1} U {7} U {2}`).contains("left out too?")
}

test "a removal ends at a bracket, or at a condition after x ∈" {
  expect answer(
    each(`((0, 5) \ {1}) U {2}`, `{x ∈ (0, 5) \ {1}} U {2}`, `x ∈ (0, 5) \ {1} or x = 2`)
  ) == "(0, 1) ∪ (1, 5)"
  expect reading(`x > 1 and x ∈ (0, 5) \ {1} or (2, 9)`).contains("left out too?")
}

test "what follows a removal is added only if there's none of it to leave out" (seed: u64) {
  var rng = random.new(seed)
  removed = match rng.below(3) {
    0 => answer_model.draw_interval(edit rng)
    1 => answer_model.draw_condition(edit rng)
    else => answer_model.draw_list(edit rng, [", ", " or "])
  }

  rest = answer_model.draw_interval(edit rng).without(each("except", "\\"), removed)
  for word in ["or", "U", ","] {
    next = if word == "," or rng.below(2) == 0 {
      answer_model.draw_interval(edit rng)
    } else {
      answer_model.draw_condition(edit rng)
    }

    whole = rest.either(word, next)
    if rest.overlaps(next) {
      expect (whole.text, reading(whole.text).contains("left out too?")) == (whole.text, true)
    } else {
      expect (whole.text, reading(whole.text)) == (whole.text, whole.printed())
    }

    expect answer("{rest.text} and {next.text}") fails Misread { .. }
  }
}

// A minus that may be a condition's sign.

test "a minus that can't be a condition's sign is a removal" {
  expect answer(each("R - 1", "R - x = 1")) == "(-∞, 1) ∪ (1, ∞)"
  expect answer(each("R - (1, 2)", "R - (1 < x < 2)", `R \ 1 < x < 2`)) == "(-∞, 1] ∪ [2, ∞)"
  expect reading("0 < x - 3 < 5") == "I expected x by itself"
}

test "a condition with nothing to join it on is never marked, whatever its sign" (seed: u64) {
  set_time_limit(120s)
  var rng = random.new(seed)
  (set, condition) = (answer_model.draw_set(edit rng), answer_model.draw_condition(edit rng))
  minus = each("-", "− ", "–")
  (open, close) = each(("", ""), ("x ∈ ", ""), ("x = 9 or (", ")"), ("\{x | x ∈ ", "}"))
  for next in [condition.text, "inf < x < 0"] {
    if next.starts_with("x") { continue }

    expect answer("{open}{set.text} {next}{close}") fails Misread { .. }
    text = "{open}{set.text} {minus}{next}{close}"
    expect (text, reading(text).contains("minus")) == (text, true)
  }
}

test "a condition is left out if no minus could be its sign" (seed: u64) {
  var rng = random.new(seed)
  (set, condition) = (answer_model.draw_interval(edit rng), answer_model.draw_condition(edit rng))
  expect_reading(set.without(each("\\", "except"), condition))
  expect_reading(set.without("-", condition.inside("(", ")")))
  if condition.text.starts_with("x") { expect_reading(set.without("-", condition)) }
}

// A minus that may subtract.

test "a minus that could subtract or leave out is asked about" {
  expect answer("R - 1 - 2") fails Misread { at: 6, .. }
  expect answer(each("R - (1 - 2)", `R - {1 - 2}`, "R - -1", "R - 2*-1/2", "R except 1 - 2"))
    == "(-∞, -1) ∪ (-1, ∞)"
}

test "any other minus after a number subtracts, even if a U may have been forgotten" {
  expect answer("x = 1, 2 -3 < x < 0") == `(-1, 0) ∪ {1}`
  expect answer(`R \ 1 -3 < x < 0`) == "(-∞, -2] ∪ [0, ∞)"
}

test "numbers that a minus leaves out in turn are all left out, or it's refused" (seed: u64) {
  var rng = random.new(seed), drawn = answer_model.draw_interval(edit rng), are_in_braces = true
  for _ in 0..=rng.below(3) {
    point = answer_model.draw_point(edit rng)
    if not point.text.starts_with("\{") { are_in_braces = false }
    drawn = drawn.without("-", point)
  }

  text = each("", "x ∈ ") + drawn.text
  read = answer(text) catch _ {
    expect not are_in_braces
    return
  }

  expect (text, read) == (text, drawn.printed())
}

// Two ± in one number.

// A number with a ? for each of its signs that's in doubt. Some choices leave it undefined.
fn draw_signed(edit rng: random.Rng, depth: Int) -> Text {
  sign = pick(edit rng, ["", "?"])
  if depth == 0 { return "{sign}{pick(edit rng, ["1", "2", "√3"])}" }

  inner = draw_signed(edit rng, depth - 1)
  match rng.below(6) {
    0 => "{inner} ? 1"
    1 => "{sign}√(1 + ({inner}))"
    2 => "{sign}1/(1 + ({inner}))"
    3 => "{sign}abs({inner})"
    4 => "{sign}1^({inner})"
    else => "2*{inner}"
  }
}

test "one ± gives a number with each sign, and a second is asked about" (seed: u64) {
  var rng = random.new(seed)
  depth = rng.below(4)
  number = draw_signed(edit rng, depth)
  typed = number.replace("?", each("±", "+-", "+/-"))
  (open, close) = each(("x = ", ""), ("x ≠ ±5, ", ""), ("\{", ", ±5}"), ("R except ", " and ±5"))
  read = reading("{open}{typed}{close}")
  if number.count("?") > 1 {
    expect (typed, read.contains("same sign")) == (typed, true)
  } else {
    (plus, minus) = (number.replace("?", "+"), number.replace("?", "-"))
    expect (typed, read) == (typed, reading("{open}{plus}, {minus}{close}"))
  }
}
