// How an answer's parts are joined. What's asked about is in questions.tests.
import random
import ./answer_model
import ./readings { answer, expect_reading }

test "intervals, however they're split up or ordered" {
  expect answer(
    each(
      "[-1, 1) U (1, inf)",
      "(1,+oo)u[-1,1)",
      "[-1; 1[ ∪ ]1; ∞[",
      "[-1, 0], [-0.5, 1), (1, infinity]",
      "\{-1} or (-1, 1) or (1, inf) or (7, 7) or \{}",
      "[-1, inf) \\ \{1}",
      "((-2, 1) U (1, inf)) ∩ [-1, inf)",
      "x in [-2/2, √1) U (|-1|, inf)",
    )
  ) == "[-1, 1) ∪ (1, ∞)"
}

test "conditions" {
  expect answer(
    each(
      "-1 <= x < 1 or x > 1",
      "1 > x >= -1 U 1 < x < inf",
      "x >= -1 and x < 1 or x > 1",
      "(x < 1 or x > 1) and (1 - 3)/2 <= x",
      "x >= -1, x != 1",
      "x = -1 or -1 < x < 1, x > 1",
      "x >= -1 except 1",
      "\{x | x >= -1 and x ≠ 1}",
      "\{x ∈ R : x ≥ -1, x ≠ 1}",
    )
  ) == "[-1, 1) ∪ (1, ∞)"
}

test "an answer that's unclear is refused" {
  expect answer(each("", "(3, 1)", "(inf, 1)", "y < 1")) fails Misread { at: 0, .. }
  expect answer("x > 0, x < 5") fails Misread { at: 5, .. }
  expect answer("x < 1,5") fails Misread { .. }
  expect answer(each("x^2 > 2", "(1/0, 2)")) fails Misread { at: 1, .. }
  expect answer("(1, 2x)") fails Misread { at: 4, .. }
  expect answer("(1, 2") fails Misread { at: 5, .. }
  expect answer("\{".repeat(5000)) fails TooDeep {}
}

test "and, or and except mean what the model says, however an endpoint is written" (seed: u64) {
  var rng = random.new(seed)
  loop {
    drawn = answer_model.draw_answer(edit rng, 2)
    expect_reading(drawn)
    expect answer(drawn.printed()) == drawn.printed()
    if drawn.questions.is_empty() { break }
  }
}

// An `and` beside a union, and what `x ∈` takes in.

test "x ∈ takes in a whole union, whichever side an and is on" {
  expect answer(
    each(
      "x ∈ (0, 2) ∪ (3, 4) and x > 1",
      "x > 1 and x in (3, 4) U (-1, 0) U (0, 2)",
      "x ∈ (0, 2) ∪ [3, 9] ∩ (3, 4) ∧ x > 1",
      "x > 1 and x ∈ (3, 4) ∪ ((0, 2) ∩ R)",
      "x ∈ (1, 2) or (3, 9) and x < 4",
      "x ∈ (3, 4) U 1 < x and x < 2",
    )
  ) == "(1, 2) ∪ (3, 4)"
}

test "so does an and beside a union that has no x ∈" {
  expect answer(each("(-inf, 2) U (3, inf) and x != 0", "x ≠ 0 and (3, ∞) ∪ (-∞, 2)"))
    == "(-∞, 0) ∪ (0, 2) ∪ (3, ∞)"
}

test "a condition joined on by and holds all through a union of sets" (seed: u64) {
  var rng = random.new(seed), union = answer_model.draw_interval(edit rng)
  for _ in 0..=rng.below(2) {
    union = union.either("U", answer_model.draw_interval(edit rng))
  }

  condition = answer_model.draw_condition(edit rng)
  expect_reading(union.inside("(", ")").both("and", condition.inside("(", ")")))
  expect_reading(union.both("and", condition))
  expect_reading(condition.both("and", union))
}

test "x ∈ takes in a whole set, whatever condition is beside it" (seed: u64) {
  var rng = random.new(seed)
  (set, condition) = (answer_model.draw_set(edit rng), answer_model.draw_condition(edit rng))
  member = set.inside("x ∈ ", "")
  for (left, right) in [(member, condition), (condition, member)] {
    expect_reading(left.both("and", right))
    expect_reading(left.either("or", right))
  }
}

// Removals.

test "a removal applies to all that's before it" {
  expect answer(`{0} U R \ (-1, 1)`) == "(-∞, -1] ∪ [1, ∞)"
}

test "a removal of x != is a double negative" { expect answer("all reals except x != 2") == `{2}` }

test "a removal after x ∈ is part of that set" {
  expect answer(each(`x < 0 or x ∈ ℝ \ (-5, 5)`, "x < 0 or x in R - (-5, 5)")) == "(-∞, 0) ∪ [5, ∞)"
  expect answer(`x ∈ ℝ \ {1} and x > 0`) == "(0, 1) ∪ (1, ∞)"
  expect answer("x < 0 or x ∈ (1, 5) except -1") == "(-∞, -1) ∪ (-1, 0) ∪ (1, 5)"
  expect answer(
    each(`x ∈ ℝ \ {1} and {2}`, `x ∈ ℝ \ {1} U {2}`, `x ∈ ℝ \ {1}, {2}`)
  ) fails Misread { .. }
}
