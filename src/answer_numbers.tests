import ./readings { answer, reading }

test "endpoints in other forms" {
  expect answer("(sqrt(8)/2, 1/(√2 - 1)] U [√(3 + 2√2), 3^(1/2) + 1)") == "(√2, 1 + √3)"
}

test "lists of numbers" {
  expect answer(each("x != 1, 3", "x ≠ 2 ± 1", "R - \{1, 3}", "all reals except 1 and 3"))
    == "(-∞, 1) ∪ (1, 3) ∪ (3, ∞)"
  expect answer("x = ±1, ±2") == `{-2} ∪ {-1} ∪ {1} ∪ {2}`
  expect answer(each("2", "x = 2", "\{2, 4/2}", "[2, 2]")) == "\{2}"
  expect answer("x = (1 ± √5)/2, (2, 3)") == "\{(1 - √5)/2} ∪ \{(1 + √5)/2} ∪ (2, 3)"
  expect answer(each("\{}", "no solution", "3 < x < 1")) == "∅"
}

test "a comma is never part of a number" { expect answer("x = 1,5") == `{1} ∪ {5}` }

test "a ± is a sign wherever + and - are, but only in a list of numbers" {
  expect answer("x = 1/(2 ± √3)") == `{2 - √3} ∪ {2 + √3}`
  expect reading("x = (x ± 1)") == "an endpoint can't contain the variable"
  expect reading("x = |2|(1)| ± 3|").contains("paired in two ways")
  expect reading(each("x < ±1", "x = ±1 or x < ±2")) == "I expected a number or an expression"
}
