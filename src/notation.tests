import ./helpers { over, root_of, square_root }

test "only a number with a square root in it has an approximation" {
  expect approximation(root_of(5).neg()).map(decimal => "{decimal}") == "-2.236"
  expect approximation(root_of(9)) is none
}

test "a value is written as a decimal, or is followed by one" {
  (top, bottom, text) = each(
    (0, 1, "0"),
    (-200, 1, "-200"),
    (25, 4, "6.25"),
    (-1, 1024, "-0.0009765625"),
    (100, 33, "100/33 (≈3.030)"),
    (-5, 3, "-5/3 (≈-1.667)"),
    (2999, 3000, "2999/3000 (≈1.000)"),
  )

  expect Notation.decimals.comparison_text(over(top, bottom), :less, Real.of(7)) == "{text} < 7"
}

test "a number with a square root in it is written in one way" {
  root = square_root(over(1, 2))
  notation = each(Notation.all)
  expect notation.comparison_text(root, :less, Real.of(7)) == "√2/2 (≈0.707) < 7"
  expect notation.try_text(root) == "√2/2 (≈0.707)"
}

test "a fraction that equals some square roots is rounded with them, if it has to be" {
  one = root_of(1009 * 1009 * 1013).div(root_of(1013).times(1009))
  (third, sixteenth) = (over(1, 3).mul(one), over(1, 16).mul(one))
  expect Notation.fractions.comparison_text(over(1, 3), :at_most, third)
    == "1/3 (≈0.333) ≤ {third} (≈0.333)"
  expect Notation.fractions.comparison_text(sixteenth, :less, over(1, 16))
    == "{sixteenth} (≈0.0625) < 1/16"
}

test "a tie after a ≈ goes up" {
  one = root_of(1009 * 1009 * 1013).div(root_of(1013).times(1009))
  tie = over(-1, 16).mul(one)
  expect Notation.fractions.try_text(tie) == "{tie} (≈-0.062)"
  expect Notation.fractions.comparison_text(tie, :less, Real.of(7)) == "{tie} (≈-0.062) < 7"
}
