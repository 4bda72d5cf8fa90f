fn over(top: Int, bottom: Int) -> Real { Real.of(top).div(Real.of(bottom)) }

test "a value is written as a decimal, or is followed by one" {
  (top, bottom, text) = each(
    (0, 1, "0"),
    (-200, 1, "-200"),
    (25, 4, "6.25"),
    (-1, 1024, "-0.0009765625"),
    (100, 33, "100/33 (≈3.030)"),
    (-5, 3, "-5/3 (≈-1.667)"),
    (2999, 3000, "2999/3000 (≈1.000)"),
  )

  expect Notation.decimals.value_text(over(top, bottom)) == text
}

test "a number with a square root in it is written in one way" {
  root = over(1, 2).sqrt() else panic("it's positive")
  notation = each(Notation.all)
  expect notation.value_text(root) == "√2/2 (≈0.707)" and notation.try_text(root) == "√2/2 (≈0.707)"
}
