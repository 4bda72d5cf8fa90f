import ./helpers { over, root_of }

fn rounded(x: Real, places: Size) -> Real { half_away_from_zero(x, places).value() }

test "rounding a fraction agrees with whole-number arithmetic" (top: i16, bottom: u8) {
  if bottom == 0 { return }
  hundredths = (200 * Int(top).abs() + bottom) / (2 * Int(bottom)) * Int(top).sign()
  expect rounded(over(top, bottom), 2).times(100) == Real.of(hundredths)
}

test "a tie is rounded away from zero, and a square root to the nearest" {
  eighth = over(1, 8)
  expect "{rounded(eighth, 2)} {rounded(eighth.neg(), 2)} {rounded(eighth, 3)}" == "0.13 -0.13 1/8"
  expect "{rounded(root_of(7), 2)} {rounded(root_of(2).neg(), 4)}" == "2.65 -1.4142"
}

test "half_up takes a negative tie toward zero, and every place is written" {
  eighth = over(1, 8)
  expect "{half_up(eighth, 2)} {half_up(eighth.neg(), 2)} {half_up(eighth, 4)}"
    == "0.13 -0.12 0.1250"
}
