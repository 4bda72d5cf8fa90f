fn over(top: Int, bottom: Int) -> Fraction {
  Fraction(Integer.from_int(top), Integer.from_int(bottom))
}

test "a fraction is kept in lowest terms" (top: i16, bottom: i16, scale: i16) {
  if bottom == 0 or scale == 0 { return }
  expect over(Int(top) * scale, Int(bottom) * scale) == over(top, bottom)
}

test "arithmetic" {
  expect over(1, 2).add(over(-1, 3)) == over(1, 6)
  expect over(-2, 3).mul(over(9, -4)) == over(3, 2)
  expect over(-2, 3).reciprocal() == over(-3, 2)
  expect over(0, 3).reciprocal() is none
  expect over(-7, 2).floor() == Integer.from_int(-4)
}

test "decimals are read exactly" {
  expect Fraction.parse("0.1") == over(1, 10)
  expect Fraction.parse(".50") == over(1, 2)
  expect Fraction.parse("12") == over(12, 1)
  expect Fraction.parse(each("", ".", "1.2.3")) is none
}

test "a fraction is written the way that's easier to read" {
  expect "{over(-6, 2)} {over(11, 2)} {over(1, 30)} {over(25, 16)}" == "-3 11/2 1/30 25/16"
  expect "{over(707, 500)} {over(-1, 100)}" == "1.414 -0.01"
}
