import ./fraction { Fraction }
import ./helpers { root_of }

fn number(text: Str) -> Real { :rational(Fraction.parse(text) else panic("it's a number")) }

test "points are put in order, and each gap gets an easy number" {
  root = root_of(2)
  line = NumberLine([root, number("1.414"), Real.of(1), root.neg(), number("1.0"), Real.of(0)])
  expect "{line.samples()}" == "[-2, -√2, -1, 0, 1/2, 1, 4/3, 1.414, 1.4141, √2, 2]"
  expect "{NumberLine([]).samples()}" == "[0]"
}

test "each cell's sample is in that cell" (points: List<(i8, u8, Bool)>) {
  line = NumberLine(points.map(((top, radicand, is_tiny)) => {
    Real.of(top).add(root_of(radicand)).div(Real.of(if is_tiny { 1000 } else { 1 }))
  }))

  for cell, x in line.samples() { expect line.cell_of(x) == cell }
}
