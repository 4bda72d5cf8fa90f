import ./helpers { polynomial_of, root_of }

type Small = Int where -9 <= it <= 9
type Coefficients = List<Small> where it.size <= 8

test "a division can be multiplied back" (top: Coefficients, bottom: Coefficients, x: Small) {
  (dividend, divisor) =
    (polynomial_of(top.map(n => Int(n))), polynomial_of(bottom.map(n => Int(n))))
  if divisor.is_zero() { return }

  Division { quotient, remainder } = dividend.divide(divisor)
  expect remainder.degree() < divisor.degree()
  expect quotient.mul(divisor).add(remainder).equals(dividend)
  expect dividend.mul(divisor).value_at(Real.of(x))
    == dividend.value_at(Real.of(x)).mul(divisor.value_at(Real.of(x)))
}

test "a polynomial is written with its highest power first" {
  expect polynomial_of([4, 0, -1, 2]).written_in('t') == "2t^3 - t^2 + 4"
  expect polynomial_of([4, -6]).standard().written_in('x') == "3x - 2"

  root = root_of(2)
  expect Polynomial([Real.of(1).sub(root), root, root.half()]).written_in('x')
    == "(√2/2)x^2 + √2·x + (1 - √2)"
}
