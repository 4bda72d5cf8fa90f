import ./helpers { polynomial_of, root_of }

fn pieces(coefficients: [Int]) -> Text {
  factor(polynomial_of(coefficients)).map(piece => piece.written_in('x')).join(", ")
}

test "school polynomials" {
  expect pieces([5]) == ""
  expect pieces([6, -2, -4]) == "2x + 3, x - 1"
  expect pieces([-1, 0, 0, 1]) == "x - 1, x^2 + x + 1"
  expect pieces([2, -3, 0, 1]) == "x + 2, x - 1, x - 1"
  expect pieces([6, 0, -5, 0, 1]) == "x^2 - 2, x^2 - 3"
}

test "quartics that have no rational root" {
  expect pieces([4, 0, 0, 0, 1]) == "x^2 - 2x + 2, x^2 + 2x + 2"
  expect pieces([-2, 0, 0, 0, 1]) == "x^2 - √2, x^2 + √2"
  expect pieces([1, 0, -1, 2, -1]) == "x^2 - x - 1, x^2 - x + 1"
}

test "a square root that multiplies the whole polynomial makes no difference" {
  root = root_of(2)
  expect factor(polynomial_of([6, -2, -4]).scaled(root)) == factor(polynomial_of([6, -2, -4]))
}

test "what can't be split is left whole" {
  expect pieces([0, -2, 0, 0, 1]) == "x, x^3 - 2"
  expect pieces([-1, -1, 0, 0, 1]) == "x^4 - x - 1"
}

test "the quadratic formula" {
  expect "{roots(polynomial_of([-1, -1, 1]))}" == "[(1 - √5)/2, (1 + √5)/2]"
  expect roots(polynomial_of([1, 0, 1])).is_empty()
}

data Quadratic { a: i16, b: i16, c: i16 }
type Quadratics = List<Quadratic> where it.size <= 3

// A piece above degree 2, such as x^4 + 2, does no harm if it has no real roots.
fn expect_every_root_found(whole: Polynomial) {
  var product = polynomial_of([1])
  for piece in factor(whole) {
    product = product.mul(piece)
    if piece.degree() > 2 {
      expect Chain(piece).approximate_roots(Real.of(1)).is_empty()
    } else {
      expect roots(piece).all(root => whole.value_at(root).is_zero())
    }
  }

  expect product.standard().equals(whole.standard())
}

test "a product of quadratics gives up all its real roots" (quadratics: Quadratics) {
  var whole = polynomial_of([1])
  for Quadratic { a, b, c } in quadratics {
    if a != 0 or b != 0 { whole = whole.mul(polynomial_of([c, b, a])) }
  }

  expect_every_root_found(whole)
}

test "so does a quadratic of a quadratic" (outer: (i8, i8), slope: i8) {
  inner = polynomial_of([0, slope, 1])
  expect_every_root_found(inner.mul(inner.add(polynomial_of([outer.0])))
    .add(polynomial_of([outer.1])))
}
