import ./helpers { polynomial_of }

fn product(coefficients: [Int]) -> Product { Product.of(polynomial_of(coefficients)) }

fn text(product: Product) -> Text { product.factored().written_in('x') }

test "a sum goes over its lowest common denominator" {
  first = product([-1, 0, 1]).factored().reciprocal()
  second = product([2, 2]).reciprocal()
  expect text(first.add(second)) == "1/(2(x - 1))"
  expect text(first.add(product([-1]))) == "-(x^2 - 2)/((x + 1)(x - 1))"
  expect text(first.add(first.mul(product([-1])))) == "0"
}

test "factors are gathered, and cancel" {
  expect text(product([0, 0, -6, 4]).mul(product([3, -2]))) == "-2x^2(2x - 3)^2"
  expect text(product([-1, 0, 1]).mul(product([-1, 1]).reciprocal())) == "x + 1"
  expect text(product([1, 1]).pow(0)) == "1"
  expect product([0, 1]).pow(1 << 40).pow(1 << 40) fails ExponentTooLarge {}
}

test "the sign follows from the factors' signs" {
  whole = product([0, -1]).mul(product([-2, 1]).pow(2))
  expect [-1, 0, 1, 2, 3].map(x => whole.sign_at(Real.of(x)).symbol).join("") == "+0-0-"
}
