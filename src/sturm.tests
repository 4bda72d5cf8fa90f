import ./helpers { over, polynomial_of }

type Root = Int where -8 <= it <= 8

test "every root is counted and located" (roots: Set<Root>) {
  var product = polynomial_of([-3, 0, -2])  // This factor has no real roots.
  for root in roots { product = product.mul(polynomial_of([-root, 1])) }
  chain = Chain(product)
  expect chain.repeated_part().degree() == 0
  expect chain.count_roots(Real.of(-2), Real.of(3)) == roots.count(root => -2 < root <= 3)
  expect chain.approximate_roots(over(1, 10)).map(root => "{root.round()}")
    == roots.keys().sorted().map(root => "{root}")
}

test "a repeated factor is found" {
  expect Chain(polynomial_of([2, -3, 0, 1])).repeated_part().written_in('x') == "x - 1"
}
