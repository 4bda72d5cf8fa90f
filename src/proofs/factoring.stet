// Why the formulas for roots find them all.
part of factoring

proof fn solves_line(piece: Polynomial, root: Real) {
  require piece.coefficients is [b, a] and root.value().times(a.value()).is_same(b.value().neg())
  claim are_all_roots(piece, [root])

  (b, a, r) = (piece.coefficients[0].value(), piece.coefficients[1].value(), root.value())
  prove every x: Value { piece.at(x).sign() == a.times(x.minus(r)).sign() } by {
    polynomial.written_out(piece, x)
    value.differ_by(a.times(x).plus(b), a.times(x.minus(r)), r.times(a).minus(b.neg()))
  }
}

// Whether the piece is a multiple of (x - middle)^2 - square.
spec fn has_vertex(piece: Polynomial, middle: Value, square: Value) -> Bool {
  every x: Value {
    piece.at(x).sign()
      == piece.leading_value().times(x.minus(middle).squared().minus(square)).sign()
  }
}

proof fn completes_square(
  piece: Polynomial,
  sum: Value,
  product: Value,
  middle: Value,
  square: Value,
) {
  require piece.coefficients is [c, b, a]
    and sum.times(a.value()).is_same(b.value().neg())
    and product.times(a.value()).is_same(c.value())
  require middle.times(Value.of(2)).is_same(sum), square.is_same(middle.squared().minus(product))
  claim has_vertex(piece, middle, square)
  claim if square.sign() < 0 { are_all_roots(piece, []) }

  (c, b, a) =
    (piece.coefficients[0].value(), piece.coefficients[1].value(), piece.coefficients[2].value())
  prove every x: Value {
    piece.at(x).sign() == a.times(x.minus(middle).squared().minus(square)).sign()
  } by {
    polynomial.written_out(piece, x)
    value.differ_by(
      a.times(x).plus(b).times(x).plus(c),
      a.times(x.minus(middle).squared().minus(square)),
      sum.times(a)
        .minus(b.neg())
        .plus(middle.times(Value.of(2)).minus(sum).times(a))
        .times(x)
        .plus(square.minus(middle.squared().minus(product)).times(a))
        .minus(product.times(a).minus(c)),
    )
  }
}

proof fn solves_square(
  piece: Polynomial,
  middle: Value,
  square: Value,
  spread: Value,
  low: Real,
  high: Real,
) {
  require piece.coefficients.size == 3, has_vertex(piece, middle, square), spread.is_root_of(square)
  require low.stands_for(middle.minus(spread)), high.stands_for(middle.plus(spread))
  claim are_all_roots(piece, [low, high])

  (left, right) = (middle.minus(spread), middle.plus(spread))
  prove every x: Value {
    piece.at(x).sign()
      == piece.leading_value().times(x.minus(low.value()).times(x.minus(high.value()))).sign()
  } by {
    value.differ_by(
      x.minus(middle).squared().minus(square),
      x.minus(left).times(x.minus(right)),
      spread.squared().minus(square),
    )
    prove x.compare(left) == x.compare(low.value()) and x.compare(right) == x.compare(high.value())
  }
}
