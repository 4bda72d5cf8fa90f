// Why each case agrees with the expression that it came from.
part of cases

spec fn Operation.applied(self, a: Quotient, b: Quotient) -> Quotient {
  if self is :add { a.plus(b) } else { a.times(b) }
}

spec fn Operation.first_at(self, parts: [Expression], count: Int, x: Value) -> Quotient {
  if self is :add {
    inequality.sum_at(parts, count, x)
  } else {
    inequality.product_at(parts, count, x)
  }
}

// The same as `is_case_of`, for the sum or product of the first few parts.
spec fn Case.is_case_of_first(
  self,
  parts: [Expression],
  count: Int,
  operation: Operation,
  whole: Span,
) -> Bool {
  @span.is_in_order() and every x: Value {
    if @span.contains(x) {
      whole.contains(x) and @agrees_at(x, operation.first_at(parts, count, x))
    }
  }
}

spec fn Case.is_joining_of(self, left: Case, part: Expression, operation: Operation) -> Bool {
  @span.is_in_order()
    and (every x: Value {
      if @span.contains(x) { left.span.contains(x) }
    })
    and every x: Value, a: Quotient {
      if @span.contains(x) and left.agrees_at(x, a) {
        @agrees_at(x, operation.applied(a, part.at(x)))
      }
    }
}

proof fn one_more_part(parts: [Expression], done: Int, operation: Operation, whole: Span) {
  require 0 <= done < parts.size
  claim every left: Case, case: Case {
    if left.is_case_of_first(parts, done, operation, whole)
        and case.is_joining_of(left, parts[done], operation) {
      case.is_case_of_first(parts, done + 1, operation, whole)
    }
  }
}

proof fn zeros_of_factors(product: Product, span: Span, points: [Real]) {
  require every x: Value {
    if span.contains(x) {
      is_among(x, points) == any factor in product.factors { factor.piece.at(x).sign() == 0 }
    }
  }

  require every x: Value, y: Value {
    if span.contains(x) and span.contains(y) and are_alike(x, y, points) {
      every factor in product.factors { factor.piece.at(x).sign() == factor.piece.at(y).sign() }
    }
  }

  claim are_zeros_of(product, span, points)

  prove every x: Value {
    if span.contains(x) {
      (factors_at(product.factors, x).sign() == 0) == is_among(x, points)
    }
  } by {
    signs_of_factors(product.factors, x)
  }

  prove every x: Value, y: Value {
    if span.contains(x) and span.contains(y) and are_alike(x, y, points) {
      product.at(x).sign() == product.at(y).sign()
    }
  } by {
    same_signs(product.factors, x, y)
  }
}

spec fn Case.is_absolute_of(self, inner: Case) -> Bool {
  @span.is_in_order()
    and (every x: Value {
      if @span.contains(x) { inner.span.contains(x) }
    })
    and every x: Value, a: Quotient {
      if @span.contains(x) and inner.agrees_at(x, a) { @agrees_at(x, a.abs()) }
    }
}

spec fn side_of(is_negated: Bool) -> Int {
  if is_negated { -1 } else { 1 }
}

// Whether the inside is on this side of zero at x, or is zero or undefined.
spec fn is_on_side(inside: Product, x: Value, is_negated: Bool) -> Bool {
  inside.at(x).sign() != -side_of(is_negated)
}

spec fn has_side(inside: Product, whole: Span, part: Span, is_negated: Bool) -> Bool {
  every x: Value {
    if part.contains(x) { whole.contains(x) and is_on_side(inside, x, is_negated) }
  }
}

spec fn opens(absolute: Product?, inside: Product, is_negated: Bool) -> Bool {
  absolute is some(product) and every x: Value, a: Quotient {
    if inside.gives(x, a) and is_on_side(inside, x, is_negated) { product.gives(x, a.abs()) }
  }
}

proof fn sign_opens(product: Product, inside: Product, is_negated: Bool) {
  spec side = Quotient.of(Value.of(side_of(is_negated)))

  require every x: Value, a: Quotient {
    if inside.gives(x, a) { product.gives(x, a.times(side)) }
  }

  claim opens(product, inside, is_negated)

  prove every x: Value, a: Quotient {
    if inside.gives(x, a) and is_on_side(inside, x, is_negated) { product.gives(x, a.abs()) }
  } by {
    quotient.abs_by_side(a, side_of(is_negated))
    quotient.chain(a.abs(), a.times(side), product.at(x))
  }
}

// A gap's sample gives the side for all of it, and for the point where it starts.
proof fn side_of_gap(
  inside: Product,
  span: Span,
  zeros: [Real],
  line: NumberLine,
  run: Run,
  cell: Int,
  sample: Value,
  gap: Span,
) {
  require are_zeros_of(inside, span, zeros), span.has_cells(line, run), span.is_cut_at(zeros, line)
  require every zero in zeros {
    if span.contains(zero.value()) { is_among(zero.value(), line.points) }
  }

  require run.covers(cell), cell % 2 == 0, line.cell_at(sample) == cell
  require gap.low == line.points.get(cell / 2 - 1), gap.high == line.points.get(cell / 2)
  claim gap.is_in_order(), has_side(inside, span, gap, inside.at(sample).sign() < 0)

  prove every x: Value {
    if gap.contains(x) {
      span.contains(x)
        and (inside.at(x).sign() == 0 or inside.at(x).sign() == inside.at(sample).sign())
    }
  } by {
    prove line.cell_at(x) == cell or (cell > 0 and line.cell_at(x) == cell - 1)
    prove span.contains(x) and span.contains(sample)
    prove every point in line.points {
      point.value().is_same(x) or x.compare(point.value()) == sample.compare(point.value())
    }

    prove is_among(x, zeros) or are_alike(x, sample, zeros)
  }
}
