// The algebra behind each operation on a surd.
part of real

spec fn Root.value(self) -> Value {
  claim result.sign() > 0 and result.squared().is_same(@radicand.value()) by {
    value.is_square_root(@radicand.value())
  }

  :root(@radicand.value())
}

proof fn stands_for_its_value(x: Real) {
  about x.value()
  claim x.stands_for(x.value())
}

proof fn surd_stands_for(base: Real, scale: Real, root: Root, a: Value, b: Value) {
  spec whole = a.plus(b.times(root.value()))
  claim if base.stands_for(a) and scale.stands_for(b) {
    Real.surd(base, scale, root).stands_for(whole) and (b.sign() != 0 or base.stands_for(whole))
  }

  value.differ_by(
    Real.surd(base, scale, root).value(),
    whole,
    base.value().minus(a).plus(scale.value().minus(b).times(root.value())),
  )
  value.differ_by(base.value(), whole, base.value().minus(a).minus(b.times(root.value())))
}

proof fn same_roots(first: Root, second: Root) {
  claim if first.radicand.value().is_same(second.radicand.value()) {
    first.value().is_same(second.value())
  }

  (r, s) = (first.value(), second.value())
  value.differ_by(r.squared(), s.squared(), r.minus(s).times(r.plus(s)))
}

proof fn sum_by_parts(x: Real, y: Real) {
  spec whole = x.value().plus(y.value())
  claim y.value().plus(x.value()).is_same(whole)
  claim if x is :surd(a, b, r) {
    a.value().plus(y.value()).plus(b.value().times(r.value())).is_same(whole)
  }

  claim if y is :surd(c, d, s) {
    c.value().plus(x.value()).plus(d.value().times(s.value())).is_same(whole)
  }

  claim if x is :surd(a, b, r) and y is :surd(c, d, s) and r.value().is_same(s.value()) {
    a.value().plus(c.value()).plus(b.value().plus(d.value()).times(r.value())).is_same(whole)
  }

  value.identity(y.value().plus(x.value()), whole)
  if x is :surd(a, b, r) {
    value.identity(a.value().plus(y.value()).plus(b.value().times(r.value())), whole)
  }

  if y is :surd(c, d, s) {
    value.identity(c.value().plus(x.value()).plus(d.value().times(s.value())), whole)
  }

  if x is :surd(a, b, r) and y is :surd(c, d, s) {
    value.differ_by(
      a.value().plus(c.value()).plus(b.value().plus(d.value()).times(r.value())),
      whole,
      d.value().times(r.value().minus(s.value())),
    )
  }
}

proof fn product_by_parts(x: Real, y: Real) {
  spec whole = x.value().times(y.value())
  claim y.value().times(x.value()).is_same(whole)
  claim if x is :surd(a, b, r) {
    a.value().times(y.value()).plus(b.value().times(y.value()).times(r.value())).is_same(whole)
  }

  claim if y is :surd(c, d, s) {
    c.value().times(x.value()).plus(d.value().times(x.value()).times(s.value())).is_same(whole)
  }

  claim if x is :surd(a, b, r) and y is :surd(c, d, s) and r.value().is_same(s.value()) {
    multiplied_out(a.value(), b.value(), c.value(), d.value(), r).is_same(whole)
  }

  value.identity(y.value().times(x.value()), whole)
  if x is :surd(a, b, r) {
    value.identity(
      a.value().times(y.value()).plus(b.value().times(y.value()).times(r.value())),
      whole,
    )
  }

  if y is :surd(c, d, s) {
    value.identity(
      c.value().times(x.value()).plus(d.value().times(x.value()).times(s.value())),
      whole,
    )
  }

  if x is :surd(a, b, r) and y is :surd(c, d, s) {
    multiply_out(
      a.value(),
      b.value(),
      c.value(),
      d.value(),
      r.value(),
      s.value(),
      r.radicand.value(),
    )
  }
}

proof fn multiply_out(a: Value, b: Value, c: Value, d: Value, r: Value, s: Value, square: Value) {
  spec (x, y) = (a.plus(b.times(r)), c.plus(d.times(s)))
  spec expanded =
    a.times(c).plus(b.times(d).times(square)).plus(a.times(d).plus(b.times(c)).times(r))
  claim if r.is_same(s) and r.squared().is_same(square) { expanded.is_same(x.times(y)) }

  value.differ_by(
    expanded,
    x.times(y),
    x.times(d).times(r.minus(s)).minus(b.times(d).times(r.squared().minus(square))),
  )
}

// (a + b * root)(c + d * root)
spec fn multiplied_out(a: Value, b: Value, c: Value, d: Value, root: Root) -> Value {
  a.times(c)
    .plus(b.times(d).times(root.radicand.value()))
    .plus(a.times(d).plus(b.times(c)).times(root.value()))
}

proof fn opposite_by_parts(x: Real) {
  claim if x is :surd(a, b, r) {
    every c: Real, d: Real {
      if c.stands_for(a.value().neg()) and d.stands_for(b.value().neg()) {
        Real.surd(c, d, r).stands_for(x.value().neg())
      }
    }
  }

  if x is :surd(a, b, r) {
    value.identity(a.value().neg().plus(b.value().neg().times(r.value())), x.value().neg())
    prove every c: Real, d: Real {
      if c.stands_for(a.value().neg()) and d.stands_for(b.value().neg()) {
        Real.surd(c, d, r).stands_for(x.value().neg())
      }
    } by {
      surd_stands_for(c, d, r, a.value().neg(), b.value().neg())
    }
  }
}

proof fn difference_of_squares(base: Real, scale: Real, root: Root) {
  spec (a, b, r, c) = (base.value(), scale.value(), root.value(), root.radicand.value())
  claim a.squared()
    .minus(b.squared().times(c))
    .is_same(a.plus(b.times(r)).times(a.minus(b.times(r))))

  value.differ_by(
    a.squared().minus(b.squared().times(c)),
    a.plus(b.times(r)).times(a.minus(b.times(r))),
    b.squared().times(r.squared().minus(c)),
  )
}

proof fn value_by_parts(x: Real) {
  claim if x is :surd(base, scale, root) {
    x.value() == base.value().plus(scale.value().times(root.value()))
  }
}

proof fn invert_by_conjugate(a: Value, b: Value, r: Value, inverse: Value, flipped: Value) {
  spec (x, conjugate) = (a.plus(b.times(r)), a.plus(b.neg().times(r)))
  spec product = inverse.times(x.times(a.minus(b.times(r))))
  claim if flipped.is_same(conjugate.times(inverse)) { flipped.times(x).is_same(product) }

  value.differ_by(flipped.times(x), product, flipped.minus(conjugate.times(inverse)).times(x))
}

proof fn twice_the_base(a: Value, term: Value) {
  claim if a.is_same(term) { a.times(Value.of(2)).is_same(a.plus(term)) }

  value.differ_by(a.times(Value.of(2)), a.plus(term), a.minus(term))
}

proof fn divide_by_inverse(inverse: Value) {
  claim every quotient: Value, a: Value, b: Value {
    if quotient.is_same(a.times(inverse)) and inverse.is_inverse_of(b) {
      quotient.times(b).is_same(a)
    }
  } by {
    value.differ_by(
      quotient.times(b),
      a,
      quotient.minus(a.times(inverse)).times(b).plus(a.times(inverse.times(b).minus(Value.of(1)))),
    )
  }
}

proof fn is_bare_root(x: Real, square: Value) {
  claim if x is :surd(base, scale, root)
      and base.stands_for(Value.of(0))
      and scale.stands_for(Value.of(1))
      and root.radicand.value() == square {
    x.value().is_root_of(square)
  }

  if x is :surd(base, scale, root) {
    value.differ_by(
      x.value(),
      root.value(),
      base.value().plus(scale.value().minus(Value.of(1)).times(root.value())),
    )
    if x.value().is_same(root.value()) {
      value.substitute(x.value(), x.value(), root.value(), root.value())
    }
  }
}

// q = a/b, and x = top/bottom.
proof fn root_of_quotient(q: Value, a: Value, b: Value, x: Value, top: Value, bottom: Value) {
  require a.is_root_of(top), b.is_root_of(bottom), b.sign() != 0
  require q.times(b).is_same(a), x.times(bottom).is_same(top)
  claim q.is_root_of(x)

  value.rearrange(
    q.squared().minus(x).times(b.squared()),
    q.times(b)
      .minus(a)
      .times(q.times(b).plus(a))
      .plus(a.squared().minus(top))
      .minus(x.times(bottom).minus(top))
      .minus(x.times(b.squared().minus(bottom))),
  )
}

// √(a + term) = √((a + root)/2) ± √((a - root)/2), where root = √(a² - term²).
proof fn unnests(
  a: Value,
  term: Value,
  root: Value,
  high: Value,
  low: Value,
  larger: Value,
  smaller: Value,
  x: Value,
) {
  spec (two, side) = (Value.of(2), Value.of(term.sign()))

  require root.is_root_of(a.plus(term).times(a.minus(term)))
  require high.times(two).is_same(a.plus(root)), low.times(two).is_same(a.minus(root))
  require larger.is_root_of(high), smaller.is_root_of(low)
  require x.is_same(larger.plus(smaller.times(side)))

  claim x.is_root_of(a.plus(term))

  (p, q) = (larger.squared().times(two), smaller.squared().times(two))
  value.substitute(larger.squared(), two, high, two)
  value.substitute(smaller.squared(), two, low, two)
  value.substitute(p, q, a.plus(root), a.minus(root))

  // The roots' squares add up to a, their difference isn't negative, and twice their product is
  // the size of the term.
  (p_error, q_error) = (p.minus(a.plus(root)), q.minus(a.minus(root)))
  value.rearrange(
    larger.squared().plus(smaller.squared()).minus(a).times(two),
    p_error.plus(q_error),
  )
  value.rearrange(
    larger.minus(smaller).times(larger.plus(smaller)).times(two),
    p_error.minus(q_error).plus(root.times(two)),
  )
  cross = larger.times(smaller).times(two)
  value.rearrange(
    cross.minus(term).times(cross.plus(term)),
    p.times(q)
      .minus(a.plus(root).times(a.minus(root)))
      .minus(root.squared().minus(a.plus(term).times(a.minus(term)))),
  )
  square_of_sum(a, term, larger, smaller)
  value.substitute(x, x, larger.plus(smaller.times(side)), larger.plus(smaller.times(side)))
}

proof fn square_of_sum(a: Value, term: Value, larger: Value, smaller: Value) {
  spec cross = larger.times(smaller).times(Value.of(2))
  spec x = larger.plus(smaller.times(Value.of(term.sign())))

  require larger.sign() >= 0, smaller.sign() >= 0, larger.minus(smaller).sign() >= 0
  require larger.squared().plus(smaller.squared()).is_same(a)
  require cross.minus(term).times(cross.plus(term)).sign() == 0

  claim x.is_root_of(a.plus(term))

  error = larger.squared().plus(smaller.squared()).minus(a)
  if term.sign() > 0 {
    value.differ_by(x.squared(), a.plus(term), error.plus(cross.minus(term)))
  } else if term.sign() < 0 {
    value.differ_by(x.squared(), a.plus(term), error.minus(cross.plus(term)))
    value.rearrange(x, larger.minus(smaller))
  } else {
    value.differ_by(x.squared(), a.plus(term), error.minus(term).minus(smaller.squared()))
  }
}

// Whether √number = root * √rest.
spec fn is_taken_out(root: Value, rest: Int, number: Int) -> Bool {
  root.sign() >= 0 and root.squared().times(Value.of(rest)).is_same(Value.of(number))
}

proof fn nothing_taken_out(root: Value, number: Int) {
  require root.is_same(Value.of(1))
  claim is_taken_out(root, number, number)

  (one, whole) = (Value.of(1), Value.of(number))
  value.differ_by(
    root.squared().times(whole),
    whole,
    root.minus(one).times(root.plus(one)).times(whole),
  )
}

proof fn take_out(root: Value, factor: Value, divisor: Int, quotient: Int, rest: Int, number: Int) {
  require is_taken_out(root, rest, number), factor.is_root_of(Value.of(divisor))
  require rest == quotient * divisor
  claim every next: Value {
    if next.is_same(root.times(factor)) {
      is_taken_out(next, quotient, number) and (quotient != 1 or next.is_root_of(Value.of(number)))
    }
  } by {
    value.differ_by(
      next.squared().times(Value.of(quotient)),
      root.squared().times(Value.of(rest)),
      next.minus(root.times(factor))
        .times(next.plus(root.times(factor)))
        .plus(root.squared().times(factor.squared().minus(Value.of(divisor))))
        .times(Value.of(quotient)),
    )
    value.identity(next.squared().times(Value.of(1)), next.squared())
  }
}

proof fn square_of_whole(x: Value, whole: Int) {
  claim if x.is_same(Value.of(whole)) { x.squared().is_same(Value.of(whole * whole)) }

  value.differ_by(
    x.squared(),
    Value.of(whole * whole),
    x.minus(Value.of(whole)).times(x.plus(Value.of(whole))),
  )
}
