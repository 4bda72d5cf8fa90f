// Why a number's estimates settle, and why its sign follows the usual rules.
part of value

spec fn Value.limit(self) -> Int {
  claim result > 0

  match self {
    :whole(number) => number.abs() + 1
    :ratio(number) => number.top.abs() + 1
    :sum(a, b) => a.limit() + b.limit()
    :product(a, b) => a.limit() * b.limit()
    :root(a) => a.limit()
  }
}

proof fn is_bounded(x: Value, n: Int) {
  require n > 0
  claim x.estimate(n).is_bounded(x.limit())

  if x is :sum(a, b) {
    is_bounded(a, n)
    is_bounded(b, n)
    ratio.bounded_sum(a.estimate(n), b.estimate(n), a.limit(), b.limit())
  }

  if x is :product(a, b) {
    is_bounded(a, n)
    is_bounded(b, n)
    ratio.bounded_product(a.estimate(n), b.estimate(n), a.limit(), b.limit())
  }

  if x is :root(a) {
    is_bounded(a, n)
    ratio.bounded_root(a.estimate(n), n, a.limit())
  }
}

// The precision from which estimates are within 1/k of each other.
spec fn Value.settles_at(self, k: Int) -> Int {
  claim result > 0

  match self {
    :whole(_) | :ratio(_) => 1
    :sum(a, b) => max(a.settles_at(2 * k), b.settles_at(2 * k))
    :product(a, b) => max(a.settles_at(2 * k * b.limit()), b.settles_at(2 * k * a.limit()))
    :root(a) => max(a.settles_at(4 * k * k), 2 * k)
  }
}

spec fn Value.drift(self, n: Int, m: Int) -> Ratio {
  require n > 0, m > 0

  @estimate(n).minus(@estimate(m))
}

proof fn settles(x: Value, k: Int, n: Int, m: Int) {
  require k > 0, n >= x.settles_at(k), m >= x.settles_at(k)
  claim x.drift(n, m).is_small(k)

  if x is :sum(a, b) {
    settles(a, 2 * k, n, m)
    settles(b, 2 * k, n, m)
    ratio.change_in_sum(a.estimate(n), b.estimate(n), a.estimate(m), b.estimate(m), k)
  }

  if x is :product(a, b) {
    settles(a, 2 * k * b.limit(), n, m)
    settles(b, 2 * k * a.limit(), n, m)
    is_bounded(a, m)

    // Each factor's change is multiplied by the other factor, which is bounded.
    is_bounded(b, n)
    ratio.small_product(a.drift(n, m), b.estimate(n), 2 * k, b.limit())

    // The same goes for the other change.
    ratio.small_product(b.drift(n, m), a.estimate(m), 2 * k, a.limit())
    ratio.change_in_product(a.estimate(n), b.estimate(n), a.estimate(m), b.estimate(m), k)
  }

  if x is :root(a) {
    settles(a, 4 * k * k, n, m)
    ratio.roots_stay_close(a.estimate(n), a.estimate(m), n, m, k)
  }
}

// One estimate that's clear of zero, once they've settled, decides the side.
proof fn is_decided(x: Value, side: Int, k: Int, n: Int) {
  require side == 1 or side == -1, k > 0, n >= x.settles_at(2 * k), x.estimate(n).is_clear(side, k)
  claim x.is_on(side)

  prove every later: Precision {
    if later.n >= n { x.estimate(later.n).is_clear(side, 2 * k) }
  } by {
    settles(x, 2 * k, later.n, n)
    ratio.clear_nearby(x.estimate(n), x.estimate(later.n), side, k)
  }

  prove x.stays_clear(side, Margin { k: 2 * k, from: n })
}

proof fn has_one_side(x: Value) {
  claim not (x.is_on(1) and x.is_on(-1))

  prove every above: Margin, below: Margin {
    not (x.stays_clear(1, above) and x.stays_clear(-1, below))
  } by {
    both = Precision { n: above.from + below.from }
    prove not (x.estimate(both.n).is_clear(1, above.k) and x.estimate(both.n).is_clear(-1, below.k))
  }
}

proof fn zero_is_small(x: Value, k: Int, n: Int) {
  require k > 0, n >= x.settles_at(2 * k), not x.is_on(1), not x.is_on(-1)
  claim x.estimate(n).is_small(k)

  if x.estimate(n).is_clear(1, k) { is_decided(x, 1, k, n) }
  if x.estimate(n).is_clear(-1, k) { is_decided(x, -1, k, n) }
}

proof fn side_of_sum(a: Value, b: Value, side: Int) {
  require side == 1 or side == -1, a.is_on(side), not b.is_on(-side)
  claim Value.sum(a, b).is_on(side)

  prove every margin: Margin {
    if a.stays_clear(side, margin) { Value.sum(a, b).is_on(side) }
  } by {
    k = margin.k
    at = Precision { n: margin.from + b.settles_at(4 * k) + Value.sum(a, b).settles_at(4 * k) }
    if b.estimate(at.n).is_clear(-side, 2 * k) { is_decided(b, -side, 2 * k, at.n) }
    ratio.clear_sum(a.estimate(at.n), b.estimate(at.n), side, k)
    is_decided(:sum(a, b), side, 2 * k, at.n)
  }
}

proof fn side_of_product(a: Value, b: Value, side: Int, other_side: Int) {
  require side == 1 or side == -1, other_side == 1 or other_side == -1
  require a.is_on(side), b.is_on(other_side)
  claim Value.product(a, b).is_on(side * other_side)

  prove every first: Margin, second: Margin {
    if a.stays_clear(side, first) and b.stays_clear(other_side, second) {
      Value.product(a, b).is_on(side * other_side)
    }
  } by {
    k = first.k * second.k
    at = Precision { n: first.from + second.from + Value.product(a, b).settles_at(2 * k) }
    ratio.clear_product(a.estimate(at.n), b.estimate(at.n), side, first.k, other_side, second.k)
    is_decided(:product(a, b), side * other_side, k, at.n)
  }
}

proof fn product_with_zero(a: Value, b: Value, side: Int) {
  require side == 1 or side == -1, not a.is_on(1), not a.is_on(-1)
  claim not Value.product(a, b).is_on(side)

  prove every margin: Margin { not Value.product(a, b).stays_clear(side, margin) } by {
    k = 2 * margin.k * b.limit()
    at = Precision { n: margin.from + a.settles_at(2 * k) }
    zero_is_small(a, k, at.n)
    is_bounded(b, at.n)
    ratio.small_product(a.estimate(at.n), b.estimate(at.n), 2 * margin.k, b.limit())
    prove not Value.product(a, b).estimate(at.n).is_clear(side, margin.k)
  }
}

proof fn sign_of_product(a: Value, b: Value) {
  claim Value.product(a, b).sign() == a.sign() * b.sign()

  has_one_side(:product(a, b))
  if a.sign() == 0 {
    product_with_zero(a, b, 1)
    product_with_zero(a, b, -1)
  } else if b.sign() == 0 {
    product_with_zero(b, a, 1)
    product_with_zero(b, a, -1)
    rearrange(:product(a, b), :product(b, a))
  } else {
    side_of_product(a, b, a.sign(), b.sign())
  }
}

proof fn sign_of_sum(a: Value, b: Value) {
  require a.sign() != 0, b.sign() != -a.sign()
  claim Value.sum(a, b).sign() == a.sign()

  has_one_side(b)
  has_one_side(:sum(a, b))
  side_of_sum(a, b, a.sign())
}

proof fn signs_add(a: Value, b: Value) {
  claim if a.sign() == 0 or a.sign() == b.sign() { Value.sum(a, b).sign() == b.sign() }
  claim if b.sign() == 0 { Value.sum(a, b).sign() == a.sign() }

  rearrange(:sum(a, b), :sum(b, a))
  rearrange(a, :sum(:sum(a, b), b.neg()))

  // A number that isn't zero decides the sign, unless the other opposes it.
  if a.sign() != 0 and b.sign() != -a.sign() { sign_of_sum(a, b) }
  if a.sign() == 0 and b.sign() != 0 { sign_of_sum(b, a) }
  if b.sign() == 0 and Value.sum(a, b).sign() != 0 { sign_of_sum(:sum(a, b), b.neg()) }
}

proof fn root_squares_back(x: Value, side: Int) {
  require side == 1 or side == -1, x.is_on(1)
  claim not Value.root(x).squared().minus(x).is_on(side)

  error = Value.root(x).squared().minus(x)
  prove every above: Margin, margin: Margin {
    not (x.stays_clear(1, above) and error.stays_clear(side, margin))
  } by {
    at = Precision { n: above.from + margin.from + 6 * x.limit() * margin.k }
    is_bounded(x, at.n)
    prove x.estimate(at.n).top >= 0
    ratio.root_squared(x.estimate(at.n), at.n, 2 * margin.k, x.limit())
    prove error.estimate(at.n)
      == x.estimate(at.n).root(at.n).times(x.estimate(at.n).root(at.n)).minus(x.estimate(at.n))
    prove not error.estimate(at.n).is_clear(side, margin.k)
  }
}
