// Why gathering, canceling and splitting factors keeps a product's value.
part of product

spec fn Product.first_factors_at(self, count: Int, x: Value) -> Quotient {
  Quotient.of(@constant.value()).times(factors_at(@factors[..max(0, min(count, @factors.size))], x))
}

spec fn Factor.at(self, x: Value) -> Quotient { signed_power(@piece.at(x), @exponent) }

proof fn next_factor(p: Product, done: Int, x: Value) {
  require 0 <= done < p.factors.size

  spec (rest, next) = (factors_at(p.factors[..done], x), p.factors[done].at(x))
  claim p.first_factors_at(done, x) == Quotient.of(p.constant.value()).times(rest)
  claim p.first_factors_at(done + 1, x) == Quotient.of(p.constant.value()).times(rest.times(next))
  claim p.first_factors_at(done + 1, x).cancels_to(p.first_factors_at(done, x).times(next))
  claim p.first_factors_at(done + 1, x).comes_to(p.first_factors_at(done, x).times(next))

  constant = Quotient.of(p.constant.value())
  quotient.rearrange(constant.times(rest.times(next)), constant.times(rest).times(next))
}

proof fn gives_its_own_value(p: Product, x: Value) {
  about p.at(x)
  claim p.gives(x, p.at(x))
}

proof fn is_constant(p: Product, a: Value, x: Value) {
  require p.factors.is_empty(), p.constant.stands_for(a)
  claim p.gives(x, Quotient.of(a)), p.gives(x, p.at(x))

  value.identity(p.constant.value().times(Value.of(1)), p.constant.value())
  value.identity(Value.of(1).times(Value.of(1)), Value.of(1))
  quotient.same_parts(Quotient.of(a), p.at(x))
}

proof fn is_one_piece(p: Product, whole: Polynomial, a: Value, x: Value) {
  require p.factors is [only]
    and only.exponent == 1
    and only.piece.is_multiple_of(whole)
    and only.piece.leading_value().sign() != 0
    and p.constant.value().times(only.piece.leading_value()).is_same(whole.leading_value())
  require whole.at(x).is_same(a)
  claim p.gives(x, Quotient.of(a))

  (c, piece, lead, one) =
    (p.constant.value(), p.factors[0].piece.at(x), p.factors[0].piece.leading_value(), Value.of(1))
  prove factors_at(p.factors, x)
    == Quotient.of(one).times(Quotient { top: one.times(piece), bottom: one })
  top = c.times(one.times(one.times(piece)))
  value.rearrange(
    top.minus(whole.at(x)).times(lead),
    piece.times(whole.leading_value())
      .minus(whole.at(x).times(lead))
      .plus(c.times(lead).minus(whole.leading_value()).times(piece)),
  )
  value.identity(one.times(one.times(one)), one)
  quotient.same_parts(Quotient.of(a), p.at(x))
}

spec fn are_times(after: [Factor], before: [Factor], piece: Polynomial, exponent: Int) -> Bool {
  every x: Value {
    factors_at(before, x)
      .times(signed_power(piece.at(x), exponent))
      .cancels_to(factors_at(after, x))
  }
}

// Whether this is `before` times a power of the piece.
spec fn Product.is_times(self, before: Product, piece: Polynomial, exponent: Int) -> Bool {
  every x: Value {
    before.at(x).times(signed_power(piece.at(x), exponent)).cancels_to(@at(x))
  }
}

proof fn powers_combine(a: Value, b: Value, m: Int, n: Int) {
  require a.is_same(b)
  claim signed_power(a, m).times(signed_power(b, n)).cancels_to(signed_power(a, m + n))

  canceled = max(m, 0) + max(n, 0) - max(m + n, 0)
  powers_regroup(a, b, m, n, canceled)
  powers_regroup(a, b, -m, -n, canceled)
}

proof fn powers_regroup(a: Value, b: Value, m: Int, n: Int, canceled: Int) {
  require a.is_same(b), canceled == max(m, 0) + max(n, 0) - max(m + n, 0)
  claim a.power(m).times(b.power(n)).is_same(a.power(m + n).times(a.power(canceled)))

  value.same_power(b, a, n)
  value.substitute(a.power(m), b.power(n), a.power(m), a.power(n))
  value.exponents_add(a, max(m, 0), max(n, 0))
  value.exponents_add(a, max(m + n, 0), canceled)
}

proof fn one_factor_changed(before: [Factor], after: [Factor], at: Int, extra: Quotient, x: Value) {
  require 0 <= at < before.size == after.size,
    before[at].at(x).times(extra).cancels_to(after[at].at(x))
  require every i in 0..after.size { i == at or after[i] == before[i] }
  claim factors_at(before, x).times(extra).cancels_to(factors_at(after, x))

  last = before.size - 1
  (start, end) = (factors_at(before[..last], x), before[last].at(x))
  if at == last {
    quotient.cancel_last_two(start, end, extra, after[last].at(x))
  } else {
    one_factor_changed(before[..last], after[..last], at, extra, x)
    quotient.rearrange(start.times(end).times(extra), start.times(extra).times(end))
    quotient.cancel_in_product(start.times(extra), factors_at(after[..last], x), end)
    quotient.cancel_twice(
      start.times(end).times(extra),
      start.times(extra).times(end),
      factors_at(after, x),
    )
  }
}

proof fn exponent_changed(
  before: [Factor],
  after: [Factor],
  at: Int,
  piece: Polynomial,
  exponent: Int,
) {
  require 0 <= at < before.size == after.size, after[at].piece == before[at].piece
  require after[at].exponent == before[at].exponent + exponent
  require every i in 0..after.size { i == at or after[i] == before[i] }
  require every x: Value { before[at].piece.at(x).is_same(piece.at(x)) }
  claim are_times(after, before, piece, exponent)

  prove every x: Value {
    factors_at(before, x)
      .times(signed_power(piece.at(x), exponent))
      .cancels_to(factors_at(after, x))
  } by {
    powers_combine(before[at].piece.at(x), piece.at(x), before[at].exponent, exponent)
    one_factor_changed(before, after, at, signed_power(piece.at(x), exponent), x)
  }
}

proof fn factor_added(before: [Factor], after: [Factor], piece: Polynomial, exponent: Int) {
  require after.size == before.size + 1, after[..before.size] == before
  require after[before.size].piece == piece, after[before.size].exponent == exponent
  claim are_times(after, before, piece, exponent)

  prove every x: Value {
    factors_at(before, x)
      .times(signed_power(piece.at(x), exponent))
      .cancels_to(factors_at(after, x))
  } by {
    quotient.same_parts(factors_at(after, x), factors_at(after, x))
  }
}

proof fn zero_powers_dropped(all: [Factor], x: Value) {
  claim factors_at(all, x).cancels_to(factors_at(all.filter(factor => factor.exponent != 0), x))

  if all.last() is some(last) {
    rest = all[..all.size - 1]
    kept = rest.filter(factor => factor.exponent != 0)
    zero_powers_dropped(rest, x)
    if last.exponent == 0 {
      quotient.cancel_twice(factors_at(all, x), factors_at(rest, x), factors_at(kept, x))
    } else {
      quotient.cancel_in_product(factors_at(rest, x), factors_at(kept, x), last.at(x))
    }
  }
}

proof fn is_included(
  before: Product,
  all: [Factor],
  after: Product,
  piece: Polynomial,
  exponent: Int,
) {
  require are_times(all, before.factors, piece, exponent), after.constant == before.constant
  require after.factors == all.filter(factor => factor.exponent != 0)
  claim after.is_times(before, piece, exponent)

  prove every x: Value {
    before.at(x).times(signed_power(piece.at(x), exponent)).cancels_to(after.at(x))
  } by {
    (start, extra) = (factors_at(before.factors, x), signed_power(piece.at(x), exponent))
    zero_powers_dropped(all, x)
    quotient.cancel_twice(start.times(extra), factors_at(all, x), factors_at(after.factors, x))
    quotient.cancel_last_two(
      Quotient.of(before.constant.value()),
      start,
      extra,
      factors_at(after.factors, x),
    )
  }
}

spec fn is_multiplied_up_to(product: Product, p: Product, q: Product, done: Int) -> Bool {
  every x: Value {
    p.at(x).times(q.first_factors_at(done, x)).cancels_to(product.at(x))
  }
}

proof fn product_is_zero(p: Product, q: Product, zero: Product) {
  require p.constant.value().times(q.constant.value()).sign() == 0
  require zero.factors.is_empty(), zero.constant.value().sign() == 0
  claim every x: Value { p.at(x).times(q.at(x)).cancels_to(zero.at(x)) } by {
    both = p.at(x).times(q.at(x))
    value.identity(both.bottom, Value.of(1).times(Value.of(1)).times(both.bottom))
  }
}

proof fn constants_multiply(p: Product, q: Product, product: Product) {
  require product.factors == p.factors,
    product.constant.stands_for(p.constant.value().times(q.constant.value()))
  claim is_multiplied_up_to(product, p, q, 0)

  (a, b, c) = (p.constant.value(), q.constant.value(), product.constant.value())
  prove every x: Value {
    p.at(x).times(q.first_factors_at(0, x)).cancels_to(product.at(x))
  } by {
    rest = factors_at(p.factors, x)
    both = Quotient.of(a).times(rest).times(Quotient.of(b).times(Quotient.of(Value.of(1))))
    value.differ_by(both.top, c.times(rest.top), a.times(b).minus(c).times(rest.top))
    value.identity(both.bottom, Value.of(1).times(rest.bottom))
    quotient.same_parts(both, product.at(x))
  }
}

proof fn one_more_factor(before: Product, after: Product, p: Product, q: Product, done: Int) {
  require 0 <= done < q.factors.size, is_multiplied_up_to(before, p, q, done)
  require after.is_times(before, q.factors[done].piece, q.factors[done].exponent)
  claim is_multiplied_up_to(after, p, q, done + 1)

  prove every x: Value {
    p.at(x).times(q.first_factors_at(done + 1, x)).cancels_to(after.at(x))
  } by {
    next_factor(q, done, x)
    multiply_by_next(
      p.at(x),
      q.first_factors_at(done, x),
      q.factors[done].at(x),
      q.first_factors_at(done + 1, x),
      before.at(x),
      after.at(x),
    )
  }
}

proof fn multiply_by_next(
  a: Quotient,
  start: Quotient,
  next: Quotient,
  whole: Quotient,
  before: Quotient,
  after: Quotient,
) {
  require whole.cancels_to(start.times(next)),
    a.times(start).cancels_to(before),
    before.times(next).cancels_to(after)
  claim a.times(whole).cancels_to(after)

  quotient.cancel_in_product(whole, start.times(next), a)
  quotient.rearrange(a.times(start.times(next)), a.times(start).times(next))
  quotient.cancel_in_product(a.times(start), before, next)
  quotient.cancel_twice(a.times(whole), a.times(start.times(next)), a.times(start).times(next))
}

proof fn gives_product(
  p: Product,
  q: Product,
  product: Product,
  a: Quotient,
  b: Quotient,
  x: Value,
) {
  require p.at(x).times(q.at(x)).cancels_to(product.at(x))
  claim if p.gives(x, a) and q.gives(x, b) { product.gives(x, a.times(b)) }

  quotient.in_product(a, b, p.at(x), q.at(x))
  quotient.canceling_keeps_value(p.at(x).times(q.at(x)), product.at(x))
  quotient.chain(a.times(b), p.at(x).times(q.at(x)), product.at(x))
}

spec fn is_raised_up_to(product: Product, p: Product, n: Int, done: Int) -> Bool {
  every x: Value { product.gives(x, p.first_factors_at(done, x).raised(n)) }
}

proof fn constant_raised(p: Product, n: Int, product: Product) {
  require product.factors.is_empty(), product.constant.stands_for(p.constant.value().power(n))
  claim is_raised_up_to(product, p, n, 0)

  (c, one) = (p.constant.value(), Value.of(1))
  value.identity(c.times(one), c)
  value.identity(one.times(one), one)
  value.same_power(one.times(one), one, n)
  value.power_of_one(n)
  prove every x: Value { product.gives(x, p.first_factors_at(0, x).raised(n)) } by {
    is_constant(product, c.power(n), x)
    quotient.same_parts(p.first_factors_at(0, x).raised(n), Quotient.of(c.power(n)))
    quotient.chain(p.first_factors_at(0, x).raised(n), Quotient.of(c.power(n)), product.at(x))
  }
}

proof fn last_power_raised(c: Value, rest: Value, base: Value, m: Int, n: Int) {
  require n >= 0
  claim c.times(rest.times(base.power(m)))
    .power(n)
    .is_same(c.times(rest).power(n).times(base.power(m * n)))

  (start, last) = (c.times(rest), base.power(m))
  value.identity(c.times(rest.times(last)), start.times(last))
  value.same_power(c.times(rest.times(last)), start.times(last), n)
  value.power_distributes(start, last, n)
  value.identity(start.times(last).power(n), start.power(n).times(last.power(n)))
  value.exponents_multiply(base, m, n)
  value.substitute(start.power(n), last.power(n), start.power(n), base.power(m * n))
}

proof fn one_more_raised(before: Product, after: Product, p: Product, n: Int, done: Int) {
  require n >= 0, 0 <= done < p.factors.size, is_raised_up_to(before, p, n, done)
  require after.is_times(before, p.factors[done].piece, p.factors[done].exponent * n)
  claim is_raised_up_to(after, p, n, done + 1)

  prove every x: Value { after.gives(x, p.first_factors_at(done + 1, x).raised(n)) } by {
    (base, m, rest) =
      (p.factors[done].piece.at(x), p.factors[done].exponent, factors_at(p.factors[..done], x))
    (whole, start, next) = (
      p.first_factors_at(done + 1, x).raised(n),
      p.first_factors_at(done, x).raised(n),
      signed_power(base, m * n),
    )
    next_factor(p, done, x)
    last_power_raised(p.constant.value(), rest.top, base, m, n)
    last_power_raised(Value.of(1), rest.bottom, base, -m, n)
    quotient.same_parts(whole, start.times(next))
    quotient.in_product(start, next, before.at(x), next)
    quotient.canceling_keeps_value(before.at(x).times(next), after.at(x))
    quotient.chain(whole, start.times(next), before.at(x).times(next))
  }
}

spec fn are_negated(a: [Factor], b: [Factor]) -> Bool {
  a.size == b.size
    and every i in 0..a.size { b[i].piece == a[i].piece and b[i].exponent == -a[i].exponent }
}

proof fn factors_flip(a: [Factor], b: [Factor], x: Value) {
  require are_negated(a, b)
  claim factors_at(b, x) == factors_at(a, x).flipped()

  if a.size > 0 { factors_flip(a[..a.size - 1], b[..b.size - 1], x) }
}

proof fn is_flipped(p: Product, flipped: Product, x: Value) {
  require are_negated(p.factors, flipped.factors),
    flipped.constant.value().is_inverse_of(p.constant.value())
  claim p.at(x).flipped().cancels_to(flipped.at(x))

  (c, inverse, rest, one) =
    (p.constant.value(), flipped.constant.value(), factors_at(p.factors, x), Value.of(1))
  factors_flip(p.factors, flipped.factors, x)
  value.differ_by(
    inverse.times(rest.bottom).times(c),
    one.times(rest.bottom),
    inverse.times(c).minus(one).times(rest.bottom),
  )
  value.identity(c.times(rest.top), one.times(rest.top).times(c))
}

proof fn is_taken_out(
  a: Quotient,
  common: Quotient,
  scale: Quotient,
  rest: Quotient,
  number: Value,
) {
  require common.is_defined(), common.flipped().cancels_to(scale), a.times(scale).cancels_to(rest)
  require rest.top.is_same(number), rest.bottom.is_same(Value.of(1))
  claim a.comes_to(common.times(Quotient.of(number)))

  quotient.cancel_in_product(common.flipped(), scale, a)
  quotient.cancel_twice(a.times(common.flipped()), a.times(scale), rest)
  quotient.take_out(a, common, rest, number)
}

proof fn is_added(a: Quotient, b: Quotient, common: Quotient, u: Value, v: Value, sum: Quotient) {
  spec (first, second) = (common.times(Quotient.of(u)), common.times(Quotient.of(v)))
  spec gathered = common.times(Quotient.of(u.plus(v)))

  require a.comes_to(first), b.comes_to(second), gathered.comes_to(sum)

  claim a.plus(b).comes_to(sum)

  quotient.in_sum(a, b, first, second)
  quotient.distribute(common, u, v)
  quotient.chain(a.plus(b), first.plus(second), gathered)
}

// p and q are `common` times `left` and `right`.
proof fn sum_of_the_rest(
  p: Product,
  q: Product,
  common: Product,
  scale: Product,
  first: Product,
  second: Product,
  left: Polynomial,
  right: Polynomial,
) {
  require common.is_defined_with(p, q)
  require every x: Value { common.at(x).flipped().cancels_to(scale.at(x)) }
  require every x: Value { p.at(x).times(scale.at(x)).cancels_to(first.at(x)) }
  require every x: Value { q.at(x).times(scale.at(x)).cancels_to(second.at(x)) }
  require first.expands_to(left), second.expands_to(right)
  claim every sum: Product, x: Value {
    if sum.gives(x, common.at(x).times(Quotient.of(left.at(x).plus(right.at(x))))) {
      sum.gives(x, p.at(x).plus(q.at(x)))
    }
  } by {
    if p.at(x).is_defined() and q.at(x).is_defined() {
      is_taken_out(p.at(x), common.at(x), scale.at(x), first.at(x), left.at(x))
      is_taken_out(q.at(x), common.at(x), scale.at(x), second.at(x), right.at(x))
      is_added(p.at(x), q.at(x), common.at(x), left.at(x), right.at(x), sum.at(x))
    }
  }
}

// Whether it's defined wherever both the others are.
spec fn Product.is_defined_with(self, p: Product, q: Product) -> Bool {
  every x: Value {
    if p.at(x).is_defined() and q.at(x).is_defined() { @at(x).is_defined() }
  }
}

proof fn stays_defined(
  before: Product,
  after: Product,
  p: Product,
  q: Product,
  piece: Polynomial,
  exponent: Int,
) {
  require before.is_defined_with(p, q), after.is_times(before, piece, exponent)
  require every x: Value {
    if exponent < 0 and p.at(x).is_defined() and q.at(x).is_defined() { piece.at(x).sign() != 0 }
  }

  claim after.is_defined_with(p, q)

  prove every x: Value {
    if p.at(x).is_defined() and q.at(x).is_defined() { after.at(x).is_defined() }
  } by {
    value.sign_of_power(piece.at(x), -exponent)
    quotient.canceling_keeps_value(
      before.at(x).times(signed_power(piece.at(x), exponent)),
      after.at(x),
    )
  }
}

pub proof fn signs_of_factors(factors: [Factor], x: Value) {
  claim factors_at(factors, x).is_defined()
    == every factor in factors { factor.exponent >= 0 or factor.piece.at(x).sign() != 0 }
  claim (factors_at(factors, x).top.sign() != 0)
    == every factor in factors { factor.exponent <= 0 or factor.piece.at(x).sign() != 0 }

  if factors.last() is some(last) {
    signs_of_factors(factors[..factors.size - 1], x)
    value.sign_of_power(last.piece.at(x), last.exponent)
  }
}

spec fn is_expanded_up_to(whole: Polynomial, p: Product, done: Int) -> Bool {
  every x: Value {
    whole.at(x).is_same(p.first_factors_at(done, x).top)
      and p.first_factors_at(done, x).bottom.is_same(Value.of(1))
  }
}

proof fn constant_expanded(whole: Polynomial, p: Product) {
  require every x: Value { whole.at(x).is_same(polynomial.terms_at([p.constant], 1, x)) }
  claim is_expanded_up_to(whole, p, 0)

  (c, one) = (p.constant.value(), Value.of(1))
  value.identity(Value.of(0).plus(c.times(one)), c.times(one))
  value.identity(one.times(one), one)
}

proof fn no_power_yet(whole: Polynomial, piece: Polynomial) {
  claim every x: Value { whole.at(x).is_same(whole.at(x).times(piece.at(x).power(0))) } by {
    value.identity(whole.at(x), whole.at(x).times(Value.of(1)))
  }
}

proof fn one_more_power(
  start: Polynomial,
  before: Polynomial,
  after: Polynomial,
  piece: Polynomial,
  n: Int,
) {
  require n >= 0,
    every x: Value {
      before.at(x).is_same(start.at(x).times(piece.at(x).power(n)))
    }

  require every x: Value { after.at(x).is_same(before.at(x).times(piece.at(x))) }
  claim every x: Value {
    after.at(x).is_same(start.at(x).times(piece.at(x).power(n + 1)))
  } by {
    (s, b, power) = (start.at(x), piece.at(x), piece.at(x).power(n))
    value.differ_by(
      before.at(x).times(b),
      s.times(power.times(b)),
      before.at(x).minus(s.times(power)).times(b),
    )
  }
}

proof fn one_more_expanded(before: Polynomial, after: Polynomial, p: Product, done: Int) {
  require 0 <= done < p.factors.size,
    p.factors[done].exponent > 0,
    is_expanded_up_to(before, p, done)
  require every x: Value {
    after.at(x).is_same(before.at(x).times(p.factors[done].at(x).top))
  }

  claim is_expanded_up_to(after, p, done + 1)

  (c, one) = (p.constant.value(), Value.of(1))
  prove every x: Value {
    after.at(x).is_same(p.first_factors_at(done + 1, x).top)
      and p.first_factors_at(done + 1, x).bottom.is_same(one)
  } by {
    (rest, next) = (factors_at(p.factors[..done], x), p.factors[done].at(x).top)
    value.differ_by(
      before.at(x).times(next),
      c.times(rest.top.times(next)),
      before.at(x).minus(c.times(rest.top)).times(next),
    )
    value.identity(one.times(rest.bottom.times(one)), one.times(rest.bottom))
  }
}

// Whatever gives the first factors times the next gives one factor more.
proof fn first_factors_grow(p: Product, done: Int) {
  require 0 <= done < p.factors.size
  claim every after: Product, x: Value {
    if after.gives(x, p.first_factors_at(done, x).times(p.factors[done].at(x))) {
      after.gives(x, p.first_factors_at(done + 1, x))
    }
  } by {
    next_factor(p, done, x)
    quotient.chain(
      p.first_factors_at(done + 1, x),
      p.first_factors_at(done, x).times(p.factors[done].at(x)),
      after.at(x),
    )
  }
}

proof fn is_signed_power(base: Value, n: Int, parts: Quotient, power: Quotient, signed: Quotient) {
  require Quotient.of(base).comes_to(parts), parts.raised(n.abs()).comes_to(power)
  require if n < 0 { power.flipped().cancels_to(signed) } else { power == signed }
  claim signed_power(base, n).comes_to(signed)

  (plain, raised) = (Quotient.of(base.power(n.abs())), Quotient.of(base).raised(n.abs()))
  value.power_of_one(n.abs())
  quotient.same_parts(plain, raised)
  quotient.in_raised(Quotient.of(base), parts, n.abs())
  quotient.chain(plain, raised, parts.raised(n.abs()))
  quotient.chain(plain, parts.raised(n.abs()), power)
  if n < 0 {
    quotient.in_flipped(plain, power)
    quotient.canceling_keeps_value(power.flipped(), signed)
  }
}

proof fn power_of_parts(factor: Factor, parts: Product, power: Product) {
  require every x: Value { parts.gives(x, Quotient.of(factor.piece.at(x))) }
  require every x: Value { power.gives(x, parts.at(x).raised(factor.exponent.abs())) }
  claim every signed: Product, x: Value {
    if (if factor.exponent < 0 {
      power.at(x).flipped().cancels_to(signed.at(x))
    } else {
      signed == power
    }) {
      signed.gives(x, factor.at(x))
    }
  } by {
    is_signed_power(factor.piece.at(x), factor.exponent, parts.at(x), power.at(x), signed.at(x))
  }
}

proof fn one_more_sign(p: Product, done: Int, x: Value) {
  require 0 <= done < p.factors.size

  spec (factor, before) = (p.factors[done], p.first_factors_at(done, x))
  claim p.first_factors_at(done + 1, x).sign()
    == before.top.times(before.bottom).times(factor.piece.at(x).power(factor.exponent.abs())).sign()

  next_factor(p, done, x)
}

pub proof fn same_signs(factors: [Factor], x: Value, y: Value) {
  require every factor in factors { factor.piece.at(x).sign() == factor.piece.at(y).sign() }
  claim factors_at(factors, x).top.sign() == factors_at(factors, y).top.sign()
  claim factors_at(factors, x).bottom.sign() == factors_at(factors, y).bottom.sign()

  if factors.last() is some(last) {
    same_signs(factors[..factors.size - 1], x, y)
    value.sign_of_power(last.piece.at(x), last.exponent)
  }
}
