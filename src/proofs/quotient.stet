// Why a quotient can be replaced by one that it comes to.
part of quotient

spec fn cross(a: Quotient, b: Quotient) -> Value {
  a.top.times(b.bottom).minus(b.top.times(a.bottom))
}

pub proof fn comes_to_itself(a: Quotient) { claim a.comes_to(a) }

pub proof fn chain(a: Quotient, b: Quotient, c: Quotient) {
  claim if a.comes_to(b) and b.comes_to(c) { a.comes_to(c) }

  value.rearrange(
    cross(a, c).times(b.bottom),
    cross(a, b).times(c.bottom).plus(cross(b, c).times(a.bottom)),
  )
}

pub proof fn same_sign(a: Quotient, b: Quotient) {
  claim if a.is_defined() and a.comes_to(b) { a.sign() == b.sign() }
}

pub proof fn in_sum(a: Quotient, b: Quotient, c: Quotient, d: Quotient) {
  claim if a.comes_to(c) and b.comes_to(d) { a.plus(b).comes_to(c.plus(d)) }

  value.rearrange(
    cross(a.plus(b), c.plus(d)),
    cross(a, c).times(b.bottom).times(d.bottom).plus(cross(b, d).times(a.bottom).times(c.bottom)),
  )
}

pub proof fn in_product(a: Quotient, b: Quotient, c: Quotient, d: Quotient) {
  claim if a.comes_to(c) and b.comes_to(d) { a.times(b).comes_to(c.times(d)) }

  value.rearrange(
    cross(a.times(b), c.times(d)),
    cross(a, c).times(b.top).times(d.bottom).plus(cross(b, d).times(c.top).times(a.bottom)),
  )
}

pub proof fn in_reciprocal(a: Quotient, b: Quotient) {
  claim if a.comes_to(b) {
    a.reciprocal().comes_to(Quotient { top: b.bottom, bottom: b.top })
  }

  value.rearrange(
    cross(a.reciprocal(), Quotient { top: b.bottom, bottom: b.top }),
    cross(a, b).times(a.bottom).neg(),
  )
}

pub proof fn in_power(a: Quotient, b: Quotient, n: Int) {
  require a.comes_to(b)
  claim a.power(n).comes_to(Quotient { top: b.top.power(n), bottom: b.bottom.power(n) })

  if n > 0 {
    in_power(a, b, n - 1)
    in_product(
      a.power(n - 1),
      a,
      Quotient { top: b.top.power(n - 1), bottom: b.bottom.power(n - 1) },
      b,
    )
  } else {
    value.identity(a.bottom.times(Value.of(1)), Value.of(1).times(a.bottom))
  }
}

// If its bottom is 1, a quotient is its top.
pub proof fn over_one(a: Quotient, b: Quotient) {
  claim if a.is_defined() and a.comes_to(b) and b.bottom.is_same(Value.of(1)) {
    every number: Value {
      if number.is_same(b.top) { a.has_value(number) }
    }
  }

  prove every number: Value {
    if number.is_same(b.top) and b.bottom.is_same(Value.of(1)) {
      b.comes_to(Quotient.of(number)) and (not a.comes_to(b) or a.comes_to(Quotient.of(number)))
    }
  } by {
    value.rearrange(
      cross(b, Quotient.of(number)),
      b.top.minus(number).minus(number.times(b.bottom.minus(Value.of(1)))),
    )
    chain(a, b, Quotient.of(number))
  }
}

pub proof fn value_of_sum(a: Quotient, b: Quotient, u: Value, v: Value, sum: Value) {
  require a.has_value(u), b.has_value(v), sum.is_same(u.plus(v))
  claim a.plus(b).has_value(sum)

  (p, q) = (Quotient.of(u), Quotient.of(v))
  in_sum(a, b, p, q)
  value.identity(p.plus(q).top, u.plus(v))
  value.identity(p.plus(q).bottom, Value.of(1))
  over_one(a.plus(b), p.plus(q))
}

pub proof fn value_of_product(a: Quotient, b: Quotient, u: Value, v: Value, product: Value) {
  require a.has_value(u), b.has_value(v), product.is_same(u.times(v))
  claim a.times(b).has_value(product)

  (p, q) = (Quotient.of(u), Quotient.of(v))
  in_product(a, b, p, q)
  value.identity(p.times(q).bottom, Value.of(1))
  over_one(a.times(b), p.times(q))
}

pub proof fn value_of_power(a: Quotient, u: Value, n: Int, power: Value) {
  require a.has_value(u), power.is_same(u.power(n))
  claim a.power(n).has_value(power)

  in_power(a, Quotient.of(u), n)
  value.power_of_one(n)
  over_one(a.power(n), Quotient { top: u.power(n), bottom: Value.of(1).power(n) })
}

pub proof fn value_of_reciprocal(a: Quotient, u: Value, inverse: Value) {
  require a.has_value(u), inverse.is_inverse_of(u)
  claim a.reciprocal().has_value(inverse)

  flipped = Quotient { top: Value.of(1), bottom: u }
  in_reciprocal(a, Quotient.of(u))
  value.identity(Value.of(1).times(Value.of(1)), Value.of(1))
  chain(a.reciprocal(), flipped, Quotient.of(inverse))
}

pub proof fn value_of_abs(a: Quotient, u: Value, size: Value) {
  require a.has_value(u), size.is_same(u.abs())
  claim a.abs().has_value(size)

  over_one(a, Quotient.of(u))
  if u.sign() < 0 {
    value_of_product(Quotient.of(Value.of(-1)), a, Value.of(-1), u, size)
  }
}

pub proof fn sign_of_difference(a: Quotient, b: Quotient, u: Value, v: Value) {
  require a.has_value(u), b.has_value(v)
  claim a.minus(b).sign() == u.compare(v)

  value_of_product(Quotient.of(Value.of(-1)), b, Value.of(-1), v, v.neg())
  value_of_sum(a, b.neg(), u, v.neg(), u.minus(v))
}
