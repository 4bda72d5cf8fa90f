// Why a quotient can be replaced by one that it comes to.
part of quotient

spec fn cross(a: Quotient, b: Quotient) -> Value {
  a.top.times(b.bottom).minus(b.top.times(a.bottom))
}

pub proof fn chain(a: Quotient, b: Quotient, c: Quotient) {
  claim if a.comes_to(b) and b.comes_to(c) { a.comes_to(c) }

  value.rearrange(
    cross(a, c).times(b.bottom),
    cross(a, b).times(c.bottom).plus(cross(b, c).times(a.bottom)),
  )
}

pub proof fn same_sign(a: Quotient, b: Quotient) {
  claim if a.is_defined() and a.comes_to(b) { a.sign() == b.sign() }
}

pub proof fn in_sum(a: Quotient, b: Quotient, c: Quotient, d: Quotient) {
  claim if a.comes_to(c) and b.comes_to(d) { a.plus(b).comes_to(c.plus(d)) }

  value.rearrange(
    cross(a.plus(b), c.plus(d)),
    cross(a, c).times(b.bottom).times(d.bottom).plus(cross(b, d).times(a.bottom).times(c.bottom)),
  )
}

pub proof fn in_product(a: Quotient, b: Quotient, c: Quotient, d: Quotient) {
  claim if a.comes_to(c) and b.comes_to(d) { a.times(b).comes_to(c.times(d)) }

  value.rearrange(
    cross(a.times(b), c.times(d)),
    cross(a, c).times(b.top).times(d.bottom).plus(cross(b, d).times(c.top).times(a.bottom)),
  )
}

pub proof fn in_reciprocal(a: Quotient, b: Quotient) {
  claim if a.comes_to(b) { a.reciprocal().comes_to(b.flipped()) }

  value.rearrange(cross(a.reciprocal(), b.flipped()), cross(a, b).times(a.bottom).neg())
}

pub proof fn in_power(a: Quotient, b: Quotient, n: Int) {
  require a.comes_to(b)
  claim a.power(n).comes_to(b.raised(n))

  if n > 0 {
    in_power(a, b, n - 1)
    in_product(a.power(n - 1), a, b.raised(n - 1), b)
  } else {
    value.identity(a.bottom.times(Value.of(1)), Value.of(1).times(a.bottom))
  }
}

// If its bottom is 1, a quotient is its top.
pub proof fn over_one(a: Quotient, b: Quotient) {
  claim if a.is_defined() and a.comes_to(b) and b.bottom.is_same(Value.of(1)) {
    every number: Value {
      if number.is_same(b.top) { a.has_value(number) }
    }
  }

  prove every number: Value {
    if number.is_same(b.top) and b.bottom.is_same(Value.of(1)) {
      b.comes_to(Quotient.of(number)) and (not a.comes_to(b) or a.comes_to(Quotient.of(number)))
    }
  } by {
    value.rearrange(
      cross(b, Quotient.of(number)),
      b.top.minus(number).minus(number.times(b.bottom.minus(Value.of(1)))),
    )
    chain(a, b, Quotient.of(number))
  }
}

pub proof fn value_of_sum(a: Quotient, b: Quotient, u: Value, v: Value, sum: Value) {
  require a.has_value(u), b.has_value(v), sum.is_same(u.plus(v))
  claim a.plus(b).has_value(sum)

  (p, q) = (Quotient.of(u), Quotient.of(v))
  in_sum(a, b, p, q)
  value.identity(p.plus(q).top, u.plus(v))
  value.identity(p.plus(q).bottom, Value.of(1))
  over_one(a.plus(b), p.plus(q))
}

pub proof fn value_of_product(a: Quotient, b: Quotient, u: Value, v: Value, product: Value) {
  require a.has_value(u), b.has_value(v), product.is_same(u.times(v))
  claim a.times(b).has_value(product)

  (p, q) = (Quotient.of(u), Quotient.of(v))
  in_product(a, b, p, q)
  value.identity(p.times(q).bottom, Value.of(1))
  over_one(a.times(b), p.times(q))
}

pub proof fn value_of_power(a: Quotient, u: Value, n: Int, power: Value) {
  require a.has_value(u), power.is_same(u.power(n))
  claim a.power(n).has_value(power)

  in_power(a, Quotient.of(u), n)
  value.power_of_one(n)
  over_one(a.power(n), Quotient { top: u.power(n), bottom: Value.of(1).power(n) })
}

pub proof fn value_of_reciprocal(a: Quotient, u: Value, inverse: Value) {
  require a.has_value(u), inverse.is_inverse_of(u)
  claim a.reciprocal().has_value(inverse)

  flipped = Quotient { top: Value.of(1), bottom: u }
  in_reciprocal(a, Quotient.of(u))
  value.identity(Value.of(1).times(Value.of(1)), Value.of(1))
  chain(a.reciprocal(), flipped, Quotient.of(inverse))
}

pub proof fn value_of_abs(a: Quotient, u: Value, size: Value) {
  require a.has_value(u), size.is_same(u.abs())
  claim a.abs().has_value(size)

  over_one(a, Quotient.of(u))
  if u.sign() < 0 {
    value_of_product(Quotient.of(Value.of(-1)), a, Value.of(-1), u, size)
  }
}

pub proof fn sign_of_difference(a: Quotient, b: Quotient, u: Value, v: Value) {
  require a.has_value(u), b.has_value(v)
  claim a.minus(b).sign() == u.compare(v)

  value_of_product(Quotient.of(Value.of(-1)), b, Value.of(-1), v, v.neg())
  value_of_sum(a, b.neg(), u, v.neg(), u.minus(v))
}

spec fn Quotient.is_scaled(self, other: Quotient, common: Value) -> Bool {
  @top.is_same(other.top.times(common)) and @bottom.is_same(other.bottom.times(common))
}

pub proof fn same_parts(a: Quotient, b: Quotient) {
  require a.top.is_same(b.top), a.bottom.is_same(b.bottom)
  claim a.cancels_to(b), a.comes_to(b)

  value.identity(b.top, b.top.times(Value.of(1)))
  value.identity(b.bottom, b.bottom.times(Value.of(1)))
  canceling_keeps_value(a, b)
}

pub proof fn rearrange(a: Quotient, b: Quotient) {
  require a.top.is_rearranged(b.top), a.bottom.is_rearranged(b.bottom)
  claim a.cancels_to(b), a.comes_to(b)

  value.identity(a.top, b.top)
  same_parts(a, b)
}

pub proof fn canceling_keeps_value(a: Quotient, b: Quotient) {
  require a.cancels_to(b)
  claim a.comes_to(b), cross(a, b).sign() == 0

  prove every c: Value {
    if a.is_scaled(b, c) { a.comes_to(b) and cross(a, b).sign() == 0 }
  } by {
    value.rearrange(
      cross(a, b),
      a.top.minus(b.top.times(c))
        .times(b.bottom)
        .minus(a.bottom.minus(b.bottom.times(c)).times(b.top)),
    )
  }
}

pub proof fn cancel_twice(a: Quotient, b: Quotient, c: Quotient) {
  require a.cancels_to(b), b.cancels_to(c)
  claim a.cancels_to(c)

  prove every p: Value, q: Value {
    if a.is_scaled(b, p) and b.is_scaled(c, q) { a.cancels_to(c) }
  } by {
    value.differ_by(b.top.times(p), c.top.times(q.times(p)), b.top.minus(c.top.times(q)).times(p))
    value.differ_by(
      b.bottom.times(p),
      c.bottom.times(q.times(p)),
      b.bottom.minus(c.bottom.times(q)).times(p),
    )
  }
}

pub proof fn cancel_in_product(a: Quotient, b: Quotient, c: Quotient) {
  require a.cancels_to(b)
  claim a.times(c).cancels_to(b.times(c)), c.times(a).cancels_to(c.times(b))

  prove every p: Value {
    if a.is_scaled(b, p) { a.times(c).cancels_to(b.times(c)) }
  } by {
    value.differ_by(
      a.top.times(c.top),
      b.top.times(c.top).times(p),
      a.top.minus(b.top.times(p)).times(c.top),
    )
    value.differ_by(
      a.bottom.times(c.bottom),
      b.bottom.times(c.bottom).times(p),
      a.bottom.minus(b.bottom.times(p)).times(c.bottom),
    )
  }

  rearrange(c.times(a), a.times(c))
  rearrange(b.times(c), c.times(b))
  cancel_twice(c.times(a), a.times(c), b.times(c))
}

// If a * b cancels to c, so does the product of `start`, a and b to that of `start` and c.
pub proof fn cancel_last_two(start: Quotient, a: Quotient, b: Quotient, c: Quotient) {
  require a.times(b).cancels_to(c)
  claim start.times(a).times(b).cancels_to(start.times(c))

  rearrange(start.times(a).times(b), start.times(a.times(b)))
  cancel_in_product(a.times(b), c, start)
  cancel_twice(start.times(a).times(b), start.times(a.times(b)), start.times(c))
}

pub proof fn in_raised(a: Quotient, b: Quotient, n: Int) {
  require a.is_defined(), a.comes_to(b)
  claim a.raised(n).comes_to(b.raised(n)), a.raised(n).is_defined()

  if n > 0 {
    in_raised(a, b, n - 1)
    in_product(a.raised(n - 1), a, b.raised(n - 1), b)
  }
}

// What's left of a once `common` is divided out, even where that's zero.
pub proof fn take_out(a: Quotient, common: Quotient, rest: Quotient, number: Value) {
  require a.times(common.flipped()).cancels_to(rest), common.is_defined()
  require rest.top.is_same(number), rest.bottom.is_same(Value.of(1))
  claim a.comes_to(common.times(Quotient.of(number)))

  divided = a.times(common.flipped())
  canceling_keeps_value(divided, rest)
  value.rearrange(
    cross(a, common.times(Quotient.of(number))),
    cross(divided, rest)
      .minus(divided.top.times(rest.bottom.minus(Value.of(1))))
      .plus(rest.top.minus(number).times(divided.bottom)),
  )
}

pub proof fn distribute(common: Quotient, u: Value, v: Value) {
  spec (first, second) = (common.times(Quotient.of(u)), common.times(Quotient.of(v)))
  claim first.plus(second).comes_to(common.times(Quotient.of(u.plus(v))))

  value.rearrange(cross(first.plus(second), common.times(Quotient.of(u.plus(v)))), Value.of(0))
}

pub proof fn add_zero(a: Quotient, zero: Quotient) {
  claim if zero.top.sign() == 0 { a.plus(zero).comes_to(a) and zero.plus(a).comes_to(a) }

  value.rearrange(cross(a.plus(zero), a), zero.top.times(a.bottom.squared()))
  value.rearrange(cross(zero.plus(a), a), zero.top.times(a.bottom.squared()))
}

pub proof fn in_flipped(a: Quotient, b: Quotient) {
  require a.is_defined(), a.comes_to(b)
  claim a.flipped().comes_to(b.flipped())

  value.rearrange(cross(a.flipped(), b.flipped()), cross(a, b).neg())
}

pub proof fn abs_by_side(a: Quotient, side: Int) {
  require side == 1 or side == -1
  claim if a.sign() != -side { a.abs().comes_to(a.times(Quotient.of(Value.of(side)))) }

  signed = a.times(Quotient.of(Value.of(side)))
  value.rearrange(cross(a, signed), a.top.times(a.bottom).times(Value.of(1 - side)))
  value.rearrange(cross(a.neg(), signed), a.top.times(a.bottom).times(Value.of(-1 - side)))
}
