// Why arithmetic on coefficients is arithmetic on the polynomial's values.
part of polynomial

// Whether `short` is `long` without some zeros at its end.
spec fn is_trimmed(short: [Real], long: [Real]) -> Bool {
  short.size <= long.size
    and (every i in 0..short.size { short[i] == long[i] })
    and every i in short.size..long.size { long[i].value().sign() == 0 }
}

proof fn trimming_keeps_value(short: [Real], long: [Real], x: Value) {
  require is_trimmed(short, long)
  claim terms_at(short, short.size, x).is_same(terms_at(long, long.size, x))

  zeros_add_nothing(long, short.size, long.size, x)
}

proof fn same_terms(a: [Real], b: [Real], count: Int, x: Value) {
  require every i in 0..count { value_of(a, i) == value_of(b, i) }
  claim terms_at(a, count, x) == terms_at(b, count, x)

  if count > 0 { same_terms(a, b, count - 1, x) }
}

proof fn zeros_add_nothing(a: [Real], from: Int, count: Int, x: Value) {
  require 0 <= from <= count, every i in from..count { value_of(a, i).sign() == 0 }
  claim terms_at(a, count, x).is_same(terms_at(a, from, x))

  if count > from {
    zeros_add_nothing(a, from, count - 1, x)
    (rest, term) = (terms_at(a, count - 1, x), value_of(a, count - 1).times(x.power(count - 1)))
    value.differ_by(rest.plus(term), rest, term)
  }
}

// Horner's rule, for the coefficients from `power` on.
spec fn nested_at(a: [Real], power: Int, x: Value) -> Value {
  decreases a.size - power

  if power < 0 or power >= a.size { return Value.of(0) }
  nested_at(a, power + 1, x).times(x).plus(a[power].value())
}

proof fn nesting_keeps_value(a: [Real], power: Int, x: Value) {
  require 0 <= power <= a.size
  decreases a.size - power

  spec split = terms_at(a, power, x).plus(nested_at(a, power, x).times(x.power(power)))
  claim split.is_same(terms_at(a, a.size, x))
  claim power > 0 or nested_at(a, 0, x).is_same(split)

  (low, high, shift) = (terms_at(a, power, x), nested_at(a, power + 1, x), x.power(power))
  if power < a.size {
    nesting_keeps_value(a, power + 1, x)
    c = a[power].value()
    value.identity(
      low.plus(high.times(x).plus(c).times(shift)),
      low.plus(c.times(shift)).plus(high.times(shift.times(x))),
    )
  } else {
    value.identity(low.plus(Value.of(0).times(shift)), low)
  }

  value.identity(nested_at(a, 0, x), Value.of(0).plus(nested_at(a, 0, x).times(Value.of(1))))
}

// The values of polynomials of low degree, written out.
pub proof fn written_out(p: Polynomial, x: Value) {
  claim if p.coefficients is [a] { p.at(x).is_same(a.value()) }
  claim if p.coefficients is [b, a] { p.at(x).is_same(a.value().times(x).plus(b.value())) }
  claim if p.coefficients is [c, b, a] {
    p.at(x).is_same(a.value().times(x).plus(b.value()).times(x).plus(c.value()))
  }

  nesting_keeps_value(p.coefficients, 0, x)
  if p.coefficients.size > 0 {
    last = p.coefficients[p.coefficients.size - 1].value()
    top = Value.of(0).times(x).plus(last)
    prove nested_at(p.coefficients, p.coefficients.size - 1, x) == top
    value.identity(top, last)
    if p.coefficients is [b, _] {
      value.identity(top.times(x).plus(b.value()), last.times(x).plus(b.value()))
    }

    if p.coefficients is [c, b, _] {
      prove nested_at(p.coefficients, 1, x) == top.times(x).plus(b.value())
      value.identity(
        top.times(x).plus(b.value()).times(x).plus(c.value()),
        last.times(x).plus(b.value()).times(x).plus(c.value()),
      )
    }
  }
}

proof fn is_variable(p: Polynomial, x: Value) {
  require p.coefficients is [b, a] and b.value().sign() == 0 and a.value().is_same(Value.of(1))
  claim p.at(x).is_same(x)

  written_out(p, x)
  (b, a) = (p.coefficients[0].value(), p.coefficients[1].value())
  value.differ_by(a.times(x).plus(b), x, a.minus(Value.of(1)).times(x).plus(b))
}

proof fn scale_by_terms(scaled: [Real], a: [Real], scale: Value, count: Int, x: Value) {
  require every i in 0..count { value_of(scaled, i).is_same(value_of(a, i).times(scale)) }
  claim terms_at(scaled, count, x).is_same(terms_at(a, count, x).times(scale))

  if count > 0 {
    scale_by_terms(scaled, a, scale, count - 1, x)
    (p, q, shift) = (terms_at(scaled, count - 1, x), terms_at(a, count - 1, x), x.power(count - 1))
    (c, d) = (value_of(scaled, count - 1), value_of(a, count - 1))
    value.differ_by(
      p.plus(c.times(shift)),
      q.plus(d.times(shift)).times(scale),
      p.minus(q.times(scale)).plus(c.minus(d.times(scale)).times(shift)),
    )
  }
}

proof fn is_scaled(p: Polynomial, q: Polynomial, scale: Value) {
  require p.leading_value().is_same(q.leading_value().times(scale))
  require every x: Value { p.at(x).is_same(q.at(x).times(scale)) }
  claim p.is_multiple_of(q)

  (a, b) = (p.leading_value(), q.leading_value())
  prove every x: Value { p.at(x).times(b).is_same(q.at(x).times(a)) } by {
    value.differ_by(
      p.at(x).times(b),
      q.at(x).times(a),
      p.at(x).minus(q.at(x).times(scale)).times(b).minus(a.minus(b.times(scale)).times(q.at(x))),
    )
  }
}

proof fn multiple_of_multiple(p: Polynomial, q: Polynomial, r: Polynomial) {
  require p.is_multiple_of(q), q.is_multiple_of(r), q.leading_value().sign() != 0
  claim p.is_multiple_of(r)

  (a, b, c) = (p.leading_value(), q.leading_value(), r.leading_value())
  prove every x: Value { p.at(x).times(c).is_same(r.at(x).times(a)) } by {
    value.rearrange(
      p.at(x).times(c).minus(r.at(x).times(a)).times(b),
      p.at(x)
        .times(b)
        .minus(q.at(x).times(a))
        .times(c)
        .plus(q.at(x).times(c).minus(r.at(x).times(b)).times(a)),
    )
  }
}

proof fn add_by_terms(sums: [Real], a: [Real], b: [Real], count: Int, x: Value) {
  require every i in 0..count {
    value_of(sums, i).is_same(value_of(a, i).plus(value_of(b, i)))
  }

  claim terms_at(sums, count, x).is_same(terms_at(a, count, x).plus(terms_at(b, count, x)))
  claim if count >= max(a.size, b.size) {
    terms_at(sums, count, x).is_same(terms_at(a, a.size, x).plus(terms_at(b, b.size, x)))
  }

  if count > 0 {
    add_by_terms(sums, a, b, count - 1, x)
    (s, p, q) = (terms_at(sums, count - 1, x), terms_at(a, count - 1, x), terms_at(b, count - 1, x))
    (c, d, e) = (value_of(sums, count - 1), value_of(a, count - 1), value_of(b, count - 1))
    shift = x.power(count - 1)
    value.differ_by(
      s.plus(c.times(shift)),
      p.plus(d.times(shift)).plus(q.plus(e.times(shift))),
      s.minus(p.plus(q)).plus(c.minus(d.plus(e)).times(shift)),
    )
  }

  if count >= max(a.size, b.size) {
    zeros_add_nothing(a, a.size, count, x)
    zeros_add_nothing(b, b.size, count, x)
    value.substitute(
      terms_at(a, count, x),
      terms_at(b, count, x),
      terms_at(a, a.size, x),
      terms_at(b, b.size, x),
    )
  }
}

// The first i terms of p times all of q, and its next term times the first j terms of q.
spec fn partial_product(p: Polynomial, q: Polynomial, i: Int, j: Int, x: Value) -> Value {
  term = value_of(p.coefficients, i).times(x.power(i))
  terms_at(p.coefficients, i, x).times(q.at(x)).plus(term.times(terms_at(q.coefficients, j, x)))
}

spec fn is_multiplied_up_to(product: [Real], p: Polynomial, q: Polynomial, i: Int, j: Int) -> Bool {
  opaque

  every x: Value {
    terms_at(product, product.size, x).is_same(partial_product(p, q, i, j, x))
  }
}

proof fn starts_at_zero(product: [Real], p: Polynomial, q: Polynomial) {
  require every zero in product { zero.value().sign() == 0 }
  claim is_multiplied_up_to(product, p, q, 0, 0)

  prove every x: Value {
    terms_at(product, product.size, x).is_same(partial_product(p, q, 0, 0, x))
  } by {
    zeros_add_nothing(product, 0, product.size, x)
  }
}

proof fn change_one_term(
  before: [Real],
  after: [Real],
  at: Int,
  change: Value,
  count: Int,
  x: Value,
) {
  require 0 <= at < count, value_of(after, at).is_same(value_of(before, at).plus(change))
  require every i in 0..count { i == at or value_of(after, i) == value_of(before, i) }
  claim terms_at(after, count, x)
    .is_same(terms_at(before, count, x).plus(change.times(x.power(at))))

  (p, q, shift) =
    (terms_at(after, count - 1, x), terms_at(before, count - 1, x), x.power(count - 1))
  (c, d, extra) =
    (value_of(after, count - 1), value_of(before, count - 1), change.times(x.power(at)))
  if at == count - 1 {
    same_terms(after, before, at, x)
    value.differ_by(
      q.plus(c.times(shift)),
      q.plus(d.times(shift)).plus(change.times(shift)),
      c.minus(d.plus(change)).times(shift),
    )
  } else {
    change_one_term(before, after, at, change, count - 1, x)
    value.differ_by(
      p.plus(d.times(shift)),
      q.plus(d.times(shift)).plus(extra),
      p.minus(q.plus(extra)),
    )
  }
}

proof fn one_more_term(
  before: [Real],
  after: [Real],
  p: Polynomial,
  q: Polynomial,
  i: Int,
  j: Int,
) {
  spec change = value_of(p.coefficients, i).times(value_of(q.coefficients, j))

  require i >= 0, j >= 0, i + j < before.size == after.size, is_multiplied_up_to(before, p, q, i, j)
  require after[i + j].value().is_same(before[i + j].value().plus(change))
  require every k in 0..after.size { k == i + j or after[k] == before[k] }

  claim is_multiplied_up_to(after, p, q, i, j + 1)

  prove every x: Value {
    terms_at(after, after.size, x).is_same(partial_product(p, q, i, j + 1, x))
  } by {
    change_one_term(before, after, i + j, change, after.size, x)
    value.exponents_add(x, i, j)
    (done, shift) = (terms_at(before, before.size, x), x.power(i + j))
    (a, b) = (value_of(p.coefficients, i), value_of(q.coefficients, j))
    next_term(
      done,
      terms_at(p.coefficients, i, x).times(q.at(x)),
      terms_at(q.coefficients, j, x),
      a,
      b,
      x.power(i),
      x.power(j),
      shift,
    )
  }
}

proof fn next_term(
  done: Value,
  rows: Value,
  row: Value,
  a: Value,
  b: Value,
  u: Value,
  v: Value,
  shift: Value,
) {
  require done.is_same(rows.plus(a.times(u).times(row))), u.times(v).is_same(shift)
  claim done.plus(a.times(b).times(shift))
    .is_same(rows.plus(a.times(u).times(row.plus(b.times(v)))))

  value.differ_by(
    done.plus(a.times(b).times(shift)),
    rows.plus(a.times(u).times(row.plus(b.times(v)))),
    done.minus(rows.plus(a.times(u).times(row))).minus(a.times(b).times(u.times(v).minus(shift))),
  )
}

proof fn one_more_row(product: [Real], p: Polynomial, q: Polynomial, i: Int) {
  require i >= 0, is_multiplied_up_to(product, p, q, i, q.coefficients.size)
  claim is_multiplied_up_to(product, p, q, i + 1, 0)

  prove every x: Value {
    partial_product(p, q, i, q.coefficients.size, x).is_same(partial_product(p, q, i + 1, 0, x))
  } by {
    (rows, term) = (terms_at(p.coefficients, i, x), value_of(p.coefficients, i).times(x.power(i)))
    next = value_of(p.coefficients, i + 1).times(x.power(i + 1))
    value.identity(
      rows.times(q.at(x)).plus(term.times(q.at(x))),
      rows.plus(term).times(q.at(x)).plus(next.times(Value.of(0))),
    )
  }
}

proof fn all_rows(product: [Real], p: Polynomial, q: Polynomial) {
  require is_multiplied_up_to(product, p, q, p.coefficients.size, 0)
  claim every x: Value {
    terms_at(product, product.size, x).is_same(p.at(x).times(q.at(x)))
  } by {
    term = Value.of(0).times(x.power(p.coefficients.size))
    value.identity(p.at(x).times(q.at(x)).plus(term.times(Value.of(0))), p.at(x).times(q.at(x)))
    prove partial_product(p, q, p.coefficients.size, 0, x).is_same(p.at(x).times(q.at(x)))
  }
}
