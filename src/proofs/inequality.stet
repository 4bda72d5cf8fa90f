// Why substitution gives what an expression means.
part of inequality

proof fn stays_undefined(parts: [Expression], at: Int, count: Int, x: Value) {
  require 0 <= at < count <= parts.size, not parts[at].at(x).is_defined()
  claim not sum_at(parts, count, x).is_defined(), not product_at(parts, count, x).is_defined()

  if at < count - 1 { stays_undefined(parts, at, count - 1, x) }
}

pub proof fn undefined_if_a_part_is(expression: Expression, x: Value) {
  claim if expression is :sum(parts) | :product(parts) and expression.at(x).is_defined() {
    every part in parts { part.at(x).is_defined() }
  }

  if expression is :sum(parts) | :product(parts) {
    prove every at, part in parts {
      part.at(x).is_defined() or not expression.at(x).is_defined()
    } by {
      stays_undefined(parts, at, parts.size, x)
    }
  }
}

proof fn value_from_inside(expression: Expression, x: Value, number: Value) {
  claim every inner: Value {
    if is_one_step(expression, x, inner, number) { expression.at(x).has_value(number) }
  } by {
    if expression is :power(base, n) { quotient.value_of_power(base.at(x), inner, n, number) }
    if expression is :reciprocal(below, _) {
      quotient.value_of_reciprocal(below.at(x), inner, number)
    }

    if expression is :absolute(inside, _) { quotient.value_of_abs(inside.at(x), inner, number) }
  }
}

spec fn is_one_step(expression: Expression, x: Value, inner: Value, number: Value) -> Bool {
  match expression {
    :power(base, n) => base.at(x).has_value(inner) and number.is_same(inner.power(n))
    :reciprocal(below, _) => below.at(x).has_value(inner) and number.is_inverse_of(inner)
    :absolute(inside, _) => inside.at(x).has_value(inner) and number.is_same(inner.abs())
    else => false
  }
}
