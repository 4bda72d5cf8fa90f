// Why substitution gives what an expression means.
part of inequality

proof fn stays_undefined(parts: [Expression], at: Int, count: Int, x: Value) {
  require 0 <= at < count <= parts.size, not parts[at].at(x).is_defined()
  claim not sum_at(parts, count, x).is_defined(), not product_at(parts, count, x).is_defined()

  if at < count - 1 { stays_undefined(parts, at, count - 1, x) }
}

pub proof fn undefined_if_a_part_is(expression: Expression, x: Value) {
  claim if expression is :sum(parts) | :product(parts) and expression.at(x).is_defined() {
    every part in parts { part.at(x).is_defined() }
  }

  if expression is :sum(parts) | :product(parts) {
    prove every at, part in parts {
      part.at(x).is_defined() or not expression.at(x).is_defined()
    } by {
      stays_undefined(parts, at, parts.size, x)
    }
  }
}

proof fn value_from_inside(expression: Expression, x: Value, number: Value) {
  claim every inner: Value {
    if is_one_step(expression, x, inner, number) { expression.at(x).has_value(number) }
  } by {
    if expression is :power(base, n) { quotient.value_of_power(base.at(x), inner, n, number) }
    if expression is :reciprocal(below, _) {
      quotient.value_of_reciprocal(below.at(x), inner, number)
    }

    if expression is :absolute(inside, _) { quotient.value_of_abs(inside.at(x), inner, number) }
  }
}

spec fn is_one_step(expression: Expression, x: Value, inner: Value, number: Value) -> Bool {
  match expression {
    :power(base, n) => base.at(x).has_value(inner) and number.is_same(inner.power(n))
    :reciprocal(below, _) => below.at(x).has_value(inner) and number.is_inverse_of(inner)
    :absolute(inside, _) => inside.at(x).has_value(inner) and number.is_same(inner.abs())
    else => false
  }
}

proof fn is_difference(comparison: Comparison, difference: Expression, x: Value) {
  require difference is :sum([left, :product([:number(scale), right])])
    and left == comparison.left.expression
    and right == comparison.right.expression
    and scale.stands_for(Value.of(-1))
  claim comparison.difference_at(x).is_same(difference.at(x))

  if difference is :sum(terms)
      and terms is [left, :product(factors)]
      and factors is [:number(scale), right] {
    (zero, one, a, b) =
      (Quotient.of(Value.of(0)), Quotient.of(Value.of(1)), left.at(x), right.at(x))
    negated = one.times(Quotient.of(scale.value())).times(b)
    prove product_at(factors, 1, x) == one.times(Quotient.of(scale.value()))
    prove terms[1].at(x) == negated
    prove sum_at(terms, 1, x) == zero.plus(a)
    prove difference.at(x) == zero.plus(a).plus(negated)
    value.differ_by(
      zero.plus(a).plus(negated).top,
      a.minus(b).top,
      scale.value().minus(Value.of(-1)).times(b.top).times(a.bottom),
    )
    value.identity(zero.plus(a).plus(negated).bottom, a.minus(b).bottom)
    quotient.same_parts(a.minus(b), zero.plus(a).plus(negated))
  }
}

proof fn stays_defined(parts: [Expression], count: Int, x: Value) {
  require every part in parts { part.at(x).is_defined() }
  claim sum_at(parts, count, x).is_defined(), product_at(parts, count, x).is_defined()

  if count > 0 { stays_defined(parts, count - 1, x) }
}

proof fn only_division_is_undefined(expression: Expression, x: Value) {
  claim expression.at(x).is_defined() == not expression.divides_by_zero_at(x)

  if expression is :power(inner, _) | :absolute(inner, _) | :reciprocal(inner, _) {
    only_division_is_undefined(inner, x)
  }

  if expression is :sum(parts) | :product(parts) {
    prove every part in parts { part.at(x).is_defined() == not part.divides_by_zero_at(x) } by {
      only_division_is_undefined(part, x)
    }

    undefined_if_a_part_is(expression, x)
    if not expression.divides_by_zero_at(x) { stays_defined(parts, parts.size, x) }
  }
}

proof fn each_side_is_defined(problem: Inequality, x: Value) {
  claim every comparison in problem.comparisons {
    comparison.difference_at(x).is_defined()
      == not (comparison.left.expression.divides_by_zero_at(x)
        or comparison.right.expression.divides_by_zero_at(x))
  } by {
    only_division_is_undefined(comparison.left.expression, x)

    // The same goes for the other side.
    only_division_is_undefined(comparison.right.expression, x)
  }
}
