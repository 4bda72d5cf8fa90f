// Polynomials in one variable, with exact coefficients.
part proofs/polynomial

import ./fraction
import ./real { Real }
import ./sign { Sign }
import ./value { Value }

// The constant comes first, and the last coefficient isn't zero. So the polynomial 0 has none.
pub type Polynomial { pub readonly coefficients: List<Real> }
  claim @coefficients.is_empty() or @coefficients[@coefficients.size - 1].value().sign() != 0

// The polynomial's value at any real number.
pub spec fn Polynomial.at(self, x: Value) -> Value {
  terms_at(@coefficients, @coefficients.size, x)
}

// The sum of the terms below the power `count`.
pub spec fn terms_at(coefficients: [Real], count: Int, x: Value) -> Value {
  if count <= 0 { return Value.of(0) }
  terms_at(coefficients, count - 1, x)
    .plus(value_of(coefficients, count - 1).times(x.power(count - 1)))
}

pub spec fn value_of(coefficients: [Real], power: Int) -> Value {
  if 0 <= power < coefficients.size { coefficients[power].value() } else { Value.of(0) }
}

pub spec fn Polynomial.leading_value(self) -> Value {
  value_of(@coefficients, @coefficients.size - 1)
}

pub spec fn Polynomial.is_multiple_of(self, other: Polynomial) -> Bool {
  every x: Value {
    @at(x).times(other.leading_value()).is_same(other.at(x).times(@leading_value()))
  }
}

pub fn Polynomial.new(take coefficients: List<Real>) -> Polynomial {
  claim is_trimmed(result.coefficients, coefficients)
  claim every x: Value {
    result.at(x).is_same(terms_at(coefficients, coefficients.size, x))
  } by {
    trimming_keeps_value(result.coefficients, coefficients, x)
  }

  while coefficients.last() is some(last) and last.is_zero() { _ = coefficients.pop() }

  Polynomial { coefficients }
}

// The polynomial x.
pub fn Polynomial.variable() -> Polynomial {
  claim every x: Value { result.at(x).is_same(x) } by { is_variable(result, x) }

  Polynomial { coefficients: [Real.of(0), Real.of(1)] }
}

// The degree of 0 is -1.
pub fn Polynomial.degree(self) -> Int { @coefficients.size - 1 }

pub fn Polynomial.is_zero(self) -> Bool { @coefficients.is_empty() }

pub fn Polynomial.coefficient(self, power: Int) -> Real { @coefficients.get(power) else Real.of(0) }

pub fn Polynomial.leading(self) -> Real { @coefficient(@degree()) }

pub fn Polynomial.equals(self, other: Polynomial) -> Bool {
  claim if result {
    every x: Value { @at(x).is_same(other.at(x)) }
  } by {
    prove every x: Value {
      @at(x).plus(other.at(x).times(Value.of(-1))).sign() == @at(x).compare(other.at(x))
    } by {
      value.differ_by(@at(x), other.at(x), @at(x).plus(other.at(x).times(Value.of(-1))))
    }
  }

  @add(other.scaled(Real.of(-1))).is_zero()
}

pub fn Polynomial.value_at(self, x: Real) -> Real {
  claim result.stands_for(@at(x.value()))

  var total = Real.of(0)
  for power, coefficient in reverse @coefficients {
    invariant total.stands_for(nested_at(@coefficients, power, x.value()))

    total = total.mul(x).add(coefficient)
  }

  proof nesting_keeps_value(@coefficients, 0, x.value())
  total
}

pub fn Polynomial.sign_at(self, x: Real) -> Sign {
  claim result.value == @at(x.value()).sign()

  @value_at(x).sign()
}

pub fn Polynomial.scaled(self, scale: Real) -> Polynomial {
  claim result.is_multiple_of(self) by { is_scaled(result, self, scale.value()) }
  claim every a: Value, x: Value {
    if scale.stands_for(a) { result.at(x).is_same(@at(x).times(a)) }
  }

  scaled = @coefficients.map(coefficient => coefficient.mul(scale))
  prove every a: Value, x: Value {
    if scale.stands_for(a) { terms_at(scaled, scaled.size, x).is_same(@at(x).times(a)) }
  } by {
    scale_by_terms(scaled, @coefficients, a, scaled.size, x)
  }

  Polynomial(scaled)
}

pub fn Polynomial.add(self, other: Polynomial) -> Polynomial {
  claim every a: Value, b: Value, x: Value {
    if @at(x).is_same(a) and other.at(x).is_same(b) { result.at(x).is_same(a.plus(b)) }
  } by {
    value.substitute(@at(x), other.at(x), a, b)
  }

  size = max(@coefficients.size, other.coefficients.size)
  sums = List.filled_by(size, power => @coefficient(power).add(other.coefficient(power)))
  prove every x: Value { terms_at(sums, size, x).is_same(@at(x).plus(other.at(x))) } by {
    add_by_terms(sums, @coefficients, other.coefficients, size, x)
  }

  Polynomial(sums)
}

pub fn Polynomial.mul(self, other: Polynomial) -> Polynomial {
  claim every x: Value { result.at(x).is_same(@at(x).times(other.at(x))) }

  var product = List.filled(@coefficients.size + other.coefficients.size, Real.of(0))
  proof starts_at_zero(product, self, other)
  for i, a in @coefficients {
    // The product has the first i rows of the long multiplication.
    invariant is_multiplied_up_to(product, self, other, i, 0)

    for j, b in other.coefficients {
      // It also has the first j terms of this row.
      invariant is_multiplied_up_to(product, self, other, i, j)

      spec before = product
      product[i + j] = product[i + j].add(a.mul(b))
      proof one_more_term(before, product, self, other, i, j)
    }

    proof one_more_row(product, self, other, i)
  }

  proof all_rows(product, self, other)

  Polynomial(product)
}

pub data Division { quotient: Polynomial, remainder: Polynomial }

pub fn Polynomial.divide(self, divisor: Polynomial) -> Division {
  require not divisor.is_zero()

  var rest = copy @coefficients
  var quotient = List.filled(max(@degree() - divisor.degree() + 1, 0), Real.of(0))
  for shift in reverse 0..quotient.size {
    quotient[shift] = rest[shift + divisor.degree()].div(divisor.leading())
    for power, coefficient in divisor.coefficients {
      rest[shift + power] = rest[shift + power].sub(coefficient.mul(quotient[shift]))
    }
  }

  Division { quotient: Polynomial(quotient), remainder: Polynomial(rest) }
}

pub fn Polynomial.derivative(self) -> Polynomial {
  Polynomial(List.filled_by(max(@degree(), 0), power => @coefficients[power + 1].times(power + 1)))
}

pub fn Polynomial.is_rational(self) -> Bool {
  @coefficients.all(coefficient => coefficient is :rational(_))
}

// The one multiple of this polynomial that's used as a factor. Its leading coefficient is positive.
// If it can be, it's in whole numbers with no common divisor, and otherwise it leads with 1.
pub fn Polynomial.standard(self) -> Polynomial {
  require not @is_zero()
  claim result.is_multiple_of(self)

  monic = @scaled(Real.of(1).div(@leading()))
  var fractions = List<fraction.Fraction>()
  for coefficient in monic.coefficients {
    :rational(number) = coefficient else return monic
    fractions.push(number)
  }

  whole = monic.scaled(Real.whole(fraction.common_bottom(fractions)))
  proof multiple_of_multiple(whole, monic, self)
  whole
}

pub fn Polynomial.written_in(self, variable: Char) -> Text {
  var terms = List<(Sign, Text)>()
  for power, coefficient in reverse @coefficients {
    sign = coefficient.first_term_sign()
    if sign is not :zero {
      terms.push((sign, term_text(coefficient.times(sign.value), variable, power)))
    }
  }

  if terms.is_empty() { "0" } else { real.sum_text(terms) }
}

fn term_text(size: Real, variable: Char, power: Int) -> Text {
  match power {
    0 => size.text_as_term()
    1 => size.text_before("{variable}")
    else => size.text_before("{variable}^{power}")
  }
}
