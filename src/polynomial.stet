// Polynomials in one variable, with exact coefficients.
import ./fraction
import ./real { Real }
import ./sign { Sign }

// The constant comes first, and the last coefficient isn't zero. So the polynomial 0 has none.
pub type Polynomial { pub readonly coefficients: List<Real> }

pub fn Polynomial.new(take coefficients: List<Real>) -> Polynomial {
  while coefficients.last() is some(last) and last.is_zero() { _ = coefficients.pop() }
  Polynomial { coefficients }
}

pub fn Polynomial.of(coefficients: [Int]) -> Polynomial {
  Polynomial(coefficients.map(number => Real.of(number)))
}

// The degree of 0 is -1.
pub fn Polynomial.degree(self) -> Int { @coefficients.size - 1 }

pub fn Polynomial.is_zero(self) -> Bool { @coefficients.is_empty() }

pub fn Polynomial.coefficient(self, power: Int) -> Real { @coefficients.get(power) else Real.of(0) }

pub fn Polynomial.leading(self) -> Real { @coefficient(@degree()) }

pub fn Polynomial.equals(self, other: Polynomial) -> Bool {
  @add(other.scaled(Real.of(-1))).is_zero()
}

pub fn Polynomial.value_at(self, x: Real) -> Real {
  var value = Real.of(0)
  for coefficient in reverse @coefficients { value = value.mul(x).add(coefficient) }
  value
}

pub fn Polynomial.sign_at(self, x: Real) -> Sign { @value_at(x).sign() }

pub fn Polynomial.scaled(self, scale: Real) -> Polynomial {
  Polynomial(@coefficients.map(coefficient => coefficient.mul(scale)))
}

pub fn Polynomial.add(self, other: Polynomial) -> Polynomial {
  size = max(@coefficients.size, other.coefficients.size)
  Polynomial(List.filled_by(size, power => @coefficient(power).add(other.coefficient(power))))
}

pub fn Polynomial.mul(self, other: Polynomial) -> Polynomial {
  var product = List.filled(@coefficients.size + other.coefficients.size, Real.of(0))
  for i, a in @coefficients {
    for j, b in other.coefficients { product[i + j] = product[i + j].add(a.mul(b)) }
  }

  Polynomial(product)
}

pub data Division { quotient: Polynomial, remainder: Polynomial }

pub fn Polynomial.divide(self, divisor: Polynomial) -> Division {
  require not divisor.is_zero()

  var rest = copy @coefficients
  var quotient = List.filled(max(@degree() - divisor.degree() + 1, 0), Real.of(0))
  for shift in reverse 0..quotient.size {
    quotient[shift] = rest[shift + divisor.degree()].div(divisor.leading())
    for power, coefficient in divisor.coefficients {
      rest[shift + power] = rest[shift + power].sub(coefficient.mul(quotient[shift]))
    }
  }

  Division { quotient: Polynomial(quotient), remainder: Polynomial(rest) }
}

pub fn Polynomial.derivative(self) -> Polynomial {
  Polynomial(List.filled_by(max(@degree(), 0), power => @coefficients[power + 1].times(power + 1)))
}

pub fn Polynomial.is_rational(self) -> Bool {
  @coefficients.all(coefficient => coefficient is :rational(_))
}

// The one multiple of this polynomial that's used as a factor. Its leading coefficient is positive.
// If it can be, it's in whole numbers with no common divisor, and otherwise it leads with 1.
pub fn Polynomial.standard(self) -> Polynomial {
  require not @is_zero()

  monic = @scaled(Real.of(1).div(@leading()))
  var fractions = List<fraction.Fraction>()
  for coefficient in monic.coefficients {
    :rational(number) = coefficient else return monic
    fractions.push(number)
  }

  monic.scaled(Real.whole(fraction.common_bottom(fractions)))
}

pub fn Polynomial.written_in(self, variable: Char) -> Text {
  var terms = List<(Sign, Text)>()
  for power, coefficient in reverse @coefficients {
    sign = coefficient.first_term_sign()
    if sign is not :zero {
      terms.push((sign, term_text(coefficient.times(sign.value), variable, power)))
    }
  }

  if terms.is_empty() { "0" } else { real.sum_text(terms) }
}

fn term_text(size: Real, variable: Char, power: Int) -> Text {
  match power {
    0 => size.text_as_term()
    1 => size.text_before("{variable}")
    else => size.text_before("{variable}^{power}")
  }
}
