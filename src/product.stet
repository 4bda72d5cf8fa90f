// A quotient of polynomials, kept as a product so that the factors that were typed stay apart.
part proofs/product

import ./factoring
import ./polynomial { Polynomial }
import ./quotient { Quotient }
import ./real { Real }
import ./sign { Sign }
import ./value { Value }

// A factor of the denominator has a negative exponent.
pub data Factor { piece: Polynomial, exponent: Exponent }

// No polynomial that fits in memory has a higher degree.
pub type Exponent = Int where -(1 << 56) <= it <= 1 << 56

// The pieces are different and in standard form. Zero has no factors.
pub type Product { pub readonly constant: Real, pub readonly factors: List<Factor> }
  claim every factor in @factors { factor.exponent != 0 }

pub data ExponentTooLarge {}

// The product at any real number.
pub spec fn Product.at(self, x: Value) -> Quotient {
  Quotient.of(@constant.value()).times(factors_at(@factors, x))
}

pub spec fn factors_at(factors: [Factor], x: Value) -> Quotient {
  last = factors.last() else return Quotient.of(Value.of(1))
  factors_at(factors[..factors.size - 1], x).times(signed_power(last.piece.at(x), last.exponent))
}

pub spec fn signed_power(base: Value, exponent: Int) -> Quotient {
  Quotient { top: base.power(exponent), bottom: base.power(-exponent) }
}

// Whether the product has this value at x, if the value is defined.
pub spec fn Product.gives(self, x: Value, expected: Quotient) -> Bool {
  opaque

  claim result == expected.comes_to(@at(x))

  expected.comes_to(@at(x))
}

pub fn Product.of_number(number: Real) -> Product {
  claim every a: Value, x: Value {
    if number.stands_for(a) { result.gives(x, Quotient.of(a)) }
  } by {
    is_constant(result, a, x)
  }

  Product { constant: number, factors: [] }
}

pub fn Product.of(whole: Polynomial) -> Product {
  claim every a: Value, x: Value {
    if whole.at(x).is_same(a) { result.gives(x, Quotient.of(a)) }
  } by {
    polynomial.written_out(whole, x)
    if result.factors is [_] { is_one_piece(result, whole, a, x) }
  }

  if whole.degree() <= 0 { return Product.of_number(whole.leading()) }

  piece = whole.standard()
  Product {
    constant: whole.leading().div(piece.leading()),
    factors: [Factor { piece, exponent: 1 }],
  }
}

// Splits a piece as far as it can be. The parts are multiplied back, so that none can be lost.
fn Product.of_parts(whole: Polynomial) -> Product {
  claim if succeeds {
    every x: Value { result.gives(x, Quotient.of(whole.at(x))) }
  } by {
    if succeeds { quotient.same_parts(Quotient.of(whole.at(x)), result.at(x)) }
  }

  var product = Product.of_number(whole.leading())
  for piece in factoring.factor(whole) {
    product.constant = product.constant.div(piece.leading())
    product.include(piece, 1)
  }

  if not product.expanded().equals(whole) { panic("the factors don't multiply back") }
  product
}

// Multiplies by a power of a piece. This is where factors cancel.
fn Product.include(edit self, piece: Polynomial, exponent: Exponent) {
  claim if succeeds { @is_times(old self, piece, exponent) }

  spec before = self
  if @factors.find_where(factor => factor.piece.equals(piece)) is some(at) {
    @factors[at].exponent = Exponent.of(@factors[at].exponent + exponent)
      else fail ExponentTooLarge {}
    proof exponent_changed(before.factors, @factors, at, piece, exponent)
  } else {
    @factors.push(Factor { piece, exponent })
    proof factor_added(before.factors, @factors, piece, exponent)
  }

  spec all = @factors
  @factors.retain(factor => factor.exponent != 0)
  proof is_included(before, all, self, piece, exponent)
}

pub fn Product.is_zero(self) -> Bool { @constant.is_zero() }

pub fn Product.mul(take self, other: Product) -> Product {
  claim if succeeds {
    every x: Value { @at(x).times(other.at(x)).cancels_to(result.at(x)) }
  }

  claim every a: Quotient, b: Quotient, x: Value {
    if succeeds and @gives(x, a) and other.gives(x, b) { result.gives(x, a.times(b)) }
  } by {
    if succeeds { gives_product(self, other, result, a, b, x) }
  }

  spec first = self
  @constant = @constant.mul(other.constant)
  if @is_zero() {
    zero = Product.of_number(Real.of(0))
    proof product_is_zero(first, other, zero)
    return zero
  }

  proof constants_multiply(first, other, self)
  for done, factor in other.factors {
    // This is the first product times the other's factors so far.
    invariant is_multiplied_up_to(self, first, other, done)

    spec before = self
    @include(factor.piece, factor.exponent)
    proof one_more_factor(before, self, first, other, done)
  }

  self
}

pub fn Product.pow(self, exponent: Size) -> Product {
  claim if succeeds {
    every x: Value { result.gives(x, @at(x).raised(exponent)) }
  }

  claim every a: Quotient, x: Value {
    if succeeds and @gives(x, a) { result.gives(x, a.power(exponent)) }
  } by {
    quotient.in_power(a, @at(x), exponent)
    if succeeds {
      quotient.chain(a.power(exponent), @at(x).raised(exponent), result.at(x))
    }
  }

  var product = Product.of_number(@constant.pow(exponent))
  proof constant_raised(self, exponent, product)
  for done, factor in @factors {
    // The factors so far have been raised.
    invariant is_raised_up_to(product, self, exponent, done)

    spec before = product
    power = factor.exponent.checked_mul(exponent) else fail ExponentTooLarge {}
    product.include(factor.piece, Exponent.of(power) else fail ExponentTooLarge {})
    proof one_more_raised(before, product, self, exponent, done)
  }

  product
}

// For a product that's known not to be zero. Otherwise the division panics.
pub fn Product.reciprocal(self) -> Product {
  claim every x: Value { @at(x).flipped().cancels_to(result.at(x)) } by {
    is_flipped(self, result, x)
  }

  claim every a: Quotient, x: Value {
    if @gives(x, a) { result.gives(x, a.reciprocal()) }
  } by {
    quotient.in_reciprocal(a, @at(x))
    quotient.canceling_keeps_value(@at(x).flipped(), result.at(x))
    quotient.chain(a.reciprocal(), @at(x).flipped(), result.at(x))
  }

  Product {
    constant: Real.of(1).div(@constant),
    factors: @factors.map(factor => Factor { ..factor, exponent: -factor.exponent }),
  }
}

// Takes out the common denominator and the shared factors, and adds up what's left.
pub fn Product.add(self, other: Product) -> Product {
  claim if succeeds {
    every x: Value { result.gives(x, @at(x).plus(other.at(x))) }
  } by {
    quotient.add_zero(@at(x), other.at(x))
    quotient.add_zero(other.at(x), @at(x))
  }

  claim every a: Quotient, b: Quotient, x: Value {
    if succeeds and @gives(x, a) and other.gives(x, b) { result.gives(x, a.plus(b)) }
  } by {
    quotient.in_sum(a, b, @at(x), other.at(x))
    if succeeds {
      quotient.chain(a.plus(b), @at(x).plus(other.at(x)), result.at(x))
    }
  }

  if @is_zero() { return other }
  if other.is_zero() { return self }

  common = @in_common(other)
  scale = common.reciprocal()
  (first, second) = (@mul(scale), other.mul(scale))
  (left, right) = (first.expanded(), second.expanded())
  proof sum_of_the_rest(self, other, common, scale, first, second, left, right)
  rest = Product.of(left.add(right))
  prove every x: Value { rest.gives(x, Quotient.of(left.at(x).plus(right.at(x)))) }
  prove every x: Value { common.gives(x, common.at(x)) }
  common.mul(rest)
}

// Each piece to the lower of its two exponents.
fn Product.in_common(self, other: Product) -> Product {
  claim if succeeds { result.is_defined_with(self, other) }

  var common = Product.of_number(Real.of(1))
  for Factor { piece, .. } in @factors + other.factors {
    // Only a piece that's already in a denominator goes into this one's.
    invariant common.is_defined_with(self, other)

    if common.exponent_of(piece) == 0 {
      spec before = common
      exponent = min(@exponent_of(piece), other.exponent_of(piece))
      common.include(piece, exponent)
      proof stays_defined(before, common, self, other, piece, exponent)
    }
  }

  common
}

fn Product.exponent_of(self, piece: Polynomial) -> Exponent {
  claim every x: Value {
    if result < 0 and @at(x).is_defined() { piece.at(x).sign() != 0 }
  } by {
    signs_of_factors(@factors, x)
  }

  @factors.first_where(factor => factor.piece.equals(piece))?.exponent else 0
}

spec fn Product.expands_to(self, whole: Polynomial) -> Bool {
  every x: Value {
    whole.at(x).is_same(@at(x).top) and @at(x).bottom.is_same(Value.of(1))
  }
}

fn Product.expanded(self) -> Polynomial {
  require @factors.all(factor => factor.exponent > 0)
  claim @expands_to(result)

  var whole = Polynomial([@constant])
  proof constant_expanded(whole, self)
  for done, factor in @factors {
    // The factors so far have been multiplied out.
    invariant is_expanded_up_to(whole, self, done)

    spec before = whole
    proof no_power_yet(whole, factor.piece)
    for power in 0..factor.exponent {
      // So has this piece, up to this power.
      invariant every x: Value {
        whole.at(x).is_same(before.at(x).times(factor.piece.at(x).power(power)))
      }

      spec lower = whole
      whole = whole.mul(factor.piece)
      proof one_more_power(before, lower, whole, factor.piece, power)
    }

    proof one_more_expanded(before, whole, self, done)
  }

  whole
}

// The same product, with each piece split as far as it can be.
pub fn Product.factored(self) -> Product {
  claim every a: Quotient, x: Value {
    if succeeds and @gives(x, a) { result.gives(x, a) }
  } by {
    if succeeds { quotient.chain(a, @at(x), result.at(x)) }
  }

  var product = Product.of_number(@constant)
  for done, factor in @factors {
    invariant every x: Value { product.gives(x, @first_factors_at(done, x)) }

    proof first_factors_grow(self, done)
    product = product.mul(factor.factored())
  }

  product
}

fn Factor.factored(self) -> Product {
  claim if succeeds {
    every x: Value { result.gives(x, signed_power(@piece.at(x), @exponent)) }
  }

  parts = Product.of_parts(@piece)
  power = parts.pow(@exponent.abs())
  proof power_of_parts(self, parts, power)
  if @exponent < 0 { power.reciprocal() } else { power }
}

// The sign of the factor with its power, as it stands above or below the fraction bar.
pub fn Factor.sign_at(self, x: Real) -> Sign {
  claim @exponent == 0 or result.value == @piece.at(x.value()).power(@exponent.abs()).sign() by {
    value.sign_of_power(@piece.at(x.value()), @exponent.abs())
  }

  sign = @piece.sign_at(x)
  if @exponent % 2 == 0 { sign.times(sign) } else { sign }
}

// The sign at a number where no factor of the denominator is zero.
pub fn Product.sign_at(self, x: Real) -> Sign {
  claim result.value == @at(x.value()).sign()

  var sign = @constant.sign()
  for done, factor in @factors {
    invariant sign.value == @first_factors_at(done, x.value()).sign()

    proof one_more_sign(self, done, x.value())
    sign = sign.times(factor.sign_at(x))
  }

  sign
}

pub fn Factor.written_in(self, variable: Char) -> Text {
  if @exponent.abs() == 1 { @piece.written_in(variable) } else { @beside_others(variable) }
}

fn Factor.beside_others(self, variable: Char) -> Text {
  text = @piece.written_in(variable)
  base = if text == "{variable}" { text } else { "({text})" }
  if @exponent.abs() == 1 { base } else { "{base}^{@exponent.abs()}" }
}

pub fn Product.written_in(self, variable: Char) -> Text {
  if @factors.is_empty() { return "{@constant}" }

  divisor = if @constant is :rational(number) { Real.whole(number.bottom) } else { Real.of(1) }
  above = @factors.filter(factor => factor.exponent > 0)
  below = @factors.filter(factor => factor.exponent < 0)
  top = side_by_side(@constant.mul(divisor), above, variable)
  bottom = side_by_side(divisor, below, variable)
  match below.size + if divisor.equals(Real.of(1)) { 0 } else { 1 } {
    0 if above is [only] and @constant.equals(Real.of(1)) => only.written_in(variable)
    0 => top
    1 => "{top}/{bottom}"
    else => "{top}/({bottom})"
  }
}

// A power of the bare variable comes first, as in 3x^2(x - 1).
fn side_by_side(number: Real, factors: [Factor], variable: Char) -> Text {
  texts = factors.map(factor => factor.beside_others(variable))
  number.text_before(texts.sorted_by(text => text.starts_with("(")).join(""))
}
