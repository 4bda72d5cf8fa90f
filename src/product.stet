// A quotient of polynomials, kept as a product so that the factors that were typed stay apart.
import ./factoring
import ./polynomial { Polynomial }
import ./real { Real }
import ./sign { Sign }

// A factor of the denominator has a negative exponent.
pub data Factor { piece: Polynomial, exponent: Exponent }

// No polynomial that fits in memory has a higher degree.
pub type Exponent = Int where -(1 << 56) <= it <= 1 << 56

// The pieces are different and in standard form, and no exponent is 0. Zero has no factors.
pub type Product { pub readonly constant: Real, pub readonly factors: List<Factor> }

pub data ExponentTooLarge {}

pub fn Product.of_number(number: Real) -> Product { Product { constant: number, factors: [] } }

pub fn Product.of(whole: Polynomial) -> Product {
  if whole.degree() <= 0 { return Product.of_number(whole.leading()) }
  Product.of_pieces(whole, [whole.standard()])
}

// `whole` is a constant times the pieces.
fn Product.of_pieces(whole: Polynomial, pieces: [Polynomial]) -> Product {
  var product = Product.of_number(whole.leading())
  for piece in pieces {
    product.constant = product.constant.div(piece.leading())
    product.include(piece, 1)
  }

  product
}

// Multiplies by a power of a piece. This is where factors cancel.
fn Product.include(edit self, piece: Polynomial, exponent: Exponent) {
  if edit @factors.first_where(factor => factor.piece.equals(piece)) is some(factor) {
    factor.exponent = Exponent.of(factor.exponent + exponent) else fail ExponentTooLarge {}
  } else {
    @factors.push(Factor { piece, exponent })
  }

  @factors.retain(factor => factor.exponent != 0)
}

pub fn Product.is_zero(self) -> Bool { @constant.is_zero() }

pub fn Product.mul(take self, other: Product) -> Product {
  @constant = @constant.mul(other.constant)
  if @is_zero() { return Product.of_number(Real.of(0)) }

  for factor in other.factors { @include(factor.piece, factor.exponent) }
  self
}

pub fn Product.pow(self, exponent: Size) -> Product {
  var product = Product.of_number(@constant.pow(exponent))
  for factor in @factors {
    power = factor.exponent.checked_mul(exponent) else fail ExponentTooLarge {}
    product.include(factor.piece, Exponent.of(power) else fail ExponentTooLarge {})
  }

  product
}

pub fn Product.reciprocal(self) -> Product {
  require not @is_zero()

  Product {
    constant: Real.of(1).div(@constant),
    factors: @factors.map(factor => Factor { ..factor, exponent: -factor.exponent }),
  }
}

// Takes out the common denominator and the shared factors, and adds up what's left.
pub fn Product.add(self, other: Product) -> Product {
  if @is_zero() { return other }
  if other.is_zero() { return self }

  var common = Product.of_number(Real.of(1))
  for Factor { piece, .. } in @factors + other.factors {
    if common.exponent_of(piece) == 0 {
      common.include(piece, min(@exponent_of(piece), other.exponent_of(piece)))
    }
  }

  scale = common.reciprocal()
  common.mul(Product.of(@mul(scale).expanded().add(other.mul(scale).expanded())))
}

fn Product.exponent_of(self, piece: Polynomial) -> Exponent {
  @factors.first_where(factor => factor.piece.equals(piece))?.exponent else 0
}

fn Product.expanded(self) -> Polynomial {
  require @factors.all(factor => factor.exponent > 0)

  var whole = Polynomial([@constant])
  for factor in @factors {
    for _ in 0..factor.exponent { whole = whole.mul(factor.piece) }
  }

  whole
}

// The same product, with each piece split as far as it can be.
pub fn Product.factored(self) -> Product {
  var product = Product.of_number(@constant)
  for Factor { piece, exponent } in @factors {
    parts = Product.of_pieces(piece, factoring.factor(piece))
    power = parts.pow(exponent.abs())
    product = product.mul(if exponent < 0 { power.reciprocal() } else { power })
  }

  product
}

// The sign of the factor with its power, as it stands above or below the fraction bar.
pub fn Factor.sign_at(self, x: Real) -> Sign {
  sign = @piece.sign_at(x)
  if @exponent % 2 == 0 { sign.times(sign) } else { sign }
}

// The sign at a number where no factor of the denominator is zero.
pub fn Product.sign_at(self, x: Real) -> Sign {
  var sign = @constant.sign()
  for factor in @factors { sign = sign.times(factor.sign_at(x)) }
  sign
}

pub fn Factor.written_in(self, variable: Char) -> Text {
  if @exponent.abs() == 1 { @piece.written_in(variable) } else { @beside_others(variable) }
}

fn Factor.beside_others(self, variable: Char) -> Text {
  text = @piece.written_in(variable)
  base = if text == "{variable}" { text } else { "({text})" }
  if @exponent.abs() == 1 { base } else { "{base}^{@exponent.abs()}" }
}

pub fn Product.written_in(self, variable: Char) -> Text {
  if @factors.is_empty() { return "{@constant}" }

  divisor = if @constant is :rational(number) { Real.whole(number.bottom) } else { Real.of(1) }
  above = @factors.filter(factor => factor.exponent > 0)
  below = @factors.filter(factor => factor.exponent < 0)
  top = side_by_side(@constant.mul(divisor), above, variable)
  bottom = side_by_side(divisor, below, variable)
  match below.size + if divisor.equals(Real.of(1)) { 0 } else { 1 } {
    0 if above is [only] and @constant.equals(Real.of(1)) => only.written_in(variable)
    0 => top
    1 => "{top}/{bottom}"
    else => "{top}/({bottom})"
  }
}

// A power of the bare variable comes first, as in 3x^2(x - 1).
fn side_by_side(number: Real, factors: [Factor], variable: Char) -> Text {
  texts = factors.map(factor => factor.beside_others(variable))
  number.text_before(texts.sorted_by(text => text.starts_with("(")).join(""))
}
