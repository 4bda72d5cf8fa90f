// Closes in on one root of a polynomial. Long coefficients call for thousands of digits, so this
// works in whole numbers, which never need reducing, and leaps over many halvings at a time.
import big { Integer }
import ./fraction
import ./polynomial { Polynomial }
import ./real { Real }

// The numbers from low/2^bits to high/2^bits, with the curve's heights at those two ends.
data Bracket { bits: Size, low: Integer, high: Integer, at_low: Integer, at_high: Integer }

// `curve` is the polynomial's coefficients.
fn Bracket.new(curve: [Integer], bits: Size, take low: Integer, take high: Integer) -> Bracket {
  (at_low, at_high) = (height(curve, low, bits), height(curve, high, bits))
  Bracket { bits, low, high, at_low, at_high }
}

// The polynomial at top/2^bits, times 2^(bits * degree) to keep it whole.
fn height(curve: [Integer], top: Integer, bits: Size) -> Integer {
  var total = Integer.from_int(0)
  for power, coefficient in reverse curve {
    total = total.mul(top).add(coefficient.shl(bits * (curve.size - 1 - power)))
  }

  total
}

// One of its 2^halvings equal parts, counting from 0.
fn Bracket.part(self, curve: [Integer], halvings: Size, index: Integer) -> Bracket {
  width = @high.sub(@low)
  low = @low.shl(halvings).add(width.mul(index))
  Bracket(curve, @bits + halvings, low, low.add(width))
}

// The part that has the root, if it's the one where a straight line between the heights crosses 0.
fn Bracket.leap(self, curve: [Integer], halvings: Size) -> Bracket? {
  crossing = @at_low.shl(halvings).div_rem_floor(@at_low.sub(@at_high))
    else panic("the heights differ in sign")
  part = @part(curve, halvings, crossing.quotient)
  above_root = @at_high.sign()
  if part.at_low.sign() != above_root and part.at_high.sign() == above_root { part } else { none }
}

// The half that has the root.
fn Bracket.half(self, curve: [Integer]) -> Bracket {
  lower = @part(curve, 1, Integer.from_int(0))
  if lower.at_high.sign() == @at_high.sign() { lower } else { @part(curve, 1, Integer.from_int(1)) }
}

fn power_of_two(bits: Size) -> Real { Real.whole(Integer.from_int(1).shl(bits)) }

// Halves (low, high] toward its only root until it's no wider than `error`, and returns its high
// end. Both ends have to be whole numbers over powers of two.
pub fn close_in(whole: Polynomial, low: Real, high: Real, error: Real) -> Real {
  require whole.coefficients.all(
    coefficient => coefficient is :rational(number) and number.is_whole()
  )

  (:rational(from), :rational(to)) = (low, high) else panic("the ends are fractions")
  bits = Size(fraction.common_bottom([from, to]).magnitude.bit_length())
  curve = whole.coefficients.map(coefficient => coefficient.floor())
  scale = power_of_two(bits)
  var bracket = Bracket(curve, bits, low.mul(scale).floor(), high.mul(scale).floor())
  if bracket.at_high.is_zero() { return high }

  // It takes as many halvings as there are bits in the last whole number below width/error.
  last_bits = bits + low.sub(high).div(error).floor().add_int(1).magnitude.bit_length()

  // Near its root the curve is almost straight, so each leap can be twice as long as the last.
  var halvings: Size = 1
  while bracket.bits < last_bits {
    if bracket.leap(curve, min(halvings, last_bits - bracket.bits)) is some(part) {
      bracket = part
      halvings *= 2
    } else {
      bracket = bracket.half(curve)
      halvings = max(halvings / 2, 1)
    }
  }

  Real.whole(bracket.high).div(power_of_two(bracket.bits))
}
