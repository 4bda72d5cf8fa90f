// Exact fractions of any size.
part proofs/fraction

import big { Integer }
import ./sign { Sign }
import ./value { Value }

// A fraction in lowest terms, so `==` compares values.
pub type Fraction { pub readonly top: Integer, pub readonly bottom: Integer }
  claim @bottom.value() > 0

pub Fraction is Shown {
  fn text(self) -> Text {
    if @is_whole() { return "{@top}" }

    // 1.414 is easier to recognize than 707/500, but 11/2 is better left as it is.
    plain = "{@top}/{@bottom}"
    has_long_bottom = @bottom.compare(Integer.from_int(10)) >= 0
    if has_long_bottom and @exact_decimal() is some(decimal) and decimal.size < plain.size {
      return decimal
    }

    plain
  }
}

// Whether this fraction has the value top/bottom.
pub spec fn Fraction.stands_for(self, top: Int, bottom: Int) -> Bool {
  @top.value() * bottom == top * @bottom.value()
}

pub spec fn Fraction.value(self) -> Value {
  if @bottom.value() == 1 { Value.of(@top.value()) } else { :ratio(@ratio()) }
}

pub fn Fraction.of(number: Int) -> Fraction {
  claim result.value() == Value.of(number)

  Fraction.whole(Integer.from_int(number))
}

pub fn Fraction.whole(take number: Integer) -> Fraction {
  claim result.value() == Value.of(number.value())

  Fraction { top: number, bottom: Integer.from_int(1) }
}

pub fn Fraction.new(top: Integer, bottom: Integer) -> Fraction {
  require not bottom.is_zero()
  claim result.stands_for(top.value(), bottom.value())

  common = top.magnitude.gcd(bottom.magnitude).to_integer().mul_int(bottom.sign())
  Fraction { top: divide_evenly(top, common), bottom: divide_evenly(bottom, common) }
}

fn divide_evenly(number: Integer, divisor: Integer) -> Integer {
  claim divisor.value() != 0 and result.value() * divisor.value() == number.value()

  division = number.div_rem_floor(divisor) else panic("a common divisor isn't zero")
  if not division.remainder.is_zero() { panic("a common divisor leaves no remainder") }
  division.quotient
}

// Reads digits with an optional decimal point, as in 12, 1.5 or .5.
pub fn Fraction.parse(text: Str) -> Fraction? {
  (whole, after_point) = text.cut('.')
  places = after_point else ""
  digits = try big.Nat.parse_decimal(whole + places, text.size)
  Fraction(digits.to_integer(), power_of_ten(places.size))
}

pub fn power_of_ten(exponent: Size) -> Integer { Integer.from_int(10).pow(exponent) }

pub fn Fraction.sign(self) -> Sign {
  claim result.describes(@top.value())
  claim result.value == @value().sign() by { has_sign_of_top(self) }

  Sign.of(@top.sign())
}

pub fn Fraction.is_whole(self) -> Bool { @bottom == Integer.from_int(1) }

pub fn Fraction.neg(self) -> Fraction {
  claim result.stands_for(-@top.value(), @bottom.value())
  claim result.value().is_same(@value().neg()) by {
    has_value(result, @value().neg(), @ratio().neg())
  }

  Fraction { top: @top.neg(), bottom: copy @bottom }
}

pub fn Fraction.add(self, other: Fraction) -> Fraction {
  claim result.stands_for(
    @top.value() * other.bottom.value() + other.top.value() * @bottom.value(),
    @bottom.value() * other.bottom.value(),
  )
  claim result.value().is_same(@value().plus(other.value())) by {
    has_value(result, @value().plus(other.value()), @ratio().plus(other.ratio()))
  }

  Fraction(@top.mul(other.bottom).add(other.top.mul(@bottom)), @bottom.mul(other.bottom))
}

pub fn Fraction.mul(self, other: Fraction) -> Fraction {
  claim result.stands_for(@top.value() * other.top.value(), @bottom.value() * other.bottom.value())
  claim result.value().is_same(@value().times(other.value())) by {
    has_value(result, @value().times(other.value()), @ratio().times(other.ratio()))
  }

  Fraction(@top.mul(other.top), @bottom.mul(other.bottom))
}

// Returns none for zero.
pub fn Fraction.reciprocal(self) -> Fraction? {
  claim (result is none) == (@top.value() == 0)
  claim if result is some(flipped) { flipped.stands_for(@bottom.value(), @top.value()) }
  claim (result is none) == (@value().sign() == 0) by { has_sign_of_top(self) }
  claim if result is some(flipped) { flipped.value().times(@value()).is_same(Value.of(1)) } by {
    if result is some(flipped) { is_flipped(self, flipped) }
  }

  if @top.is_zero() { none } else { Fraction(@bottom, @top) }
}

pub fn Fraction.floor(self) -> Integer {
  claim result.value() * @bottom.value() <= @top.value() < (result.value() + 1) * @bottom.value()
  claim @value().has_floor(result.value()) by { is_floor(self, result.value()) }

  (@top.div_rem_floor(@bottom) else panic("the bottom is positive")).quotient
}

// The lowest common denominator.
pub fn common_bottom(fractions: [Fraction]) -> Integer {
  var common = Integer.from_int(1)
  for number in fractions {
    common = common.mul(number.mul(Fraction.whole(copy common)).bottom)
  }

  common
}

// Returns none if the decimal would go on forever.
pub fn Fraction.exact_decimal(self) -> Text? {
  if @is_whole() { return "{@top}" }

  // A bottom of 2^a * 5^b needs max(a, b) places, which is less than its length in bits.
  places = Size(@bottom.magnitude.bit_length())
  scaled = @mul(Fraction.whole(power_of_ten(places)))
  if not scaled.is_whole() { return none }

  var text = decimal_text(scaled.top, places)
  while text.ends_with("0") { _ = text.pop() }
  text
}

// Writes `scaled` / 10^places with that many digits after the point.
pub fn decimal_text(scaled: Integer, places: Size) -> Text {
  digits = scaled.magnitude.decimal().pad_start(places + 1, '0')
  point = digits.size - places
  "{if scaled.negative { "-" } else { "" }}{digits[..point]}.{digits[point..]}"
}
