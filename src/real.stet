// Exact numbers that are built from fractions by arithmetic and square roots.
part real_text, proofs/real

import big { Integer }
import ./fraction { Fraction }
import ./sign { Sign }
import ./value { Value }

// A surd is base + scale * √radicand. That root is its outermost one: every root inside its three
// parts comes earlier by `radicand_order`. So arithmetic can work on one root at a time, and ends
// at fractions.
//
// One value can have several forms. Compare with `equals`, and not with `==`.
pub type Real = rational(Fraction) | surd(base: Real, scale: Real, root: Root)

// A square root.
pub type Root { radicand: Real }
  claim @radicand.value().sign() > 0

// The real number that this is.
pub spec fn Real.value(self) -> Value {
  match self {
    :rational(number) => number.value()
    :surd(base, scale, root) => base.value().plus(scale.value().times(:root(root.radicand.value())))
  }
}

// Claims say what a result stands for, given what the operands do, so that they can be chained.
pub spec fn Real.stands_for(self, number: Value) -> Bool {
  opaque

  claim result == @value().is_same(number)

  @value().is_same(number)
}

// Radicands are split into primes up to here, so that √8 is shown as 2√2. Only a number's looks
// depend on this, and never how it compares.
const largest_trial_prime = 1000

pub fn Real.of(number: Int) -> Real {
  claim result.stands_for(Value.of(number))

  :rational(Fraction.of(number))
}

pub fn Real.whole(number: Integer) -> Real {
  claim result.stands_for(Value.of(number.value()))

  :rational(Fraction.whole(number))
}

fn surd(take base: Real, take scale: Real, root: Root) -> Real {
  claim every a: Value, b: Value {
    if base.stands_for(a) and scale.stands_for(b) {
      result.stands_for(a.plus(b.times(root.value())))
    }
  } by {
    surd_stands_for(base, scale, root, a, b)
  }

  if scale is :rational(number) and number.sign() is :zero { return base }
  :surd(base, scale, copy root)
}

// How deeply square roots are nested.
fn Real.depth(self) -> Int {
  match self {
    :rational(_) => 0
    :surd(_, _, root) => root.radicand.depth() + 1
  }
}

fn radicand_order(first: Root, second: Root) -> Sign {
  claim if result is :zero { first.value().is_same(second.value()) } by {
    same_roots(first, second)
  }

  (a, b) = (first.radicand, second.radicand)
  if a == b { return :zero }
  if a.depth() == b.depth() { a.compare(b) } else { Sign.of(a.depth() - b.depth()) }
}

// Both `add` and `mul` take apart the operand whose outermost root comes later.
pub fn Real.add(self, other: Real) -> Real {
  claim result.stands_for(@value().plus(other.value())) by { sum_by_parts(self, other) }
  claim every a: Value, b: Value {
    if @stands_for(a) and other.stands_for(b) { result.stands_for(a.plus(b)) }
  } by {
    if @stands_for(a) and other.stands_for(b) { value.substitute(@value(), other.value(), a, b) }
  }

  match (self, other) {
    (:rational(a), :rational(b)) => :rational(a.add(b))
    (:rational(_), :surd(_, _, _)) => other.add(self)
    (:surd(a, b, root), :rational(_)) => surd(a.add(other), copy b, root)
    (:surd(a, b, root), :surd(c, d, other_root)) => match radicand_order(root, other_root) {
      :negative => surd(c.add(self), copy d, other_root)
      :zero => surd(a.add(c), b.add(d), root)
      :positive => surd(a.add(other), copy b, root)
    }
  }
}

pub fn Real.mul(self, other: Real) -> Real {
  claim result.stands_for(@value().times(other.value())) by { product_by_parts(self, other) }
  claim every a: Value, b: Value {
    if @stands_for(a) and other.stands_for(b) { result.stands_for(a.times(b)) }
  } by {
    if @stands_for(a) and other.stands_for(b) { value.substitute(@value(), other.value(), a, b) }
  }

  match (self, other) {
    (:rational(a), :rational(b)) => :rational(a.mul(b))
    (:rational(_), :surd(_, _, _)) => other.mul(self)
    (:surd(a, b, root), :rational(_)) => surd(a.mul(other), b.mul(other), root)
    (:surd(a, b, root), :surd(c, d, other_root)) => match radicand_order(root, other_root) {
      :negative => surd(c.mul(self), d.mul(self), other_root)
      :zero => surd(a.mul(c).add(b.mul(d).mul(root.radicand)), a.mul(d).add(b.mul(c)), root)
      :positive => surd(a.mul(other), b.mul(other), root)
    }
  }
}

pub fn Real.neg(self) -> Real {
  claim result.stands_for(@value().neg()) by { opposite_by_parts(self) }
  claim every a: Value {
    if @stands_for(a) { result.stands_for(a.neg()) }
  } by {
    if @stands_for(a) { value.substitute(Value.of(-1), @value(), Value.of(-1), a) }
  }

  match self {
    :rational(number) => :rational(number.neg())
    :surd(base, scale, root) => :surd(base.neg(), scale.neg(), copy root)
  }
}

pub fn Real.sub(self, other: Real) -> Real { @add(other.neg()) }

pub fn Real.times(self, number: Int) -> Real { @mul(Real.of(number)) }

pub fn Real.squared(self) -> Real { @mul(self) }

pub fn Real.half(self) -> Real {
  claim every a: Value {
    if @stands_for(a) { result.value().times(Value.of(2)).is_same(a) }
  }

  @div(Real.of(2))
}

pub fn Real.abs(self) -> Real {
  claim every a: Value {
    if @stands_for(a) { result.stands_for(a.abs()) }
  }

  if @sign() is :negative { @neg() } else { self }
}

// Anything to the power 0 is 1.
pub fn Real.pow(self, exponent: Size) -> Real {
  claim every a: Value {
    if @stands_for(a) { result.stands_for(a.power(exponent)) }
  } by {
    value.exponents_add(a, exponent / 2, exponent / 2)
  }

  if exponent == 0 { return Real.of(1) }
  even_part = @pow(exponent / 2).squared()
  if exponent % 2 == 0 { even_part } else { even_part.mul(self) }
}

// (base + scale * √radicand) * (base - scale * √radicand), which is free of that root.
fn norm(base: Real, scale: Real, root: Root) -> Real {
  spec term = scale.value().times(root.value())
  claim result.stands_for(base.value().plus(term).times(base.value().minus(term))) by {
    difference_of_squares(base, scale, root)
  }

  base.squared().sub(scale.squared().mul(root.radicand))
}

// Returns none for zero.
pub fn Real.reciprocal(self) -> Real? {
  claim (result is none) == (@value().sign() == 0) by { value_by_parts(self) }
  claim every a: Value {
    if @stands_for(a) and result is some(inverse) { inverse.value().is_inverse_of(a) }
  } by {
    if @stands_for(a) and result is some(inverse) {
      value.substitute(inverse.value(), @value(), inverse.value(), a)
    }
  }

  match self {
    :rational(number) => :rational(try number.reciprocal())
    :surd(base, scale, root) => {
      if norm(base, scale, root).reciprocal() is some(inverse) {
        flipped = surd(base, scale.neg(), root).mul(inverse)
        proof invert_by_conjugate(
          base.value(),
          scale.value(),
          root.value(),
          inverse.value(),
          flipped.value(),
        )
        return flipped
      }

      // The two terms are the same size, so they either cancel or add up to twice the base.
      proof twice_the_base(base.value(), scale.value().times(root.value()))
      if @is_zero() { none } else { base.times(2).reciprocal() }
    }
  }
}

// For a divisor that's known not to be zero.
pub fn Real.div(self, divisor: Real) -> Real {
  claim divisor.value().sign() != 0
  claim every a: Value, b: Value {
    if @stands_for(a) and divisor.stands_for(b) { result.value().times(b).is_same(a) }
  }

  inverse = divisor.reciprocal() else panic("the divisor isn't zero")
  proof divide_by_inverse(inverse.value())
  @mul(inverse)
}

pub fn Real.sign(self) -> Sign {
  claim result.value == @value().sign() by { value_by_parts(self) }

  match self {
    :rational(number) => number.sign()
    :surd(base, scale, root) => {
      base_sign = base.sign()

      // Of two terms with opposite signs, the one with the larger square wins.
      base_sign.plus(scale.sign()) else base_sign.times(norm(base, scale, root).sign())
    }
  }
}

pub fn Real.is_zero(self) -> Bool { @sign() is :zero }

// The sign of this number minus the other.
pub fn Real.compare(self, other: Real) -> Sign {
  claim result.value == @value().compare(other.value())

  @sub(other).sign()
}

pub fn Real.equals(self, other: Real) -> Bool {
  claim result == @value().is_same(other.value())

  @compare(other) is :zero
}

pub fn Real.is_below(self, other: Real) -> Bool {
  claim result == (@value().compare(other.value()) < 0)

  @compare(other) is :negative
}

pub fn Real.floor(self) -> Integer {
  claim @value().compare(Value.of(result.value() + 1)) < 0

  match self {
    :rational(number) => number.floor()
    :surd(base, scale, Root { radicand }) => {
      // Each term is rounded by less than 1, so this starts at most 2 below the answer.
      root = scale.squared().mul(radicand).floor().magnitude.sqrt().to_integer()
      var floor = base.floor().add(root.mul_int(scale.sign().value)).sub_int(1)
      while not @is_below(Real.whole(floor.add_int(1))) { floor = floor.add_int(1) }
      floor
    }
  }
}

// The nearest whole number. A tie goes up.
pub fn Real.round(self) -> Integer { @add(Real.of(1).half()).floor() }

// Returns none for a negative number.
pub fn Real.sqrt(self) -> Real? {
  claim (result is none) == (@value().sign() < 0)
  claim if result is some(root) { root.value().is_root_of(@value()) }

  match @sign() {
    :negative => none
    :zero => Real.of(0)
    :positive => match self {
      :rational(number) => fraction_sqrt(number)
      :surd(_, _, _) => @unnested_sqrt() else bare_root(self)
    }
  }
}

fn fraction_sqrt(number: Fraction) -> Real {
  proved require number.value().sign() > 0
  claim result.value().is_root_of(number.value())

  proof fraction.top_over_bottom(number)
  (top, bottom) = (whole_sqrt(number.top), whole_sqrt(number.bottom))
  root = top.div(bottom)
  proof root_of_quotient(
    root.value(),
    top.value(),
    bottom.value(),
    number.value(),
    Value.of(number.top.value()),
    Value.of(number.bottom.value()),
  )
  root
}

// The square root as it stands, with nothing taken out of it.
fn bare_root(radicand: Real) -> Real {
  proved require radicand.value().sign() > 0
  claim result.value().is_root_of(radicand.value()) by { is_bare_root(result, radicand.value()) }

  :surd(Real.of(0), Real.of(1), Root { radicand })
}

// Finds roots such as √(3 + 2√2), which is 1 + √2.
fn Real.unnested_sqrt(self) -> Real? {
  claim if result is some(root) { root.value().is_root_of(@value()) }

  :surd(base, scale, inner) = self else return none
  difference = norm(base, scale, inner)
  if base is not :rational(_) or difference is not :rational(_) { return none }

  root = try difference.sqrt()
  if root is not :rational(_) { return none }

  (high, low) = (base.add(root).half(), base.sub(root).half())
  (larger, smaller) = (try high.sqrt(), try low.sqrt())
  unnested = larger.add(smaller.times(scale.sign().value))
  proof {
    value_by_parts(self)
    unnests(
      base.value(),
      scale.value().times(inner.value()),
      root.value(),
      high.value(),
      low.value(),
      larger.value(),
      smaller.value(),
      unnested.value(),
    )
  }

  unnested
}

// The square root of a positive whole number.
fn whole_sqrt(number: Integer) -> Real {
  proved require number.value() > 0
  claim result.value().is_root_of(Value.of(number.value()))

  var rest = copy number, root = Real.of(1)
  proof nothing_taken_out(root.value(), number.value())
  for trial in 2..=largest_trial_prime {
    // The square of `root`, times the rest, is always the number.
    invariant rest.value() > 0 and is_taken_out(root.value(), rest.value(), number.value())

    divisor = Integer.from_int(trial)
    if rest.compare(divisor) < 0 { break }
    while rest.div_rem_floor(divisor) is some(division) and division.remainder.is_zero() {
      // The answer is still root * √rest.
      invariant rest.value() > 0 and is_taken_out(root.value(), rest.value(), number.value())

      factor = bare_root(Real.of(trial))
      proof take_out(
        root.value(),
        factor.value(),
        trial,
        division.quotient.value(),
        rest.value(),
        number.value(),
      )
      rest = division.quotient
      root = root.mul(factor)
    }
  }

  last = rest.magnitude.sqrt().to_integer()
  factor = if last.mul(last) == rest { Real.whole(last) } else { bare_root(Real.whole(rest)) }
  proof square_of_whole(factor.value(), last.value())
  proof take_out(root.value(), factor.value(), rest.value(), 1, rest.value(), number.value())
  root.mul(factor)
}
