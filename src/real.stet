// Exact numbers that are built from fractions by arithmetic and square roots.
part real_text

import big { Integer }
import ./fraction { Fraction }
import ./sign { Sign }

// A surd is base + scale * √radicand. Its radicand is positive, and is its outermost one: every
// root inside its three parts comes earlier by `radicand_order`. So arithmetic can work on one root
// at a time, and ends at fractions.
//
// One value can have several forms. Compare with `equals`, and not with `==`.
pub type Real = rational(Fraction) | surd(base: Real, scale: Real, radicand: Real)

// Radicands are split into primes up to here, so that √8 is shown as 2√2. Only a number's looks
// depend on this, and never how it compares.
const largest_trial_prime = 1000

pub fn Real.of(number: Int) -> Real { :rational(Fraction.of(number)) }

pub fn Real.whole(number: Integer) -> Real { :rational(Fraction.whole(number)) }

fn surd(take base: Real, take scale: Real, radicand: Real) -> Real {
  if scale is :rational(number) and number.sign() is :zero { return base }
  :surd(base, scale, copy radicand)
}

// How deeply square roots are nested.
fn Real.depth(self) -> Int {
  match self {
    :rational(_) => 0
    :surd(_, _, radicand) => radicand.depth() + 1
  }
}

fn radicand_order(a: Real, b: Real) -> Sign {
  if a == b { return :zero }
  if a.depth() == b.depth() { a.compare(b) } else { Sign.of(a.depth() - b.depth()) }
}

// Both `add` and `mul` take apart the operand whose outermost root comes later.
pub fn Real.add(self, other: Real) -> Real {
  match (self, other) {
    (:rational(a), :rational(b)) => :rational(a.add(b))
    (:rational(_), :surd(_, _, _)) => other.add(self)
    (:surd(a, b, root), :rational(_)) => surd(a.add(other), copy b, root)
    (:surd(a, b, root), :surd(c, d, other_root)) => match radicand_order(root, other_root) {
      :negative => surd(c.add(self), copy d, other_root)
      :zero => surd(a.add(c), b.add(d), root)
      :positive => surd(a.add(other), copy b, root)
    }
  }
}

pub fn Real.mul(self, other: Real) -> Real {
  match (self, other) {
    (:rational(a), :rational(b)) => :rational(a.mul(b))
    (:rational(_), :surd(_, _, _)) => other.mul(self)
    (:surd(a, b, root), :rational(_)) => surd(a.mul(other), b.mul(other), root)
    (:surd(a, b, root), :surd(c, d, other_root)) => match radicand_order(root, other_root) {
      :negative => surd(c.mul(self), d.mul(self), other_root)
      :zero => surd(a.mul(c).add(b.mul(d).mul(root)), a.mul(d).add(b.mul(c)), root)
      :positive => surd(a.mul(other), b.mul(other), root)
    }
  }
}

pub fn Real.neg(self) -> Real {
  match self {
    :rational(number) => :rational(number.neg())
    :surd(base, scale, radicand) => :surd(base.neg(), scale.neg(), copy radicand)
  }
}

pub fn Real.sub(self, other: Real) -> Real { @add(other.neg()) }

pub fn Real.times(self, number: Int) -> Real { @mul(Real.of(number)) }

pub fn Real.squared(self) -> Real { @mul(self) }

pub fn Real.half(self) -> Real { @div(Real.of(2)) }

pub fn Real.abs(self) -> Real {
  if @sign() is :negative { @neg() } else { self }
}

// Anything to the power 0 is 1.
pub fn Real.pow(self, exponent: Size) -> Real {
  if exponent == 0 { return Real.of(1) }
  even_part = @pow(exponent / 2).squared()
  if exponent % 2 == 0 { even_part } else { even_part.mul(self) }
}

// (base + scale * √radicand) * (base - scale * √radicand), which is free of that root.
fn norm(base: Real, scale: Real, radicand: Real) -> Real {
  base.squared().sub(scale.squared().mul(radicand))
}

// Returns none for zero.
pub fn Real.reciprocal(self) -> Real? {
  match self {
    :rational(number) => :rational(try number.reciprocal())
    :surd(base, scale, radicand) => {
      if norm(base, scale, radicand).reciprocal() is some(inverse) {
        return surd(base, scale.neg(), radicand).mul(inverse)
      }

      // The two terms are the same size, so they either cancel or add up to twice the base.
      if @is_zero() { none } else { base.times(2).reciprocal() }
    }
  }
}

// For a divisor that's known not to be zero.
pub fn Real.div(self, divisor: Real) -> Real {
  @mul(divisor.reciprocal() else panic("the divisor isn't zero"))
}

pub fn Real.sign(self) -> Sign {
  match self {
    :rational(number) => number.sign()
    :surd(base, scale, radicand) => {
      base_sign = base.sign()

      // Of two terms with opposite signs, the one with the larger square wins.
      base_sign.plus(scale.sign()) else base_sign.times(norm(base, scale, radicand).sign())
    }
  }
}

pub fn Real.is_zero(self) -> Bool { @sign() is :zero }

// The sign of this number minus the other.
pub fn Real.compare(self, other: Real) -> Sign { @sub(other).sign() }

pub fn Real.equals(self, other: Real) -> Bool { @compare(other) is :zero }

pub fn Real.is_below(self, other: Real) -> Bool { @compare(other) is :negative }

pub fn Real.floor(self) -> Integer {
  match self {
    :rational(number) => number.floor()
    :surd(base, scale, radicand) => {
      // Each term is rounded by less than 1, so this starts at most 2 below the answer.
      root = scale.squared().mul(radicand).floor().magnitude.sqrt().to_integer()
      var floor = base.floor().add(root.mul_int(scale.sign().value)).sub_int(1)
      while not @is_below(Real.whole(floor.add_int(1))) { floor = floor.add_int(1) }
      floor
    }
  }
}

// The nearest whole number. A tie goes up.
pub fn Real.round(self) -> Integer { @add(Real.of(1).half()).floor() }

// Returns none for a negative number.
pub fn Real.sqrt(self) -> Real? {
  match @sign() {
    :negative => none
    :zero => Real.of(0)
    :positive => match self {
      :rational(number) => whole_sqrt(number.top).div(whole_sqrt(number.bottom))
      :surd(_, _, _) => @unnested_sqrt() else surd(Real.of(0), Real.of(1), self)
    }
  }
}

// Finds roots such as √(3 + 2√2), which is 1 + √2.
fn Real.unnested_sqrt(self) -> Real? {
  :surd(base, scale, radicand) = self else return none
  difference = norm(base, scale, radicand)
  if base is not :rational(_) or difference is not :rational(_) { return none }

  root = try difference.sqrt()
  if root is not :rational(_) { return none }

  larger = try base.add(root).half().sqrt()
  smaller = try base.sub(root).half().sqrt()
  larger.add(smaller.times(scale.sign().value))
}

// The square root of a positive whole number.
fn whole_sqrt(number: Integer) -> Real {
  var rest = copy number, root = Real.of(1)
  for trial in 2..=largest_trial_prime {
    divisor = Integer.from_int(trial)
    if rest.compare(divisor) < 0 { break }
    while rest.div_rem_floor(divisor) is some(division) and division.remainder.is_zero() {
      rest = division.quotient
      root = root.mul(surd(Real.of(0), Real.of(1), Real.of(trial)))
    }
  }

  last = rest.magnitude.sqrt().to_integer()
  if last.mul(last) == rest { return root.mul(Real.whole(last)) }
  root.mul(surd(Real.of(0), Real.of(1), Real.whole(rest)))
}
