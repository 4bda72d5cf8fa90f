// The real numbers, as claims speak of them. They're defined here from whole numbers, and share
// nothing with real.stet, which is proved against them. Nothing here runs.
part proofs/limits, proofs/algebra

import ./proofs/ratio { Ratio }

// Any real number that can be written with arithmetic and square roots. It's the limit of its
// estimates. One number has many forms, so compare with `is_same`.
pub spec type Value =
  | whole(Int)
  | ratio(Ratio)
  | sum(Value, Value)
  | product(Value, Value)
  | root(Value)

// Works the number out with each square root rounded down to a multiple of 1/n.
pub spec fn Value.estimate(self, n: Int) -> Ratio {
  require n > 0

  match self {
    :whole(number) => Ratio { top: number, bottom: 1 }
    :ratio(number) => number
    :sum(a, b) => a.estimate(n).plus(b.estimate(n))
    :product(a, b) => a.estimate(n).times(b.estimate(n))
    :root(a) => a.estimate(n).root(n)
  }
}

spec data Precision { n: Int } where n > 0
spec data Margin { k: Int, from: Int } where k > 0 and from > 0

// From some precision on, every estimate is at least 1/k from zero, on the same side.
spec fn Value.stays_clear(self, side: Int, margin: Margin) -> Bool {
  every precision: Precision {
    if precision.n >= margin.from { @estimate(precision.n).is_clear(side, margin.k) }
  }
}

spec fn Value.is_on(self, side: Int) -> Bool {
  any margin: Margin { @stays_clear(side, margin) }
}

// 1, 0 or -1.
pub spec fn Value.sign(self) -> Int {
  opaque

  claim -1 <= result <= 1

  if @is_on(1) { 1 } else if @is_on(-1) { -1 } else { 0 }
}

pub spec fn Value.of(number: Int) -> Value {
  claim result.sign() == number.sign() by {
    sign_of_exact(:whole(number), Ratio { top: number, bottom: 1 })
  }

  :whole(number)
}

pub spec fn Value.times(self, other: Value) -> Value {
  claim result.sign()
      == if @sign() == 0 { 0 } else if @sign() > 0 { other.sign() } else { -other.sign() } by {
    sign_of_product(self, other)
  }

  :product(self, other)
}

pub spec fn Value.neg(self) -> Value {
  claim result.sign() == -@sign()

  Value.of(-1).times(self)
}

pub spec fn Value.plus(self, other: Value) -> Value {
  claim if @sign() == 0 or @sign() == other.sign() { result.sign() == other.sign() } by {
    signs_add(self, other)
  }

  claim if other.sign() == 0 { result.sign() == @sign() } by { signs_add(self, other) }

  :sum(self, other)
}

pub spec fn Value.minus(self, other: Value) -> Value { @plus(other.neg()) }

pub spec fn Value.squared(self) -> Value { @times(self) }

pub spec fn Value.power(self, exponent: Int) -> Value {
  if exponent <= 0 { Value.of(1) } else { @power(exponent - 1).times(self) }
}

// The sign of this number minus the other.
pub spec fn Value.compare(self, other: Value) -> Int {
  opaque

  claim result == @minus(other).sign()
  claim if other.sign() == 0 { result == @sign() }
  claim if self == other { result == 0 } by { rearrange(@minus(self), Value.of(0)) }
  claim if result == 0 { @sign() == other.sign() } by { rearrange(self, @minus(other).plus(other)) }

  @minus(other).sign()
}

pub spec fn Value.is_same(self, other: Value) -> Bool { @compare(other) == 0 }

pub spec fn Value.abs(self) -> Value {
  if @sign() < 0 { @neg() } else { self }
}

pub spec fn Value.is_inverse_of(self, other: Value) -> Bool { @times(other).is_same(Value.of(1)) }

pub spec fn Value.is_root_of(self, square: Value) -> Bool {
  @sign() >= 0 and @squared().is_same(square)
}

pub spec fn Value.has_floor(self, floor: Int) -> Bool {
  @compare(Value.of(floor)) >= 0 and @compare(Value.of(floor + 1)) < 0
}

// The root of a positive number is positive, and its square is that number.
pub proof fn is_square_root(x: Value) {
  require x.sign() > 0
  claim Value.root(x).sign() > 0, Value.root(x).squared().is_same(x)

  root_squares_back(x, 1)
  root_squares_back(x, -1)
  prove every margin: Margin { not Value.root(x).stays_clear(-1, margin) } by {
    at = Precision { n: margin.from }
    prove not Value.root(x).estimate(at.n).is_clear(-1, margin.k)
  }
}

pub spec fn Value.is_exactly(self, number: Ratio) -> Bool {
  every at: Precision { @estimate(at.n) == number }
}

// A number whose estimates never change has their sign.
pub proof fn sign_of_exact(x: Value, number: Ratio) {
  require x.is_exactly(number)
  claim x.sign() == number.top.sign()

  has_one_side(x)
  if number.top != 0 {
    prove x.stays_clear(number.top.sign(), Margin { k: number.bottom, from: 1 })
  }
}

// Ordinary algebra. To show that one expression has some sign, rearrange it into sums and products
// of others whose signs are known.
pub proof fn rearrange(a: Value, b: Value) {
  require a.is_rearranged(b)
  claim a.sign() == b.sign()

  // The prover uses this for the other side too, and from b to a.
  if a.is_on(1) { side_is_kept(a, b, 1) }
}

pub proof fn order_flips(a: Value, b: Value) {
  about a.compare(b)
  claim a.compare(b) == -b.compare(a)

  rearrange(a.minus(b), b.minus(a).neg())
}

pub proof fn order_chains(a: Value, b: Value, c: Value) {
  about a.compare(b), b.compare(c)
  claim if a.compare(b) == 0 or a.compare(b) == b.compare(c) { a.compare(c) == b.compare(c) }
  claim if b.compare(c) == 0 { a.compare(c) == a.compare(b) }

  rearrange(a.minus(c), a.minus(b).plus(b.minus(c)))
}

// Two numbers are the same if their difference can be rearranged into something that's zero.
pub proof fn differ_by(a: Value, b: Value, difference: Value) {
  require a.minus(b).is_rearranged(difference)
  claim a.compare(b) == difference.sign()

  rearrange(a.minus(b), difference)
}

pub proof fn identity(a: Value, b: Value) {
  require a.is_rearranged(b)
  claim a.is_same(b)

  differ_by(a, b, Value.of(0))
}

pub proof fn substitute(a: Value, b: Value, c: Value, d: Value) {
  require a.is_same(c), b.is_same(d)
  claim a.plus(b).is_same(c.plus(d)), a.times(b).is_same(c.times(d))

  differ_by(a.plus(b), c.plus(d), a.minus(c).plus(b.minus(d)))
  differ_by(a.times(b), c.times(d), a.minus(c).times(b).plus(b.minus(d).times(c)))
}

pub proof fn exponents_add(x: Value, m: Int, n: Int) {
  require m >= 0, n >= 0
  claim x.power(m).times(x.power(n)).is_rearranged(x.power(m + n))
  claim x.power(m).times(x.power(n)).is_same(x.power(m + n))

  if n > 0 { exponents_add(x, m, n - 1) }
  identity(x.power(m).times(x.power(n)), x.power(m + n))
}

pub proof fn opposites_reverse() {
  claim every a: Value, b: Value { a.neg().compare(b) == b.neg().compare(a) } by {
    differ_by(a.neg(), b, b.neg().minus(a))
  }
}

pub proof fn scaling_keeps_order(a: Value, b: Value, scale: Value) {
  claim if scale.sign() > 0 { a.times(scale).compare(b.times(scale)) == a.compare(b) }

  differ_by(a.times(scale), b.times(scale), a.minus(b).times(scale))
}

pub proof fn power_of_one(n: Int) {
  claim Value.of(1).power(n).is_same(Value.of(1))

  if n > 0 {
    power_of_one(n - 1)
    identity(Value.of(1).power(n - 1).times(Value.of(1)), Value.of(1).power(n - 1))
  }
}

pub proof fn same_power(a: Value, b: Value, n: Int) {
  require a.is_same(b)
  claim a.power(n).is_same(b.power(n))

  if n > 0 {
    same_power(a, b, n - 1)
    substitute(a.power(n - 1), a, b.power(n - 1), b)
  }
}

pub proof fn power_distributes(a: Value, b: Value, n: Int) {
  claim a.times(b).power(n).is_rearranged(a.power(n).times(b.power(n)))

  if n > 0 { power_distributes(a, b, n - 1) }
}

pub proof fn exponents_multiply(x: Value, m: Int, n: Int) {
  require n >= 0
  claim x.power(m).power(n).is_rearranged(x.power(m * n))

  if n > 0 {
    exponents_multiply(x, m, n - 1)
    if m > 0 { exponents_add(x, m * (n - 1), m) }
  }
}

pub proof fn sign_of_power(x: Value, n: Int) {
  claim x.power(n).sign() == if n <= 0 { 1 } else if n % 2 == 0 { x.sign().abs() } else { x.sign() }

  if n > 0 { sign_of_power(x, n - 1) }
}
