// What a calculation with division in it comes to, for claims. Nothing here runs.
part proofs/quotient

import ./value { Value }

// top/bottom, which is undefined if the bottom is zero. Whatever is made from an undefined quotient
// is undefined too.
pub spec data Quotient { top: Value, bottom: Value }

pub spec fn Quotient.of(number: Value) -> Quotient { Quotient { top: number, bottom: Value.of(1) } }

pub spec fn Quotient.is_defined(self) -> Bool { @bottom.sign() != 0 }

pub spec fn Quotient.sign(self) -> Int { @top.times(@bottom).sign() }

pub spec fn Quotient.plus(self, other: Quotient) -> Quotient {
  claim result.is_defined() == (@is_defined() and other.is_defined())

  Quotient {
    top: @top.times(other.bottom).plus(other.top.times(@bottom)),
    bottom: @bottom.times(other.bottom),
  }
}

pub spec fn Quotient.times(self, other: Quotient) -> Quotient {
  claim result.is_defined() == (@is_defined() and other.is_defined())

  Quotient { top: @top.times(other.top), bottom: @bottom.times(other.bottom) }
}

pub spec fn Quotient.neg(self) -> Quotient { Quotient.of(Value.of(-1)).times(self) }

pub spec fn Quotient.minus(self, other: Quotient) -> Quotient { @plus(other.neg()) }

pub spec fn Quotient.abs(self) -> Quotient {
  if @sign() < 0 { @neg() } else { self }
}

pub spec fn Quotient.reciprocal(self) -> Quotient {
  claim result.is_defined() == (@is_defined() and @sign() != 0)

  Quotient { top: @bottom.squared(), bottom: @top.times(@bottom) }
}

pub spec fn Quotient.power(self, exponent: Int) -> Quotient {
  claim result.is_defined() == @is_defined()

  if exponent <= 0 {
    Quotient { top: @bottom, bottom: @bottom }
  } else {
    @power(exponent - 1).times(self)
  }
}

pub spec fn Quotient.flipped(self) -> Quotient { Quotient { top: @bottom, bottom: @top } }

pub spec fn Quotient.raised(self, exponent: Int) -> Quotient {
  Quotient { top: @top.power(exponent), bottom: @bottom.power(exponent) }
}

// Whether the other is this one with a common factor taken out. Unlike `comes_to`, this still says
// something where that factor is zero.
pub spec fn Quotient.cancels_to(self, other: Quotient) -> Bool {
  opaque

  any common: Value { @is_scaled(other, common) }
}

// Wherever this one is defined, the other is too, and they're equal. So x²/x comes to x, but x
// doesn't come to x²/x.
pub spec fn Quotient.comes_to(self, other: Quotient) -> Bool {
  not @is_defined()
    or (other.is_defined() and @top.times(other.bottom).is_same(other.top.times(@bottom)))
}

pub spec fn Quotient.has_value(self, number: Value) -> Bool {
  @is_defined() and @comes_to(Quotient.of(number))
}

pub spec fn Quotient.is_same(self, other: Quotient) -> Bool {
  @is_defined() == other.is_defined() and @comes_to(other)
}
