// Signs, and the rules for combining them.

pub table Sign | value: Int | symbol: Str {
  negative     | -1         | "-"
  zero         | 0          | "0"
  positive     | 1          | "+"
}

pub fn Sign.of(number: Int) -> Sign {
  claim result.value == number.sign()

  if number < 0 { :negative } else if number == 0 { :zero } else { :positive }
}

pub spec fn Sign.describes(self, number: Int) -> Bool {
  match self {
    :negative => number < 0
    :zero => number == 0
    :positive => number > 0
  }
}

// The sign of a product.
pub fn Sign.times(self, other: Sign) -> Sign {
  claim every a: Int, b: Int {
    if @describes(a) and other.describes(b) { result.describes(a * b) }
  }

  Sign.of(@value * other.value)
}

// The sign of a sum, or none if the signs are opposite, when it depends on which term is larger.
pub fn Sign.plus(self, other: Sign) -> Sign? {
  claim (result is none) == (@value * other.value < 0)
  claim every a: Int, b: Int {
    if @describes(a) and other.describes(b) and result is some(sum) { sum.describes(a + b) }
  }

  if self is :zero { other } else if other is :zero or other == self { self } else { none }
}
