// An inequality as it was typed, and what happens when a number is put into it. Nothing here
// simplifies, so no denominator can get lost.
import ./real { Real }
import ./relation { Relation }

pub type Expression =
  | number(Real)
  | variable
  | sum(List<Expression>)
  | product(List<Expression>)
  | power(Expression, Size)
  | reciprocal(denominator: Expression, typed: Text)
  | absolute(inside: Expression, typed: Text)

pub data Side { expression: Expression, typed: Text }
pub data Comparison { left: Side, relation: Relation, right: Side }

// A chain such as 1 < |x| < 2 has several comparisons, which all have to hold.
pub data Inequality { variable: Char, comparisons: List<Comparison> }

pub data ZeroDenominator { typed: Text }

pub Comparison is Shown {
  fn text(self) -> Text { "{@left.typed} {@relation.symbol} {@right.typed}" }
}

pub fn Expression.negated(take self) -> Expression { :product([:number(Real.of(-1)), self]) }

pub fn Expression.has_variable(self) -> Bool {
  match self {
    :number(_) => false
    :variable => true
    :sum(parts) | :product(parts) => parts.any(part => part.has_variable())
    :power(inner, _) | :reciprocal(inner, _) | :absolute(inner, _) => inner.has_variable()
  }
}

// Fails with the first denominator that's zero.
pub fn Expression.value_at(self, x: Real) -> Real {
  match self {
    :number(number) => number
    :variable => copy x
    :sum(terms) => {
      var total = Real.of(0)
      for term in terms { total = total.add(term.value_at(x)) }
      total
    }
    :product(factors) => {
      var total = Real.of(1)
      for factor in factors { total = total.mul(factor.value_at(x)) }
      total
    }
    :power(base, exponent) => base.value_at(x).pow(exponent)
    :reciprocal(denominator, typed) => denominator.value_at(x).reciprocal()
      else fail ZeroDenominator { typed }
    :absolute(inside, _) => inside.value_at(x).abs()
  }
}

// What a comparison comes to at one number.
pub type Trial = undefined(denominator: Text) | values(left: Real, right: Real)

pub fn Comparison.trial(self, x: Real) -> Trial {
  Trial.values(@left.expression.value_at(x), @right.expression.value_at(x)) catch zero {
    :undefined(zero.typed)
  }
}

pub fn Comparison.holds_at(self, x: Real) -> Bool {
  @trial(x) is :values(left, right) and @relation.allows(left.compare(right))
}

pub fn Inequality.holds_at(self, x: Real) -> Bool {
  @comparisons.all(comparison => comparison.holds_at(x))
}

// The first denominator that this number makes zero, as it was typed.
pub fn Inequality.zero_denominator_at(self, x: Real) -> Text? {
  claim if result is not none { not @holds_at(x) }

  for comparison in @comparisons {
    if comparison.trial(x) is :undefined(denominator) { return denominator }
  }

  none
}
