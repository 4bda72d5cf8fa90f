// An inequality as it was typed, and what happens when a number is put into it. Nothing here
// simplifies, so no denominator can get lost.
part proofs/inequality

import ./quotient { Quotient }
import ./real { Real }
import ./relation { Relation }
import ./value { Value }

pub type Expression =
  | number(Real)
  | variable
  | sum(List<Expression>)
  | product(List<Expression>)
  | power(Expression, Size)
  | reciprocal(denominator: Expression, typed: Text)
  | absolute(inside: Expression, typed: Text)

pub data Side { expression: Expression, typed: Text }
pub data Comparison { left: Side, relation: Relation, right: Side }

// How an inequality's comparisons are joined. Each is named by its position.
pub type Logic = comparison(Size) | all_of(List<Logic>) | any_of(List<Logic>)

// The comparisons are in the order that they were typed. A chain such as 1 < |x| < 2 has several.
pub data Inequality { variable: Char, comparisons: List<Comparison>, logic: Logic }

pub data ZeroDenominator { typed: Text }

// What an expression means at any real number. It's undefined if any denominator in it is zero.
pub spec fn Expression.at(self, x: Value) -> Quotient {
  match self {
    :number(number) => Quotient.of(number.value())
    :variable => Quotient.of(x)
    :sum(terms) => sum_at(terms, terms.size, x)
    :product(factors) => product_at(factors, factors.size, x)
    :power(base, exponent) => base.at(x).power(exponent)
    :reciprocal(denominator, _) => denominator.at(x).reciprocal()
    :absolute(inside, _) => inside.at(x).abs()
  }
}

// The sum of the first `count` terms.
pub spec fn sum_at(terms: [Expression], count: Int, x: Value) -> Quotient {
  if count <= 0 or count > terms.size { return Quotient.of(Value.of(0)) }
  sum_at(terms, count - 1, x).plus(terms[count - 1].at(x))
}

pub spec fn product_at(factors: [Expression], count: Int, x: Value) -> Quotient {
  if count <= 0 or count > factors.size { return Quotient.of(Value.of(1)) }
  product_at(factors, count - 1, x).times(factors[count - 1].at(x))
}

// Whether any denominator in it, however deep, is zero at x.
pub spec fn Expression.divides_by_zero_at(self, x: Value) -> Bool {
  match self {
    :number(_) | :variable => false
    :sum(parts) | :product(parts) => parts.count(part => part.divides_by_zero_at(x)) > 0
    :power(inner, _) | :absolute(inner, _) => inner.divides_by_zero_at(x)
    :reciprocal(below, _) => below.divides_by_zero_at(x) or below.at(x).sign() == 0
  }
}

pub spec fn Inequality.divides_by_zero_at(self, x: Value) -> Bool {
  claim result == not @is_defined_at(x) by { each_side_is_defined(self, x) }

  any comparison in @comparisons {
    comparison.left.expression.divides_by_zero_at(x)
      or comparison.right.expression.divides_by_zero_at(x)
  }
}

pub spec fn Comparison.difference_at(self, x: Value) -> Quotient {
  @left.expression.at(x).minus(@right.expression.at(x))
}

pub spec fn Comparison.is_true_at(self, x: Value) -> Bool {
  @difference_at(x).is_defined() and @relation.holds_between(@difference_at(x).sign(), 0)
}

pub spec fn Inequality.is_defined_at(self, x: Value) -> Bool {
  every comparison in @comparisons { comparison.difference_at(x).is_defined() }
}

pub spec fn Logic.is_true_at(self, comparisons: [Comparison], x: Value) -> Bool {
  match self {
    :comparison(at) => at < comparisons.size and comparisons[at].is_true_at(x)
    :all_of(parts) => every part in parts { part.is_true_at(comparisons, x) }
    :any_of(parts) => any part in parts { part.is_true_at(comparisons, x) }
  }
}

// A zero denominator rules a number out, even if the other side of an `or` holds.
pub spec fn Inequality.is_true_at(self, x: Value) -> Bool {
  @is_defined_at(x) and @logic.is_true_at(@comparisons, x)
}

pub Comparison is Shown {
  fn text(self) -> Text { "{@left.typed} {@relation.symbol} {@right.typed}" }
}

pub fn Expression.negated(take self) -> Expression { :product([:number(Real.of(-1)), self]) }

// The left side minus the right.
pub fn Comparison.difference(self) -> Expression {
  claim every x: Value { @difference_at(x).is_same(result.at(x)) } by {
    is_difference(self, result, x)
  }

  :sum([@left.expression, @right.expression.negated()])
}

pub fn Expression.has_variable(self) -> Bool {
  match self {
    :number(_) => false
    :variable => true
    :sum(parts) | :product(parts) => parts.any(part => part.has_variable())
    :power(inner, _) | :reciprocal(inner, _) | :absolute(inner, _) => inner.has_variable()
  }
}

// Fails with the first denominator that's zero.
pub fn Expression.value_at(self, x: Real) -> Real {
  claim fails == not @at(x.value()).is_defined() by { undefined_if_a_part_is(self, x.value()) }
  claim if succeeds { @at(x.value()).has_value(result.value()) } by {
    if succeeds { value_from_inside(self, x.value(), result.value()) }
  }

  match self {
    :number(number) => number
    :variable => copy x
    :sum(terms) => {
      var total = Real.of(0)
      for done, term in terms {
        // The total is that of the terms so far.
        invariant sum_at(terms, done, x.value()).has_value(total.value())

        spec before = total.value()
        part = term.value_at(x)
        total = total.add(part)
        proof quotient.value_of_sum(
          sum_at(terms, done, x.value()),
          term.at(x.value()),
          before,
          part.value(),
          total.value(),
        )
      }

      total
    }
    :product(factors) => {
      var total = Real.of(1)
      for done, factor in factors {
        // The total is that of the factors so far.
        invariant product_at(factors, done, x.value()).has_value(total.value())

        spec before = total.value()
        part = factor.value_at(x)
        total = total.mul(part)
        proof quotient.value_of_product(
          product_at(factors, done, x.value()),
          factor.at(x.value()),
          before,
          part.value(),
          total.value(),
        )
      }

      total
    }
    :power(base, exponent) => base.value_at(x).pow(exponent)
    :reciprocal(denominator, typed) => denominator.value_at(x).reciprocal()
      else fail ZeroDenominator { typed }
    :absolute(inside, _) => inside.value_at(x).abs()
  }
}

// What a comparison comes to at one number.
pub type Trial = undefined(denominator: Text) | values(left: Real, right: Real)

pub fn Comparison.trial(self, x: Real) -> Trial {
  claim (result is :values(_, _)) == @difference_at(x.value()).is_defined()
  claim if result is :values(left, right) {
    @left.expression.at(x.value()).has_value(left.value())
      and @right.expression.at(x.value()).has_value(right.value())
  }

  claim if result is :values(left, right) {
    left.value().compare(right.value()) == @difference_at(x.value()).sign()
  } by {
    if result is :values(left, right) {
      quotient.sign_of_difference(
        @left.expression.at(x.value()),
        @right.expression.at(x.value()),
        left.value(),
        right.value(),
      )
    }
  }

  Trial.values(@left.expression.value_at(x), @right.expression.value_at(x)) catch zero {
    :undefined(zero.typed)
  }
}

// Whether it's true at x, or none if it's undefined there.
fn Comparison.truth_at(self, x: Real) -> Bool? {
  claim (result is not none) == @difference_at(x.value()).is_defined()
  claim (result == true) == @is_true_at(x.value())

  :values(left, right) = @trial(x) else return none
  @relation.allows(left.compare(right))
}

pub fn Comparison.holds_at(self, x: Real) -> Bool {
  claim result == @is_true_at(x.value())

  @truth_at(x) == true
}

pub fn Inequality.holds_at(self, x: Real) -> Bool {
  claim result == @is_true_at(x.value())

  var truths = List<Bool>()
  for done, comparison in @comparisons {
    invariant truths.size == done
    invariant every at in 0..done {
      truths[at] == @comparisons[at].is_true_at(x.value())
        and @comparisons[at].difference_at(x.value()).is_defined()
    }

    // One that's undefined rules x out, even if the other side of an `or` holds.
    truth = comparison.truth_at(x) else return false
    truths.push(truth)
  }

  @logic.holds(truths)
}

// `truths` says whether each comparison holds.
fn Logic.holds(self, truths: [Bool]) -> Bool {
  claim every comparisons: List<Comparison>, x: Value {
    if truths.size == comparisons.size
        and (every at, truth in truths { truth == comparisons[at].is_true_at(x) }) {
      result == @is_true_at(comparisons, x)
    }
  }

  match self {
    :comparison(at) => truths[at]
    :all_of(parts) => parts.all(part => part.holds(truths))
    :any_of(parts) => parts.any(part => part.holds(truths))
  }
}

// The first denominator that this number makes zero, as it was typed.
pub fn Inequality.zero_denominator_at(self, x: Real) -> Text? {
  claim if result is not none { not @holds_at(x) }
  claim (result is none) == @is_defined_at(x.value())

  for comparison in @comparisons {
    if comparison.trial(x) is :undefined(denominator) { return denominator }
  }

  none
}
