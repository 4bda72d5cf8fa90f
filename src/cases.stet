// Splits an expression into cases, in each of which it has no absolute values.
part proofs/cases

import ./cells { Run }
import ./inequality { Expression }
import ./number_line { NumberLine, are_alike, is_among }
import ./polynomial { Polynomial }
import ./product { Product, factors_at, same_signs, signs_of_factors }
import ./quotient { Quotient }
import ./real { Real }
import ./span { Span, sturm_is_right }
import ./value { Value }

// How one pair of bars was removed.
pub data Opening { inside: Text, is_negated: Bool }

pub data Case {
  span: Span,
  value: Product?,  // This is none if a denominator is zero all through the span.
  openings: List<Opening> = [],
  excluded: List<Real> = [],  // The zeros of every denominator, including those that canceled.
}

// At x, the case is undefined if `meaning` is, and otherwise has that value.
pub spec fn Case.agrees_at(self, x: Value, meaning: Quotient) -> Bool {
  product = @value else return not meaning.is_defined()
  meaning.is_defined() != is_among(x, @excluded) and product.gives(x, meaning)
}

// The case is a part of `whole`, all through which it agrees with the expression.
pub spec fn Case.is_case_of(self, expression: Expression, whole: Span) -> Bool {
  @span.is_in_order() and every x: Value {
    if @span.contains(x) { whole.contains(x) and @agrees_at(x, expression.at(x)) }
  }
}

// Returns cases that cover the span, from left to right.
pub fn split(expression: Expression, span: Span) -> List<Case> {
  claim if succeeds and sturm_is_right() and span.is_in_order() {
    every case in result { case.is_case_of(expression, span) }
  }

  match expression {
    :number(number) => [Case { span: copy span, value: Product.of_number(number) }]
    :variable => [Case { span: copy span, value: Product.of(Polynomial.variable()) }]
    :sum(terms) => combine(terms, span, :add)
    :product(factors) => combine(factors, span, :multiply)
    :power(base, exponent) => split(base, span).map(case => case.pow(exponent))
    :reciprocal(denominator, _) => split(denominator, span).map(case => case.reciprocal())
    :absolute(inside, typed) => split(inside, span).flat_map(case => case.absolute(typed))
  }
}

table Operation | identity: Int {
  add           | 0
  multiply      | 1
}

// Each part splits the cases of the parts before it further.
fn combine(parts: [Expression], span: Span, operation: Operation) -> List<Case> {
  claim if succeeds and sturm_is_right() and span.is_in_order() {
    every case in result { case.is_case_of_first(parts, parts.size, operation, span) }
  }

  var cases: List<Case> = [
    Case { span: copy span, value: Product.of_number(Real.of(operation.identity)) },
  ]
  for done, part in parts {
    invariant if sturm_is_right() and span.is_in_order() {
      every case in cases { case.is_case_of_first(parts, done, operation, span) }
    }

    proof one_more_part(parts, done, operation, span)
    cases = cases.flat_map(case => case.with_part(part, operation))
  }

  cases
}

fn Case.with_part(self, part: Expression, operation: Operation) -> List<Case> {
  claim if succeeds and sturm_is_right() and @span.is_in_order() {
    every case in result { case.is_joining_of(self, part, operation) }
  }

  if @value is none { return [self] }
  split(part, @span).map(right => @joined(right, operation))
}

// `right` covers all or part of this case's span.
fn Case.joined(self, right: Case, operation: Operation) -> Case {
  claim if succeeds { result.span == right.span }
  claim every a: Quotient, b: Quotient, x: Value {
    if succeeds and @agrees_at(x, a) and right.agrees_at(x, b) {
      result.agrees_at(x, operation.applied(a, b))
    }
  }

  Case {
    span: right.span,
    value: match (@value, right.value, operation) {
      (some(a), some(b), :add) => a.add(b)
      (some(a), some(b), :multiply) => a.mul(b)
      else => none
    },
    openings: @openings + right.openings.filter(opening => not @openings.has(opening)),
    excluded: @excluded + right.excluded,
  }
}

pub fn Case.factored(self) -> Case {
  claim if succeeds { result.span == @span }
  claim every a: Quotient, x: Value {
    if succeeds and @agrees_at(x, a) { result.agrees_at(x, a) }
  }

  Case { ..self, value: @value?.factored() }
}

fn Case.pow(self, exponent: Size) -> Case {
  claim if succeeds { result.span == @span }
  claim every a: Quotient, x: Value {
    if succeeds and @agrees_at(x, a) { result.agrees_at(x, a.power(exponent)) }
  }

  Case { ..self, value: @value?.pow(exponent) }
}

fn Case.reciprocal(self) -> Case {
  claim if succeeds { result.span == @span }
  claim every a: Quotient, x: Value {
    if succeeds and sturm_is_right() and @span.contains(x) and @agrees_at(x, a) {
      result.agrees_at(x, a.reciprocal())
    }
  }

  denominator = @value?.factored() else return self
  if denominator.is_zero() { return Case { ..self, value: none } }

  Case { ..self, value: denominator.reciprocal(), excluded: @excluded + @zeros(denominator) }
}

// In the span, the product's factors are zero at these points and no others, and it keeps its sign
// between them.
pub spec fn are_zeros_of(product: Product, span: Span, points: [Real]) -> Bool {
  (every x: Value {
    if span.contains(x) {
      (factors_at(product.factors, x).sign() == 0) == is_among(x, points)
    }
  })
    and every x: Value, y: Value {
      if span.contains(x) and span.contains(y) and are_alike(x, y, points) {
        product.at(x).sign() == product.at(y).sign()
      }
    }
}

// Where any factor is zero, above or below the fraction bar. The product has to be factored.
pub fn Case.zeros(self, product: Product) -> List<Real> {
  claim if succeeds and sturm_is_right() { are_zeros_of(product, @span, result) } by {
    if succeeds and sturm_is_right() { zeros_of_factors(product, @span, result) }
  }

  product.factors.flat_map(factor => @span.zeros(factor.piece))
}

// Starts a new case wherever the inside changes sign. Either sign is right at that number itself,
// since the inside is zero or undefined there.
fn Case.absolute(self, typed: Str) -> List<Case> {
  claim if succeeds and sturm_is_right() and @span.is_in_order() {
    every case in result { case.is_absolute_of(self) }
  }

  inside = @value?.factored() else return [self]
  zeros = @zeros(inside)
  (line, run) = @span.cut_at(zeros)
  spec is_sound = sturm_is_right() and @span.is_in_order()

  var cases = List<Case>(), was_negated: Bool? = none
  for cell in run.first..run.last + 1 {
    invariant if is_sound {
      every case in cases { case.is_absolute_of(self) }
    }

    invariant if is_sound and was_negated is some(negated) {
      cell > 0
        and cases.last() is some(last)
        and last.span.high == line.points.get((cell - 1) / 2)
        and last.span.is_in_order()
        and opens(last.value, inside, negated)
        and last.excluded == @excluded
        and has_side(inside, @span, last.span, negated)
    }

    if cells.is_point(cell) { continue }

    sample = line.sample(cell)
    is_negated = inside.sign_at(sample) is :negative
    gap = Span { low: line.start_of(cell), high: line.end_of(cell) }
    proof if is_sound {
      side_of_gap(inside, @span, zeros, line, run, cell, sample.value(), gap)
    }

    if was_negated != is_negated {
      cases.push(Case {
        span: gap,
        value: opened(inside, is_negated),
        openings: @openings + [Opening { inside: typed, is_negated }],
        excluded: @excluded,
      })
    } else {
      cases[cases.size - 1].span.high = gap.high
    }

    was_negated = is_negated
  }

  cases
}

// The absolute value, for where the inside has the given sign.
fn opened(inside: Product, is_negated: Bool) -> Product {
  claim if succeeds { opens(result, inside, is_negated) } by {
    if succeeds { sign_opens(result, inside, is_negated) }
  }

  sign = Product.of_number(Real.of(if is_negated { -1 } else { 1 }))
  inside.mul(sign)
}
