// Splits an expression into cases, in each of which it has no absolute values.
import ./cells
import ./inequality { Expression }
import ./polynomial { Polynomial }
import ./product { Product }
import ./real { Real }
import ./span { Span }

// How one pair of bars was removed.
pub data Opening { inside: Text, is_negated: Bool }

pub data Case {
  span: Span,
  value: Product?,  // This is none if a denominator is zero all through the span.
  openings: List<Opening> = [],
  excluded: List<Real> = [],  // The zeros of every denominator, including those that canceled.
}

// Returns cases that cover the span, from left to right.
pub fn split(expression: Expression, span: Span) -> List<Case> {
  match expression {
    :number(number) => [Case { span: copy span, value: Product.of_number(number) }]
    :variable => [Case { span: copy span, value: Product.of(Polynomial.variable()) }]
    :sum(terms) => combine(terms, span, :add)
    :product(factors) => combine(factors, span, :multiply)
    :power(base, exponent) =>
      split(base, span).map(case => Case { ..case, value: case.value?.pow(exponent) })
    :reciprocal(denominator, _) => split(denominator, span).map(case => case.reciprocal())
    :absolute(inside, typed) => split(inside, span).flat_map(case => case.absolute(typed))
  }
}

table Operation | identity: Int {
  add           | 0
  multiply      | 1
}

// Each part splits the cases of the parts before it further.
fn combine(parts: [Expression], span: Span, operation: Operation) -> List<Case> {
  var cases = split(:number(Real.of(operation.identity)), span)
  for part in parts {
    cases = cases.flat_map(left => {
      if left.value is none { return [left] }
      split(part, left.span).map(right => left.joined(right, operation))
    })
  }

  cases
}

// `right` covers all or part of this case's span.
fn Case.joined(self, right: Case, operation: Operation) -> Case {
  Case {
    span: right.span,
    value: match (@value, right.value, operation) {
      (some(a), some(b), :add) => a.add(b)
      (some(a), some(b), :multiply) => a.mul(b)
      else => none
    },
    openings: @openings + right.openings.filter(opening => not @openings.has(opening)),
    excluded: @excluded + right.excluded,
  }
}

fn Case.reciprocal(self) -> Case {
  denominator = @value?.factored() else return self
  if denominator.is_zero() { return Case { ..self, value: none } }

  Case { ..self, value: denominator.reciprocal(), excluded: @excluded + @zeros(denominator) }
}

// Where any factor is zero, above or below the fraction bar. The product has to be factored.
pub fn Case.zeros(self, product: Product) -> List<Real> {
  product.factors.flat_map(factor => @span.zeros(factor.piece))
}

// Starts a new case wherever the inside changes sign. Either sign is right at that number itself,
// since the inside is zero or undefined there.
fn Case.absolute(self, typed: Str) -> List<Case> {
  inside = @value?.factored() else return [self]
  (line, run) = @span.cut_at(@zeros(inside))

  var cases = List<Case>(), was_negated: Bool? = none
  for cell in run.first..=run.last {
    if cells.is_point(cell) { continue }

    is_negated = inside.sign_at(line.sample(cell)) is :negative
    if was_negated != is_negated {
      cases.push(Case {
        span: Span { low: line.start_of(cell) },
        value: inside.mul(Product.of_number(Real.of(if is_negated { -1 } else { 1 }))),
        openings: @openings + [Opening { inside: typed, is_negated }],
        excluded: @excluded,
      })
    }

    cases[cases.size - 1].span.high = line.end_of(cell)
    was_negated = is_negated
  }

  cases
}
