// Why one number can stand for each column of a chart.
part of solver

spec fn is_domain_of_first(domain: NumberSet, problem: Inequality, count: Int) -> Bool {
  first = problem.comparisons[..max(0, min(count, problem.comparisons.size))]
  every x: Value {
    domain.contains(x) == every comparison in first { comparison.difference_at(x).is_defined() }
  }
}

spec fn are_right_at(parts: [Part], comparisons: [Comparison], x: Value) -> Bool {
  parts.size == comparisons.size
    and every at, part in parts { part.set.contains(x) == comparisons[at].is_true_at(x) }
}

spec fn agrees_with(case: Case, comparison: Comparison) -> Bool {
  case.span.is_in_order() and every x: Value {
    if case.span.contains(x) { case.agrees_at(x, comparison.difference_at(x)) }
  }
}

proof fn same_meaning(comparison: Comparison, difference: Expression) {
  require every x: Value { comparison.difference_at(x).is_same(difference.at(x)) }
  claim every case: Case, x: Value {
    if case.agrees_at(x, difference.at(x)) { case.agrees_at(x, comparison.difference_at(x)) }
  } by {
    if case.value is some(product) {
      quotient.chain(comparison.difference_at(x), difference.at(x), product.at(x))
    }
  }
}

proof fn one_sign_in_a_cell(case: Case, comparison: Comparison, zeros: [Real], line: NumberLine) {
  require agrees_with(case, comparison), case.span.is_cut_at(zeros + case.excluded, line)
  require if case.value is some(product) { cases.are_zeros_of(product, case.span, zeros) }
  claim every x: Value, y: Value {
    if case.span.contains(y) and are_alike(x, y, line.points) { is_alike_at(comparison, x, y) }
  } by {
    number_line.alike_in_a_cell(line, x, y)
    prove are_alike(x, y, zeros) and is_among(x, case.excluded) == is_among(y, case.excluded)
    if case.value is some(product) {
      quotient.same_sign(comparison.difference_at(x), product.at(x))
    }
  }
}

spec fn is_alike_at(comparison: Comparison, x: Value, y: Value) -> Bool {
  (a, b) = (comparison.difference_at(x), comparison.difference_at(y))
  a.is_defined() == b.is_defined() and (not a.is_defined() or a.sign() == b.sign())
}
