// The terms that the proof of `review` uses on the way.
part of steps

spec fn Solved.is_right(self) -> Bool { @solution.solves(@inequality) }

spec fn is_domain_of(domain: NumberSet, problem: Inequality) -> Bool {
  every x: Value { domain.contains(x) == problem.is_defined_at(x) }
}

spec fn is_surplus(x: Value, one: Solved, other: Solved, domain: NumberSet) -> Bool {
  domain.contains(x) and one.inequality.is_true_at(x) and not other.inequality.is_true_at(x)
}
