// Checks the learner's working. Each step is compared with the line before, so that one slip is
// blamed once. The numbers where the problem is undefined are set aside.
part proofs/steps

import ./inequality { Inequality }
import ./marking
import ./notation { Notation }
import ./number_set { NumberSet }
import ./real { Real }
import ./solver { Solution }
import ./span { sturm_is_right }
import ./value { Value }

pub data Step { typed: Text, inequality: Inequality }

pub type Change = loses | adds

// An interval or a point that a step loses or adds, and a number in it to try.
pub data Difference { change: Change, place: Text, witness: Real }

pub data Check {
  before: Size,                   // The number of the line that the step was compared with.
  differences: List<Difference>,  // They go from left to right.
  let_in: NumberSet,              // The set-aside numbers that it has, and that line hasn't.
}

pub data Review {
  checks: List<Check?>,  // Each step has one, which is none if it can't be solved exactly.
  last: Size,            // The number of the last line that was solved.
  gives: NumberSet,      // That line's set, less the set-aside numbers.
}

// Line 0 is the problem, and the steps are numbered from 1.
pub fn nth_inequality(problem: Inequality, steps: [Step], number: Size) -> read Inequality {
  if number == 0 { problem } else { steps[number - 1].inequality }
}

// The two lines are true of the same numbers, wherever the problem is defined.
spec fn agree(problem: Inequality, before: Inequality, now: Inequality) -> Bool {
  every x: Value {
    if problem.is_defined_at(x) { before.is_true_at(x) == now.is_true_at(x) }
  }
}

spec fn Difference.is_real(self, problem: Inequality, before: Inequality, now: Inequality) -> Bool {
  x = @witness.value()
  problem.is_defined_at(x) and match @change {
    :loses => before.is_true_at(x) and not now.is_true_at(x)
    :adds => now.is_true_at(x) and not before.is_true_at(x)
  }
}

spec fn Check.is_right_for(self, problem: Inequality, before: Inequality, now: Inequality) -> Bool {
  @follows() == agree(problem, before, now)
    and (every difference in @differences { difference.is_real(problem, before, now) })
    and every x: Value {
      @let_in.contains(x)
        == (now.is_true_at(x) and not problem.is_defined_at(x) and not before.is_true_at(x))
    }
}

// Of the problem and the first `count` steps, this line is the last that was solved.
spec fn is_last_solved(number: Int, checks: [Check?], count: Int) -> Bool {
  0 <= number <= count <= checks.size
    and (number == 0 or checks[number - 1] is not none)
    and every at in number..count { checks[at] is none }
}

// Each step that has a check was rightly compared with the last line before it that was solved.
spec fn are_right(checks: [Check?], problem: Inequality, steps: [Step]) -> Bool {
  checks.size <= steps.size and every at, found in checks {
    if found is some(check) {
      is_last_solved(check.before, checks, at)
        and check.is_right_for(
          problem,
          nth_inequality(problem, steps, check.before),
          steps[at].inequality,
        )
    }
  }
}

data Solved { inequality: Inequality, solution: Solution }

pub fn review(
  problem: Inequality,
  solution: Solution,
  steps: [Step],
  notation: Notation,
) -> Review {
  spec is_sound = sturm_is_right() and solution.solves(problem)
  claim result.checks.size == steps.size and is_last_solved(result.last, result.checks, steps.size)
  claim every at, check in result.checks {
    (check is not none) == (solver.solve(steps[at].inequality) returns _)
  }

  claim if is_sound { are_right(result.checks, problem, steps) }
  claim if is_sound {
    every x: Value {
      result.gives.contains(x)
        == (problem.is_defined_at(x) and nth_inequality(problem, steps, result.last).is_true_at(x))
    }
  }

  // Working that ends in a wrong answer is never said to follow all the way.
  claim every answer: NumberSet {
    if is_sound and not marking.is_right(answer, problem) {
      result.has_slip() or not result.leads_to(answer)
    }
  }

  var checks = List<Check?>(), last: Size = 0, before = Solved { inequality: problem, solution }
  for at, step in steps {
    invariant checks.size == at and is_last_solved(last, checks, at)
    invariant every done, check in checks {
      (check is not none) == (solver.solve(steps[done].inequality) returns _)
    }

    invariant before.inequality == nth_inequality(problem, steps, last)
    invariant if is_sound { before.is_right() and are_right(checks, problem, steps) }
    invariant if is_sound {
      agree(problem, problem, before.inequality)
        or any found in checks { found is some(check) and not check.follows() }
    }

    now = solved(step.inequality) else {
      checks.push(none)
      continue
    }

    checks.push(Check {
      before: last,
      differences: differences(before, now, solution.domain, notation),
      let_in: now.solution.set.without(solution.domain).without(before.solution.set),
    })

    last = at + 1
    before = now
  }

  Review { checks, last, gives: before.solution.set.intersection(solution.domain) }
}

// Returns none if it can't be solved exactly.
fn solved(inequality: Inequality) -> Solved? {
  claim if result is some(found) {
    found.inequality == inequality and (not sturm_is_right() or found.is_right())
  }

  solution = solver.solve(inequality) catch _ { return none }
  Solved { inequality, solution }
}

fn differences(
  before: Solved,
  now: Solved,
  domain: NumberSet,
  notation: Notation,
) -> List<Difference> {
  claim every problem: Inequality {
    if before.is_right() and now.is_right() and is_domain_of(domain, problem) {
      result.is_empty() == agree(problem, before.inequality, now.inequality)
        and every difference in result {
          difference.is_real(problem, before.inequality, now.inequality)
        }
    }
  }

  var found =
    surplus(before, now, domain, :loses, notation) + surplus(now, before, domain, :adds, notation)
  found.sort_with((a, b) => a.witness.is_below(b.witness))
  found
}

// Where in the domain one line is true and the other isn't. Those numbers are marked as if they'd
// been added to the other's answer, so that they're split up and picked as for a wrong answer.
fn surplus(
  one: Solved,
  other: Solved,
  domain: NumberSet,
  change: Change,
  notation: Notation,
) -> List<Difference> {
  spec is_sound = one.is_right() and other.is_right()
  claim if is_sound {
    result.is_empty() == every x: Value { not is_surplus(x, one, other, domain) }
  }

  claim if is_sound {
    every found in result {
      found.change == change and is_surplus(found.witness.value(), one, other, domain)
    }
  }

  answer = other.solution.set.union(one.solution.set.intersection(domain))
  marking.mistakes(other.inequality, other.solution, answer, notation)
    .map(mistake => Difference { change, place: mistake.place, witness: mistake.witness })
}

pub fn Check.follows(self) -> Bool { @differences.is_empty() }

// Whether any step was found not to follow.
pub fn Review.has_slip(self) -> Bool {
  @checks.any(check => check is some(checked) and not checked.follows())
}

pub fn Review.leads_to(self, answer: NumberSet) -> Bool { answer.equals(@gives) }
