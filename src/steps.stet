// Checks the learner's working. Each step is compared with the line before, so that one slip is
// blamed once. The numbers where the problem is undefined are set aside.
import ./inequality { Inequality }
import ./marking
import ./number_set { NumberSet }
import ./real { Real }
import ./solver { Solution }

pub data Step { typed: Text, inequality: Inequality }

pub type Change = loses | adds

// An interval or a point that a step loses or adds, and a number in it to try.
pub data Difference { change: Change, place: Text, witness: Real }

pub data Check {
  before: Size,                   // The number of the line that the step was compared with.
  differences: List<Difference>,  // They go from left to right.
  let_in: NumberSet,              // The set-aside numbers that it has, and that line hasn't.
}

pub data Review {
  checks: List<Check?>,  // Each step has one, which is none if it can't be solved exactly.
  last: Size,            // The number of the last line that was solved.
  gives: NumberSet,      // That line's set, less the set-aside numbers.
}

// Line 0 is the problem, and the steps are numbered from 1.
pub fn line(problem: Inequality, steps: [Step], number: Size) -> read Inequality {
  if number == 0 { problem } else { steps[number - 1].inequality }
}

data Solved { inequality: Inequality, solution: Solution }

pub fn review(problem: Inequality, solution: Solution, steps: [Step]) -> Review {
  var checks = List<Check?>(), last: Size = 0, before = Solved { inequality: problem, solution }
  for at, step in steps {
    now = solved(step.inequality) else {
      checks.push(none)
      continue
    }

    checks.push(Check {
      before: last,
      differences: differences(before, now, solution.domain),
      let_in: now.solution.set.without(solution.domain).without(before.solution.set),
    })

    last = at + 1
    before = now
  }

  Review { checks, last, gives: before.solution.set.intersection(solution.domain) }
}

// Returns none if it can't be solved exactly.
fn solved(inequality: Inequality) -> Solved? {
  solution = solver.solve(inequality) catch _ { return none }
  Solved { inequality, solution }
}

fn differences(before: Solved, now: Solved, domain: NumberSet) -> List<Difference> {
  var found = surplus(before, now, domain, :loses) + surplus(now, before, domain, :adds)
  found.sort_with((a, b) => a.witness.is_below(b.witness))
  found
}

// Where in the domain one line is true and the other isn't. Those numbers are marked as if they'd
// been added to the other's answer, so that they're split up and picked as for a wrong answer.
fn surplus(one: Solved, other: Solved, domain: NumberSet, change: Change) -> List<Difference> {
  answer = other.solution.set.union(one.solution.set.intersection(domain))
  marking.mistakes(other.inequality, other.solution, answer)
    .map(mistake => Difference { change, place: mistake.place, witness: mistake.witness })
}

pub fn Check.follows(self) -> Bool { @differences.is_empty() }

// Whether any step was found not to follow.
pub fn Review.has_slip(self) -> Bool {
  @checks.any(check => check is some(checked) and not checked.follows())
}

pub fn Review.leads_to(self, answer: NumberSet) -> Bool { answer.equals(@gives) }
