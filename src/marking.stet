// Tests the learner's answer by putting numbers into her own inequality, and picks the number that
// shows each mistake.
part proofs/marking

import ./cells { Run }
import ./inequality { Inequality }
import ./notation { Notation }
import ./number_line { NumberLine }
import ./number_set { NumberSet }
import ./real { Real }
import ./rounding
import ./solver { Solution }
import ./value { Value }

pub type Fault = left_out | untrue | undefined

// An interval or a point at which the answer is wrong in one way, and a number in it to try.
pub data Mistake { fault: Fault, place: Text, witness: Real }

// Between these points, neither the answer nor the truth of the inequality changes.
fn common_line(solution: Solution, answer: NumberSet) -> NumberLine {
  NumberLine(solution.set.line.points + solution.domain.line.points + answer.line.points)
}

fn fault_at(problem: Inequality, answer: NumberSet, x: Real) -> Fault? {
  if answer.has(x) == problem.holds_at(x) { return none }
  if not answer.has(x) { return :left_out }
  if problem.zero_denominator_at(x) is none { :untrue } else { :undefined }
}

spec fn Mistake.is_real(self, problem: Inequality, answer: NumberSet) -> Bool {
  x = @witness.value()
  match @fault {
    :left_out => problem.is_true_at(x) and not answer.contains(x)
    :untrue => answer.contains(x) and problem.is_defined_at(x) and not problem.is_true_at(x)
    :undefined => answer.contains(x) and not problem.is_defined_at(x)
  }
}

// Of all the real numbers, the answer has those that make the inequality true, and no others.
pub spec fn is_right(answer: NumberSet, problem: Inequality) -> Bool {
  every x: Value { answer.contains(x) == problem.is_true_at(x) }
}

// The mistakes from left to right. There are none if the answer is right.
pub fn mistakes(
  problem: Inequality,
  solution: Solution,
  answer: NumberSet,
  notation: Notation,
) -> List<Mistake> {
  claim every mistake in result { mistake.is_real(problem, answer) }
  claim result.is_empty()
    == every x in common_line(solution, answer).samples() { answer.has(x) == problem.holds_at(x) }
  claim if solution.solves(problem) { result.is_empty() == is_right(answer, problem) }

  line = common_line(solution, answer)
  samples = line.samples()
  proof if solution.solves(problem) { samples_decide(problem, solution, answer, line, samples) }
  stretches(samples.map(x => fault_at(problem, answer, x))).map(((fault, run)) => {
    easiest = samples[easiest_cell(samples, run)]
    witness = match notation {
      :fractions => easiest
      :decimals => decimal_near(easiest, run, x => {
        run.has(line.cell_of(x)) and fault_at(problem, answer, x) == fault
      })
    }

    Mistake { fault, place: number_set.interval_text(line, run), witness }
  })
}

// x to two places, if that still shows the mistake in this run. If not, a single point stays as it
// is. An interval has room beside x, so with enough places, a decimal on one side of x is in it.
fn decimal_near(x: Real, run: Run, shows: fn(Real) -> Bool) -> Real {
  claim shows(result) or (run.is_one_point() and result == x)

  var places: Size = 2
  loop {
    rounded = rounding.half_away_from_zero(x, places)
    nearest = rounded.value()
    if shows(nearest) { return nearest }
    if run.is_one_point() { return x }

    other_side = rounded.next(x.compare(nearest)).value()
    if shows(other_side) { return other_side }
    places += 1
  }
}

// The runs of cells that have the same fault, from left to right.
fn stretches(faults: [Fault?]) -> List<(Fault, Run)> {
  claim every (fault, run) in result {
    run.first <= run.last < faults.size
      and every cell in run.first..=run.last { faults[cell] == fault }
  }

  claim result.is_empty() == every fault in faults { fault is none }

  Fault.all
    .flat_map(fault => cells.runs(faults.map(found => found == fault)).map(run => (fault, run)))
    .sorted_by(((_, run)) => run.first)
}

// A fraction is easier to try than a square root, and a short number than a long one.
fn easiest_cell(samples: [Real], run: Run) -> Size {
  claim run.covers(result)

  easiest = samples[run.first..run.last + 1].find_min_by(x => (x is not :rational(_), "{x}".size))
  run.first + (easiest else panic("a run isn't empty"))
}
