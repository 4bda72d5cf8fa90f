// Why it's enough to try one number in each cell.
part of marking

proof fn samples_decide(
  problem: Inequality,
  solution: Solution,
  answer: NumberSet,
  line: NumberLine,
  samples: [Real],
) {
  require solution.solves(problem), samples.size == 2 * line.points.size + 1
  require every cell, sample in samples { line.cell_at(sample.value()) == cell }
  require every point in solution.set.line.points + answer.line.points {
    number_line.is_among(point.value(), line.points)
  }

  spec all_agree = every sample in samples {
    answer.contains(sample.value()) == problem.is_true_at(sample.value())
  }

  claim is_right(answer, problem) == all_agree

  prove every x: Value {
    if all_agree { answer.contains(x) == problem.is_true_at(x) }
  } by {
    sample = samples[line.cell_at(x)].value()
    number_line.alike_in_a_cell(line, x, sample)
    number_line.alike_in_a_cell(solution.set.line, x, sample)
    number_line.alike_in_a_cell(answer.line, x, sample)
  }
}
