// Draws the answers that generated pages are given.
import random { Rng }
import ../answer_model
import ../cells { Run }
import ../number_line { NumberLine }
import ../number_set
import ../solver

// The solution, with each of its points and gaps in or out by chance, or else any clear answer.
pub fn draw_attempt(edit rng: Rng, solution: solver.Solution) -> Text {
  if rng.below(4) == 0 {
    loop {
      drawn = answer_model.draw_answer(edit rng, 1)
      if drawn.questions.is_empty() { return drawn.text }
    }
  }

  line = NumberLine(solution.set.line.points + solution.domain.line.points)
  var parts: List<Text> = ["∅"]
  for cell, x in line.samples() {
    if solution.set.has(x) != (rng.below(line.cell_count()) == 0) {
      parts.push(number_set.interval_text(line, Run { first: cell, last: cell }))
    }
  }

  rng.shuffle(edit parts)
  parts.join(" U ")
}
