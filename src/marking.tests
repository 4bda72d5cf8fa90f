import ./reader

fn marked(inequality: Str, answer: Str) -> List<Text> {
  problem = reader.read_inequality(inequality)
  mistakes(problem, solver.solve(problem), reader.read_answer(answer, 'x'))
    .map(mistake => "{mistake.fault.name} {mistake.place} at {mistake.witness}")
}

test "the same set is accepted in any form" {
  answer = each("[-√2, √2]", "(0, 2/√2] U [-sqrt(8)/2, 0]", "-2^(1/2) <= x <= √(3 + √8) - 1")
  expect marked("x^2 <= 2", answer).is_empty()
}

test "a wrong endpoint" {
  expect marked("x^2 <= 2", "(-√2, √2]") == ["left_out \{-√2} at -√2"]
  expect marked("x^2 < 2", "(-√2, √2]") == ["untrue \{√2} at √2"]
  expect marked("x^2 < 2", "(-1.414, 1.4143)")
    == ["left_out (-√2, -1.414] at -1.414", "untrue [√2, 1.4143) at 1.41422"]
}

test "a zero denominator gets its own mention" {
  expect marked("(x^2 - 1)/(x - 1) >= 0", "[-1, inf)") == ["undefined \{1} at 1"]
  expect marked("1/x^2 < 0", "[-1, 1]")
    == ["untrue [-1, 0) at -1", "undefined \{0} at 0", "untrue (0, 1] at 1"]
}

test "multiplying through by x loses the negative numbers" {
  expect marked("1/x < 2", "x > 1/2") == ["left_out (-∞, 0) at -1"]
}

test "of all sets on the solution's cells, only the solution is accepted" {
  cells_as_text = ["x < -1", "\{-1}", "(-1, 0)", "\{0}", "(0, 1)", "\{1}", "x > 1"]
  for choice in 0..128 {
    var answer = "\{}"
    for at, cell in cells_as_text {
      if ((choice >> at) & 1) == 1 { answer.add(" U {cell}") }
    }

    expect marked("x >= 1/x", answer).is_empty() == (choice == 0b1100110)
  }
}
