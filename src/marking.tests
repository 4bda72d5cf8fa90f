import ./reader

fn marked(inequality: Str, answer: Str, notation: Notation = :fractions) -> List<Text> {
  problem = reader.read_inequality(inequality)
  mistakes(problem, solver.solve(problem), reader.read_answer(answer, 'x'), notation)
    .map(mistake => "{mistake.fault.name} {mistake.place} at {mistake.witness}")
}

test "the same set is accepted in any form" {
  answer = each("[-√2, √2]", "(0, 2/√2] U [-sqrt(8)/2, 0]", "-2^(1/2) <= x <= √(3 + √8) - 1")
  expect marked("x^2 <= 2", answer).is_empty()
}

test "a wrong endpoint" {
  expect marked("x^2 <= 2", "(-√2, √2]") == ["left_out \{-√2} at -√2"]
  expect marked("x^2 < 2", "(-√2, √2]") == ["untrue \{√2} at √2"]
  expect marked("x^2 < 2", "(-1.414, 1.4143)")
    == ["left_out (-√2, -1.414] at -1.414", "untrue [√2, 1.4143) at 1.41422"]
}

test "a zero denominator gets its own mention" {
  expect marked("(x^2 - 1)/(x - 1) >= 0", "[-1, inf)") == ["undefined \{1} at 1"]
  expect marked("1/x^2 < 0", "[-1, 1]")
    == ["untrue [-1, 0) at -1", "undefined \{0} at 0", "untrue (0, 1] at 1"]
}

test "multiplying through by x loses the negative numbers" {
  expect marked("1/x < 2", "x > 1/2") == ["left_out (-∞, 0) at -1"]
}

test "of all sets on the solution's cells, only the solution is accepted" {
  cells_as_text = ["x < -1", "\{-1}", "(-1, 0)", "\{0}", "(0, 1)", "\{1}", "x > 1"]
  for choice in 0..128 {
    var answer = "\{}"
    for at, cell in cells_as_text {
      if ((choice >> at) & 1) == 1 { answer.add(" U {cell}") }
    }

    expect marked("x >= 1/x", answer).is_empty() == (choice == 0b1100110)
  }
}

test "in decimals, the number to try is rounded to two places" {
  expect marked("8x <= -1", "x <= -1/7", :decimals) == ["left_out (-1/7, -1/8] at -0.13"]
  expect marked("3x <= -1", "x <= -1/2", :decimals) == ["left_out (-1/2, -1/3] at -2/5"]
  expect marked("x^2 >= 2", "x < 0 or x >= √3", :decimals)
    == ["untrue (-√2, 0) at -1", "left_out [√2, √3) at 3/2"]
}

test "a single point isn't rounded away" {
  expect marked("3x >= 1", "x > 1/3", :decimals) == [`left_out {1/3} at 1/3`]
  expect marked("x^2 < 2", "(-√2, √2]", :decimals) == [`untrue {√2} at √2`]
  expect marked("1/(8x - 1)^2 > 0", "all reals", :decimals) == [`undefined {1/8} at 1/8`]
}

test "a number isn't rounded into another mistake, or onto a zero denominator" {
  expect marked("x < 1", "(0.33, 1/3) U (1/3, 1)", :decimals)
    == ["left_out (-∞, 0.33] at 0", `left_out {1/3} at 1/3`]
  expect marked("1/x < 0", "x <= 0.001", :decimals)
    == [`undefined {0} at 0`, "untrue (0, 0.001] at 0.001"]
}

test "an interval that the rounded number misses gets the shortest decimal beside it" {
  (problem, answer, mistake) = each(
    ("3x >= 1", "x >= 1/2", "left_out [1/3, 1/2) at 0.34"),
    ("3x <= -1", "x <= -3/8", "left_out (-3/8, -1/3] at -0.34"),
    ("3x <= 2", "x <= 3/5", "left_out (3/5, 2/3] at 0.66"),
    ("x > 0.331", "x >= 0.34", "left_out (0.331, 0.34) at 0.333"),
    ("8x >= 1", "x >= 0.126", "left_out [1/8, 0.126) at 1/8"),
    ("3x > 1", "x >= 0.333", "untrue [0.333, 1/3] at 0.333"),
    ("3x >= 1", "x >= 0.33334", "left_out [1/3, 0.33334) at 0.333334"),
    ("x > 0", "x >= 0.001", "left_out (0, 0.001) at 0.0001"),
    ("x^2 < 2", "(-√2, 1.4143)", "untrue [√2, 1.4143) at 1.41422"),
  )

  expect marked(problem, answer, :decimals) == [mistake]
}
