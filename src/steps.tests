import ./reader

fn reviewed(problem: Str, typed: [Text]) -> Review {
  inequality = reader.read_inequality(problem)
  steps = typed.map(text => Step { typed: text, inequality: reader.read_inequality(text) })
  review(inequality, solver.solve(inequality), steps, :fractions)
}

fn checked(problem: Str, typed: [Text]) -> Check {
  reviewed(problem, typed).checks[typed.size - 1] else panic("the last step can be solved")
}

// What the last step loses and adds.
fn changes(problem: Str, typed: [Text]) -> List<Text> {
  checked(problem, typed).differences
    .map(found => "{found.change.name} {found.place} at {found.witness}")
}

test "one slip is blamed once" {
  expect changes("1/x < 2", ["1 < 2x"]) == ["loses (-∞, 0) at -1"]
  expect changes("1/x < 2", ["1 < 2x", "x > 1/2"]).is_empty()
}

test "what's lost and added goes from left to right" {
  expect changes("x^2 > 2", ["-1 < x <= 2"])
    == ["loses (-∞, -√2) at -2", "adds (-1, √2] at 0", "loses (2, ∞) at 3"]
}

test "a zero denominator of either line is mentioned apart" {
  expect changes("x^2 <= 1", ["1/x^2 < 0"])
    == ["loses [-1, 0) at -1", `loses {0} at 0`, "loses (0, 1] at 1"]
  expect changes("x^2 <= 1", ["1/x^2 < 0", "x^2 <= 1"])
    == ["adds [-1, 0) at -1", `adds {0} at 0`, "adds (0, 1] at 1"]
}

test "numbers where the problem is undefined are set aside" {
  expect changes("1/x^2 < 0", ["1 < 4"]) == ["adds (-∞, 0) at -1", "adds (0, ∞) at 1"]
  expect changes("1/x^2 > 0", ["1 < 4", "x != 0"]).is_empty()
  expect changes("1/(x - x) > 0", ["x > 0", "x < 0"]).is_empty()
}

test "a set-aside number is only let in by a step whose line before lacks it" {
  problem = "1/(x^2 - 1)^2 > 0"
  expect "{checked(problem, ["1 > 0"]).let_in}" == `{-1} ∪ {1}`
  expect "{checked(problem, ["x != 1", "1 > 0"]).let_in}" == `{1}`
  expect checked(problem, ["1 > 0", "x != 1"]).let_in.is_empty()
  expect "{checked("1/(|x| - x) > 0", ["1 > 0"]).let_in}" == "[0, ∞)"
}

test "a step after one that can't be solved is compared with the last that was" {
  too_large = "(".repeat(7) + "x" + ")^1000".repeat(7) + " > 0"
  checks = reviewed("x > 2", ["x^3 > 6", "x > 1", too_large, "x > 1 or x^3 > 6", "2x > 2"]).checks
  expect checks.map(check => check?.before) == [none, 0, none, none, 2]
  expect checks.map(check => check?.follows()) == [none, false, none, none, true]
}
