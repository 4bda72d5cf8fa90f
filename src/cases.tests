import ./reader
import ./span { CannotFactor }

fn cases_of(text: Str) -> List<Case> {
  split(reader.read_inequality("{text} < 0").comparisons[0].left.expression, Span {})
}

fn described(text: Str) -> List<Text> {
  cases_of(text).map(case => {
    "{case.span.written_in('x')}: {case.value?.factored().written_in('x') else "undefined"}"
  })
}

test "each absolute value splits the line where its inside changes sign" {
  expect described("|x + 1| + |x - 1|") == ["x < -1: -2x", "-1 ≤ x < 1: 2", "x ≥ 1: 2x"]
  expect described("||x| - 2|")
    == ["x < -2: -(x + 2)", "-2 ≤ x < 0: x + 2", "0 ≤ x < 2: -(x - 2)", "x ≥ 2: x - 2"]
  expect described("|1/x|") == ["x < 0: -1/x", "x ≥ 0: 1/x"]
  expect described("|(x - 1)^2|") == ["any x: (x - 1)^2"]
}

test "a denominator can be zero all through a case" {
  expect described("1/(|x| - x) + |x - 1|")[1] == "x ≥ 0: undefined"
}

test "a denominator's zeros are kept when it cancels" {
  excluded = cases_of("(x^2 - 2)/(x^2 - 2) + 1/(1/(x - 5))")[0].excluded
  expect "{NumberLine(excluded).points}" == "[-√2, √2, 5]"
}

test "a factor that can't be split only matters where it's zero" {
  expect cases_of("1/(x^3 - 2)") fails CannotFactor { .. }
  expect cases_of("1/(|x|^3 + 2)").size == 2
}
