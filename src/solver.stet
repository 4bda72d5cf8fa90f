// Solves an inequality by a sign chart for each case.
import ./cases { Case }
import ./cells
import ./inequality { Comparison, Expression, Inequality }
import ./number_line { NumberLine }
import ./number_set { NumberSet }
import ./real { Real }
import ./sign { Sign }
import ./span { Span }

// One cell of a chart. `x` is the point, or a number in the gap. `sign` is that of the left side
// minus the right, and is none where a denominator is zero.
pub data Column { x: Real, is_point: Bool, sign: Sign?, is_solution: Bool }

// The case's value is factored.
pub data Chart { case: Case, columns: List<Column> }

// The charts for one comparison, from left to right, and the numbers that satisfy it.
pub data Working { comparison: Comparison, charts: List<Chart>, set: NumberSet }

// `domain` has the numbers that make no denominator zero.
pub data Solution { workings: List<Working>, set: NumberSet, domain: NumberSet }

pub fn solve(problem: Inequality) -> Solution {
  workings = problem.comparisons.map(comparison => work_out(comparison))
  var set = NumberSet.everything(), domain = NumberSet.everything()
  for working in workings {
    set = set.intersection(working.set)
    domain = domain.intersection(set_where(working.charts, column => column.sign is not none))
  }

  Solution { workings, set, domain }
}

fn work_out(comparison: Comparison) -> Working {
  difference = Expression.sum([comparison.left.expression, comparison.right.expression.negated()])
  charts = cases.split(difference, Span {}).map(case => {
    chart(comparison, Case { ..case, value: case.value?.factored() })
  })

  Working { comparison, charts, set: set_where(charts, column => column.is_solution) }
}

fn chart(comparison: Comparison, case: Case) -> Chart {
  zeros = if case.value is some(value) { case.zeros(value) } else { [] }
  (line, run) = case.span.cut_at(zeros + case.excluded)
  var columns = List<Column>()
  for cell in run.first..=run.last {
    columns.push(column(comparison, case, line.sample(cell), cells.is_point(cell)))
  }

  Chart { case, columns }
}

// The sign comes from the factors, and is then checked against what was typed.
fn column(comparison: Comparison, case: Case, x: Real, is_point: Bool) -> Column {
  claim result.is_solution == comparison.holds_at(x)

  is_excluded = case.excluded.any(zero => zero.equals(x))
  sign = if is_excluded { none } else { case.value?.sign_at(x) }
  substituted: Sign? = match comparison.trial(x) {
    :undefined(_) => none
    :values(left, right) => left.compare(right)
  }

  if sign != substituted { panic("the sign chart disagrees with the inequality") }

  is_solution = sign is some(known) and comparison.relation.allows(known)
  Column { x, is_point, sign, is_solution }
}

// The excluded points that the factored form no longer shows.
pub fn Chart.canceled_zeros(self) -> List<Real> {
  value = @case.value else return []
  below = value.factors.filter(factor => factor.exponent < 0)
  @columns
    .filter(
      column => column.sign is none and below.all(factor => factor.sign_at(column.x) is not :zero)
    )
    .map(column => column.x)
}

// Side by side, the charts' columns are the cells of the whole line.
fn set_where(charts: [Chart], test: fn(Column) -> Bool) -> NumberSet {
  columns = charts.flat_map(chart => chart.columns)
  line = NumberLine(columns.filter(column => column.is_point).map(column => column.x))
  NumberSet.of_cells(line, columns.map(column => test(column)))
}
