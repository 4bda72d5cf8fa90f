// Solves an inequality by a sign chart for each case.
part proofs/solver

import ./cases { Case }
import ./cells
import ./inequality { Comparison, Expression, Inequality, Logic }
import ./number_line { NumberLine, are_alike, is_among }
import ./number_set { NumberSet }
import ./quotient
import ./real { Real }
import ./sign { Sign }
import ./span { Span, sturm_is_right }
import ./value { Value }

// One cell of a chart. `x` is the point, or a number in the gap. `sign` is that of the left side
// minus the right, and is none where a denominator is zero.
pub data Column { x: Real, is_point: Bool, sign: Sign?, is_solution: Bool }

// The case's value is factored. The columns are the cells of `line` that are in the case's span.
pub data Chart { case: Case, line: NumberLine, columns: List<Column> }

// The charts for one comparison, from left to right, and the numbers that satisfy it.
pub data Part { comparison: Comparison, charts: List<Chart>, set: NumberSet }

// `domain` has the numbers that make no denominator zero.
pub data Solution { parts: List<Part>, set: NumberSet, domain: NumberSet }

// Of all the real numbers, the set has those that make the inequality true, and no others.
pub spec fn Solution.solves(self, problem: Inequality) -> Bool {
  every x: Value {
    @set.contains(x) == problem.is_true_at(x) and @domain.contains(x) == problem.is_defined_at(x)
  }
}

pub spec fn Part.is_right_for(self, comparison: Comparison) -> Bool {
  @comparison == comparison
    and (every chart in @charts { chart.is_right_for(comparison) })
    and every x: Value { @set.contains(x) == comparison.is_true_at(x) }
}

// What each column says is true all through its cell, and not just at the number that was tried.
pub spec fn Chart.is_right_for(self, comparison: Comparison) -> Bool {
  every column in @columns {
    every x: Value {
      if are_alike(x, column.x.value(), @line.points) { column.is_right_at(x, comparison) }
    }
  }
}

pub spec fn Column.is_right_at(self, x: Value, comparison: Comparison) -> Bool {
  difference = comparison.difference_at(x)
  @is_solution == comparison.is_true_at(x) and match @sign {
    some(sign) => difference.is_defined() and difference.sign() == sign.value
    none => not difference.is_defined()
  }
}

pub fn solve(problem: Inequality) -> Solution {
  claim if succeeds and sturm_is_right() { result.solves(problem) }

  // Each comparison has its own charts, which are right for it.
  claim if succeeds and sturm_is_right() {
    result.parts.size == problem.comparisons.size
      and every at, part in result.parts { part.is_right_for(problem.comparisons[at]) }
  }

  // A number that makes a denominator zero is never in the solution, even if the factor cancels.
  claim every x: Value {
    if succeeds and sturm_is_right() and problem.divides_by_zero_at(x) {
      not result.set.contains(x)
    }
  }

  parts = problem.comparisons.map(comparison => solve_part(comparison))
  var domain = NumberSet.everything()
  for done, part in parts {
    invariant if sturm_is_right() { is_domain_of_first(domain, problem, done) }

    domain = domain.intersection(set_where(part.charts, column => column.sign is not none))
  }

  set = joined(problem.logic, parts).intersection(domain)
  Solution { parts, set, domain }
}

// Puts the comparisons' sets together, as the inequality's `and`s and `or`s say.
fn joined(logic: Logic, parts: [Part]) -> NumberSet {
  claim every comparisons: List<Comparison>, x: Value {
    if are_right_at(parts, comparisons, x) {
      result.contains(x) == logic.is_true_at(comparisons, x)
    }
  }

  match logic {
    :comparison(at) => parts[at].set
    :all_of(operands) => {
      var set = NumberSet.everything()
      for done, operand in operands {
        invariant every comparisons: List<Comparison>, x: Value {
          if are_right_at(parts, comparisons, x) {
            set.contains(x)
              == every earlier in operands[..done] { earlier.is_true_at(comparisons, x) }
          }
        }

        set = set.intersection(joined(operand, parts))
      }

      set
    }
    :any_of(operands) => {
      var set = NumberSet.of_points([])
      for done, operand in operands {
        invariant every comparisons: List<Comparison>, x: Value {
          if are_right_at(parts, comparisons, x) {
            set.contains(x)
              == any earlier in operands[..done] { earlier.is_true_at(comparisons, x) }
          }
        }

        set = set.union(joined(operand, parts))
      }

      set
    }
  }
}

fn solve_part(comparison: Comparison) -> Part {
  claim if succeeds and sturm_is_right() { result.is_right_for(comparison) }

  difference = comparison.difference()
  proof same_meaning(comparison, difference)
  charts = cases.split(difference, Span {}).map(case => chart(comparison, case.factored()))

  Part { comparison, charts, set: set_where(charts, column => column.is_solution) }
}

fn chart(comparison: Comparison, case: Case) -> Chart {
  claim if succeeds and sturm_is_right() and agrees_with(case, comparison) {
    result.is_right_for(comparison)
  }

  zeros = if case.value is some(value) { case.zeros(value) } else { [] }
  spec roots = zeros
  (line, run) = case.span.cut_at(zeros + case.excluded)
  var columns = List<Column>()
  spec is_sound = sturm_is_right() and agrees_with(case, comparison)
  proof if is_sound { one_sign_in_a_cell(case, comparison, roots, line) }
  for cell in run.first..=run.last {
    columns.push(column(comparison, case, line.sample(cell), cells.is_point(cell)))
  }

  Chart { case, line, columns }
}

// The sign comes from the factors, and is then checked against what was typed.
fn column(comparison: Comparison, case: Case, x: Real, is_point: Bool) -> Column {
  claim result.is_solution == comparison.holds_at(x)
  claim result.x == x and result.is_right_at(x.value(), comparison)

  is_excluded = case.excluded.any(zero => zero.equals(x))
  sign = if is_excluded { none } else { case.value?.sign_at(x) }
  substituted: Sign? = match comparison.trial(x) {
    :undefined(_) => none
    :values(left, right) => left.compare(right)
  }

  if sign != substituted { panic("the sign chart disagrees with the inequality") }

  is_solution = sign is some(known) and comparison.relation.allows(known)
  Column { x, is_point, sign, is_solution }
}

// The excluded points that the factored form no longer shows.
pub fn Chart.canceled_zeros(self) -> List<Real> {
  value = @case.value else return []
  below = value.factors.filter(factor => factor.exponent < 0)
  @columns
    .filter(
      column => column.sign is none and below.all(factor => factor.sign_at(column.x) is not :zero)
    )
    .map(column => column.x)
}

// Side by side, the charts' columns are the cells of the whole line.
fn set_where(charts: [Chart], test: fn(Column) -> Bool) -> NumberSet {
  claim every x: Value {
    any chart in charts {
      any column in chart.columns {
        are_alike(x, column.x.value(), chart.line.points) and result.contains(x) == test(column)
      }
    }
  }

  columns = charts.flat_map(chart => chart.columns)
  line = NumberLine(charts.flat_map(chart => chart.line.points))
  for cell, column in columns {
    if line.cell_of(column.x) != cell { panic("the cases don't cover the line in order") }
  }

  set = NumberSet.of_cells(line, columns.map(column => test(column)))
  prove every x: Value {
    are_alike(x, columns[line.cell_at(x)].x.value(), line.points)
  }

  set
}
