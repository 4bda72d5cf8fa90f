// Draws sign charts and number lines.
import ./cells
import ./grid { Cell, Row }
import ./notation
import ./number_line { NumberLine }
import ./number_set { NumberSet }
import ./relation { Relation }
import ./sign { Sign }
import ./solver { Chart }
import ./product { Product }

// `value` is the chart's product.
pub fn sign_chart(chart: Chart, value: Product, relation: Relation, variable: Char) -> List<Text> {
  columns = chart.columns
  var rows: List<Row> = [
    Row.of_texts("{variable}", columns.map(column => if column.is_point {
      "{column.x}"
    } else {
      ""
    })),
    Row { label: "", cells: columns.map(column => axis_cell(column.is_point)) },
    Row.of_texts("try", columns.map(column => if column.is_point { "" } else { "{column.x}" })),
  ]

  if value.constant.sign() is :negative {
    rows.push(Row.of_texts("{value.constant}", columns.map(_ => Sign.negative.symbol)))
  }

  for factor in value.factors.sorted_by(factor => factor.exponent < 0) {
    label = factor.written_in(variable) + if factor.exponent < 0 { " (below)" } else { "" }
    rows.push(Row.of_texts(label, columns.map(column => factor.sign_at(column.x).symbol)))
  }

  rows.push(Row.of_texts("overall", columns.map(column => column.sign?.symbol else "undef")))
  rows.push(Row.of_texts("{relation.symbol} 0?", columns.map(column => if column.is_solution {
    "yes"
  } else {
    "no"
  })))

  grid.draw(rows)
}

fn axis_cell(is_point: Bool) -> Cell {
  Cell { text: if is_point { "┬" } else { "───" }, left: '─', right: '─' }
}

// Draws the sets one above another, with their endpoints evenly spaced.
pub fn number_line(sets: [(Text, NumberSet)]) -> List<Text> {
  line = NumberLine(sets.flat_map(((_, set)) => set.line.points))
  samples = line.samples()
  var rows = sets.map(((label, set)) => {
    marks = samples.map(x => set.has(x))
    Row { label, cells: List.filled_by(marks.size, cell => stroke(marks, cell)) }
  })

  labels =
    List.filled_by(samples.size, cell => if cells.is_point(cell) { "{samples[cell]}" } else { "" })
  if not line.points.is_empty() { rows.push(Row.of_texts("", labels)) }

  decimals = samples.map(x => notation.approximation(x).map(decimal => "≈{decimal}") else "")
  if decimals.any(text => not text.is_empty()) { rows.push(Row.of_texts("", decimals)) }

  grid.draw(rows)
}

// A thick line or a filled dot is in the set, and a thin line or a hollow dot isn't.
fn stroke(marks: [Bool], cell: Size) -> Cell {
  if not cells.is_point(cell) {
    pen = pen_for(marks[cell])

    // No label widens a gap, so each side's filling is one character, which can be an arrowhead.
    (is_first, is_last) = (cell == 0, cell == marks.size - 1)
    return Cell {
      text: "{pen}".repeat(if is_first and is_last { 20 } else { 4 }),
      left: if is_first { '<' } else { pen },
      right: if is_last { '>' } else { pen },
    }
  }

  (before, here, after) = (marks[cell - 1], marks[cell], marks[cell + 1])
  Cell { text: "{dot_for(before, here, after)}", left: pen_for(before), right: pen_for(after) }
}

fn pen_for(is_in_set: Bool) -> Char {
  if is_in_set { '━' } else { '─' }
}

table dot_for(before: Bool, here: Bool, after: Bool) -> Char {
  true  | true  | true  => '━'
  false | false | false => '─'
  _     | true  | _     => '●'
  _     | false | _     => '○'
}
