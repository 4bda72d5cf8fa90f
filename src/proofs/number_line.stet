// Why every number lies in just one cell.
part of number_line

spec fn cell_among(x: Value, points: [Real]) -> Int {
  last = points.last() else return 0
  side = x.compare(last.value())
  if side < 0 { cell_among(x, points[..points.size - 1]) } else { 2 * points.size - 1 + side }
}

proof fn has_a_cell(x: Value, points: [Real]) {
  require rises(points)
  claim lies_in(x, cell_among(x, points), points)

  if points.size > 0 { has_a_cell(x, points[..points.size - 1]) }
}

// It's enough to look at the points beside a cell.
pub proof fn is_the_cell(line: NumberLine, x: Value, cell: Int) {
  spec (points, at) = (line.points, cell / 2)

  require 0 <= cell <= 2 * points.size
  require if cell % 2 == 1 {
    x.is_same(points[at].value())
  } else {
    (at == 0 or x.compare(points[at - 1].value()) > 0)
      and (at == points.size or x.compare(points[at].value()) < 0)
  }

  claim line.cell_at(x) == cell
}

pub proof fn alike_in_a_cell(line: NumberLine, x: Value, y: Value) {
  claim are_alike(x, y, line.points) == (line.cell_at(x) == line.cell_at(y))

  if are_alike(x, y, line.points) { is_the_cell(line, x, line.cell_at(y)) }
}
