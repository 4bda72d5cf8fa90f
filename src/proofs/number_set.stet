// Why one number can stand for a whole cell.
part of number_set

spec fn changes_at(marks: [Bool], point: Int) -> Bool {
  0 <= 2 * point < marks.size - 2
    and (marks[2 * point] != marks[2 * point + 1] or marks[2 * point + 1] != marks[2 * point + 2])
}

proof fn no_change(marks: [Bool], first: Int, last: Int) {
  require 0 <= first < last < marks.size, marks.size % 2 == 1
  require every point in first / 2..(last + 1) / 2 { not changes_at(marks, point) }
  claim marks[first] == marks[last]

  if first + 1 < last { no_change(marks, first, last - 1) }
}

// `kept` has every point of the line where the marks change.
proof fn same_mark(line: NumberLine, marks: [Bool], kept: NumberLine, x: Value, y: Value) {
  require marks.size == 2 * line.points.size + 1, kept.cell_at(x) == kept.cell_at(y)
  require every i, point in line.points {
    not changes_at(marks, i) or is_among(point.value(), kept.points)
  }

  claim marks[line.cell_at(x)] == marks[line.cell_at(y)]

  (first, last) = (min(line.cell_at(x), line.cell_at(y)), max(line.cell_at(x), line.cell_at(y)))
  if first < last { no_change(marks, first, last) }
}

proof fn changes_only_at_points(a: NumberSet, b: NumberSet) {
  claim every x: Value, y: Value {
    if are_alike(x, y, a.line.points + b.line.points) {
      a.contains(x) == a.contains(y) and b.contains(x) == b.contains(y)
    }
  } by {
    number_line.alike_in_a_cell(a.line, x, y)
    number_line.alike_in_a_cell(b.line, x, y)
  }
}
