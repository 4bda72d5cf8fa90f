// Sets of real numbers that are made of finitely many intervals and points.
import ./cells { Run }
import ./number_line { NumberLine }
import ./real { Real }

// `marks` says which cells of the line are in the set.
pub type NumberSet { pub readonly line: NumberLine, marks: List<Bool> }
  claim @marks.size == @line.cell_count()

// The numbers that pass a test, whose answer may only change at the given points.
pub fn NumberSet.new(points: List<Real>, test: fn(Real) -> Bool) -> NumberSet {
  line = NumberLine(points)
  NumberSet.of_cells(line, line.samples().map(x => test(x)))
}

// Keeps only the points where something changes.
pub fn NumberSet.of_cells(line: NumberLine, marks: [Bool]) -> NumberSet {
  require marks.size == line.cell_count()

  var points = List<Real>()
  for at, point in line.points {
    if marks[2 * at] != marks[2 * at + 1] or marks[2 * at + 1] != marks[2 * at + 2] {
      points.push(point)
    }
  }

  kept = NumberLine(points)
  NumberSet { line: kept, marks: kept.samples().map(x => marks[line.cell_of(x)]) }
}

pub fn NumberSet.everything() -> NumberSet { NumberSet([], _ => true) }

pub fn NumberSet.of_points(points: List<Real>) -> NumberSet {
  NumberSet(points, x => points.any(point => point.equals(x)))
}

pub fn NumberSet.has(self, x: Real) -> Bool { @marks[@line.cell_of(x)] }

pub fn NumberSet.is_empty(self) -> Bool { not @marks.has(true) }

fn NumberSet.points_with(self, other: NumberSet) -> List<Real> {
  (copy @line.points) + other.line.points
}

pub fn NumberSet.union(self, other: NumberSet) -> NumberSet {
  NumberSet(@points_with(other), x => @has(x) or other.has(x))
}

pub fn NumberSet.intersection(self, other: NumberSet) -> NumberSet {
  NumberSet(@points_with(other), x => @has(x) and other.has(x))
}

pub fn NumberSet.without(self, other: NumberSet) -> NumberSet {
  NumberSet(@points_with(other), x => @has(x) and not other.has(x))
}

pub NumberSet is Shown {
  fn text(self) -> Text {
    if @is_empty() { return "∅" }
    cells.runs(@marks).map(run => interval_text(@line, run)).join(" ∪ ")
  }
}

pub fn interval_text(line: NumberLine, run: Run) -> Text {
  if run.first == run.last and cells.is_point(run.first) { return "\{{line.sample(run.first)}}" }

  open = if cells.is_point(run.first) { "[" } else { "(" }
  low = if line.start_of(run.first) is some(point) { "{point}" } else { "-∞" }
  high = if line.end_of(run.last) is some(point) { "{point}" } else { "∞" }
  close = if cells.is_point(run.last) { "]" } else { ")" }
  "{open}{low}, {high}{close}"
}
