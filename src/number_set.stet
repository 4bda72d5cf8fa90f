// Sets of real numbers that are made of finitely many intervals and points.
part proofs/number_set

import ./cells { Run }
import ./number_line { NumberLine, are_alike, is_among }
import ./real { Real }
import ./value { Value }

// `marks` says which cells of the line are in the set.
pub type NumberSet { pub readonly line: NumberLine, marks: List<Bool> }
  claim @marks.size == @line.cell_count()

// Whether the set has a real number, which needn't be one that the program ever works out.
pub spec fn NumberSet.contains(self, x: Value) -> Bool { @marks[@line.cell_at(x)] }

// The numbers that pass a test, whose answer may only change at the given points.
pub fn NumberSet.new(points: List<Real>, test: fn(Real) -> Bool) -> NumberSet {
  claim every x: Value {
    any y: Real {
      are_alike(x, y.value(), points) and result.contains(x) == test(y)
    }
  }

  line = NumberLine(points)
  samples = line.samples()
  prove every x: Value { are_alike(x, samples[line.cell_at(x)].value(), points) }

  NumberSet.of_cells(line, samples.map(x => test(x)))
}

// Keeps only the points where something changes.
pub fn NumberSet.of_cells(line: NumberLine, marks: [Bool]) -> NumberSet {
  require marks.size == line.cell_count()
  claim every x: Value { result.contains(x) == marks[line.cell_at(x)] }

  var points = List<Real>()
  for at, point in line.points {
    invariant every i in 0..at { not changes_at(marks, i) or points.has(line.points[i]) }

    if marks[2 * at] != marks[2 * at + 1] or marks[2 * at + 1] != marks[2 * at + 2] {
      points.push(point)
    }
  }

  kept = NumberLine(points)
  samples = kept.samples()
  prove every x: Value {
    marks[line.cell_at(x)] == marks[line.cell_at(samples[kept.cell_at(x)].value())]
  } by {
    same_mark(line, marks, kept, x, samples[kept.cell_at(x)].value())
  }

  NumberSet { line: kept, marks: samples.map(x => marks[line.cell_of(x)]) }
}

pub fn NumberSet.everything() -> NumberSet {
  claim every x: Value { result.contains(x) }

  NumberSet([], _ => true)
}

pub fn NumberSet.of_points(points: List<Real>) -> NumberSet {
  claim every x: Value { result.contains(x) == is_among(x, points) }

  NumberSet(points, x => points.any(point => point.equals(x)))
}

pub fn NumberSet.has(self, x: Real) -> Bool {
  claim result == @contains(x.value())

  @marks[@line.cell_of(x)]
}

pub fn NumberSet.is_empty(self) -> Bool {
  claim if result {
    every x: Value { not @contains(x) }
  }

  not @marks.has(true)
}

fn NumberSet.points_with(self, other: NumberSet) -> List<Real> {
  (copy @line.points) + other.line.points
}

pub fn NumberSet.union(self, other: NumberSet) -> NumberSet {
  claim every x: Value { result.contains(x) == (@contains(x) or other.contains(x)) }

  proof changes_only_at_points(self, other)
  NumberSet(@points_with(other), x => @has(x) or other.has(x))
}

pub fn NumberSet.intersection(self, other: NumberSet) -> NumberSet {
  claim every x: Value { result.contains(x) == (@contains(x) and other.contains(x)) }

  proof changes_only_at_points(self, other)
  NumberSet(@points_with(other), x => @has(x) and other.has(x))
}

pub fn NumberSet.without(self, other: NumberSet) -> NumberSet {
  claim every x: Value {
    result.contains(x) == (@contains(x) and not other.contains(x))
  }

  proof changes_only_at_points(self, other)
  NumberSet(@points_with(other), x => @has(x) and not other.has(x))
}

pub fn NumberSet.equals(self, other: NumberSet) -> Bool {
  claim result == every x: Value { @contains(x) == other.contains(x) }

  line = NumberLine(@points_with(other))
  samples = line.samples()
  proof changes_only_at_points(self, other)
  prove every x: Value {
    are_alike(x, samples[line.cell_at(x)].value(), @line.points + other.line.points)
  }

  samples.all(x => @has(x) == other.has(x))
}

pub NumberSet is Shown {
  fn text(self) -> Text {
    if @is_empty() { return "∅" }
    cells.runs(@marks).map(run => interval_text(@line, run)).join(" ∪ ")
  }
}

pub fn interval_text(line: NumberLine, run: Run) -> Text {
  if run.is_one_point() { return "\{{line.sample(run.first)}}" }

  open = if cells.is_point(run.first) { "[" } else { "(" }
  low = if line.start_of(run.first) is some(point) { "{point}" } else { "-∞" }
  high = if line.end_of(run.last) is some(point) { "{point}" } else { "∞" }
  close = if cells.is_point(run.last) { "]" } else { ")" }
  "{open}{low}, {high}{close}"
}
