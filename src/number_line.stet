// The number line, cut into cells at some points.
part proofs/number_line

import ./cells
import ./real { Real }
import ./value { Value }

pub type NumberLine { pub readonly points: List<Real> }
  claim rises(@points)

pub spec fn rises(points: [Real]) -> Bool {
  every i in 0..points.size {
    every j in 0..i { points[j].value().compare(points[i].value()) < 0 }
  }
}

pub spec fn is_among(x: Value, points: [Real]) -> Bool {
  any point in points { point.value().is_same(x) }
}

// Whether no point sets the two numbers apart.
pub spec fn are_alike(x: Value, y: Value, points: [Real]) -> Bool {
  every point in points { x.compare(point.value()) == y.compare(point.value()) }
}

// Point i is cell 2i + 1, so a cell's number says which side of each point it's on.
pub spec fn lies_in(x: Value, cell: Int, points: [Real]) -> Bool {
  0 <= cell <= 2 * points.size
    and every i in 0..points.size { x.compare(points[i].value()) == (cell - 2 * i - 1).sign() }
}

// The one cell that any real number lies in.
pub spec fn NumberLine.cell_at(self, x: Value) -> Int {
  opaque

  claim lies_in(x, result, @points) by { has_a_cell(x, @points) }

  cell_among(x, @points)
}

pub fn NumberLine.new(points: [Real]) -> NumberLine {
  claim every point in points { is_among(point.value(), result.points) }
  claim every point in result.points { points.has(point) }

  var line = NumberLine { points: [] }
  for done, point in points {
    invariant rises(line.points)
    invariant every earlier in points[..done] { is_among(earlier.value(), line.points) }
    invariant every kept in line.points { points.has(kept) }

    // Points often come in order, and then one comparison is enough.
    is_last = line.points.last() is some(last) and last.is_below(point)
    cell = if is_last { line.cell_count() - 1 } else { line.cell_of(point) }
    if not cells.is_point(cell) { line.points.insert(cell / 2, point) }
  }

  line
}

pub fn NumberLine.cell_count(self) -> Size { 2 * @points.size + 1 }

pub fn NumberLine.cell_of(self, x: Real) -> Size {
  claim result < @cell_count()
  claim result == @cell_at(x.value())

  below = @points.partition_point(point => point.is_below(x))
  if @points.get(below) is some(point) and point.equals(x) { 2 * below + 1 } else { 2 * below }
}

// The point where a cell starts, which is none for the first.
pub fn NumberLine.start_of(self, cell: Size) -> Real? { @points.get((cell + 1) / 2 - 1) }

// The point where a cell ends, which is none for the last.
pub fn NumberLine.end_of(self, cell: Size) -> Real? { @points.get(cell / 2) }

// A number in the cell. For a gap, it's one that's easy to try by hand.
pub fn NumberLine.sample(self, cell: Size) -> Real {
  require cell < @cell_count()
  claim @cell_at(result.value()) == cell

  if cells.is_point(cell) { return @points[cell / 2] }
  easy_number_between(@start_of(cell), @end_of(cell))
}

// A sample of each cell.
pub fn NumberLine.samples(self) -> List<Real> {
  claim result.size == @cell_count()
  claim every cell, x in result { @cell_at(x.value()) == cell }

  List.filled_by(@cell_count(), cell => @sample(cell))
}

// Prefers 0, then the whole number nearest to it, then halves, thirds, quarters and decimals.
fn easy_number_between(low: Real?, high: Real?) -> Real {
  claim if low is some(start) { start.value().compare(result.value()) < 0 }
  claim if high is some(end) { result.value().compare(end.value()) < 0 }

  if low is some(start) and start.sign() is not :negative { return easy_number_above(start, high) }
  if high is some(end) and end.sign() is not :positive {
    proof value.opposites_reverse()
    return easy_number_above(end.neg(), low?.neg()).neg()
  }

  Real.of(0)
}

fn easy_number_above(low: Real, high: Real?) -> Real {
  claim low.value().compare(result.value()) < 0
  claim if high is some(end) { result.value().compare(end.value()) < 0 }

  var bottom = Real.of(1)
  loop {
    invariant bottom.value().sign() > 0

    candidate = Real.whole(low.mul(bottom).floor().add_int(1)).div(bottom)
    proof value.scaling_keeps_order(low.value(), candidate.value(), bottom.value())
    end = high else return candidate
    if candidate.is_below(end) { return candidate }

    bottom = match bottom.floor().to_int() {
      some(1..=3) => bottom.add(Real.of(1))
      some(4) => Real.of(10)
      else => bottom.times(10)
    }
  }
}
