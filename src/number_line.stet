// The number line, cut into cells at some points.
import ./cells
import ./real { Real }

// The points rise strictly.
pub type NumberLine { pub readonly points: List<Real> }

pub fn NumberLine.new(take points: List<Real>) -> NumberLine {
  points.sort_with((a, b) => a.is_below(b))
  var distinct = List<Real>()
  for point in take points {
    if not (distinct.last() is some(last) and last.equals(point)) { distinct.push(point) }
  }

  NumberLine { points: distinct }
}

pub fn NumberLine.cell_count(self) -> Size { 2 * @points.size + 1 }

pub fn NumberLine.cell_of(self, x: Real) -> Size {
  claim result < @cell_count()

  below = @points.partition_point(point => point.is_below(x))
  if @points.get(below) is some(point) and point.equals(x) { 2 * below + 1 } else { 2 * below }
}

// The point where a cell starts, which is none for the first.
pub fn NumberLine.start_of(self, cell: Size) -> Real? { @points.get((cell + 1) / 2 - 1) }

// The point where a cell ends, which is none for the last.
pub fn NumberLine.end_of(self, cell: Size) -> Real? { @points.get(cell / 2) }

// A number in the cell. For a gap, it's one that's easy to try by hand.
pub fn NumberLine.sample(self, cell: Size) -> Real {
  require cell < @cell_count()

  if cells.is_point(cell) { return @points[cell / 2] }
  easy_number_between(@start_of(cell), @end_of(cell))
}

// A sample of each cell.
pub fn NumberLine.samples(self) -> List<Real> {
  claim result.size == @cell_count()

  List.filled_by(@cell_count(), cell => @sample(cell))
}

// Prefers 0, then the whole number nearest to it, then halves, thirds, quarters and decimals.
fn easy_number_between(low: Real?, high: Real?) -> Real {
  if low is some(start) and start.sign() is not :negative { return easy_number_above(start, high) }
  if high is some(end) and end.sign() is not :positive {
    return easy_number_above(end.neg(), low?.neg()).neg()
  }

  Real.of(0)
}

fn easy_number_above(low: Real, high: Real?) -> Real {
  var bottom = Real.of(1)
  loop {
    candidate = Real.whole(low.mul(bottom).floor().add_int(1)).div(bottom)
    end = high else return candidate
    if candidate.is_below(end) { return candidate }

    bottom = match bottom.floor().to_int() {
      some(1..=3) => bottom.add(Real.of(1))
      some(4) => Real.of(10)
      else => bottom.times(10)
    }
  }
}
