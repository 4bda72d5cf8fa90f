// The stretch of the number line that one case covers.
part proofs/span

import ./cells { Run }
import ./factoring
import ./number_line { NumberLine, are_alike, is_among }
import ./polynomial { Polynomial }
import ./real { Real }
import ./sturm { Chain }
import ./value { Value }

// low ≤ x < high, where none means no bound. Spans that are side by side leave no number out.
pub data Span { low: Real? = none, high: Real? = none }

// A factor that's zero somewhere in a span, at a number that can't be found exactly.
pub data CannotFactor { piece: Polynomial }

pub spec fn Span.contains(self, x: Value) -> Bool {
  (@low is not some(low) or x.compare(low.value()) >= 0)
    and (@high is not some(high) or x.compare(high.value()) < 0)
}

pub spec fn Span.is_in_order(self) -> Bool {
  if @low is some(low) and @high is some(high) {
    low.value().compare(high.value()) < 0
  } else {
    true
  }
}

pub fn Span.has(self, x: Real) -> Bool {
  claim result == @contains(x.value())

  if @low is some(low) and x.is_below(low) { return false }
  high = @high else return true
  x.is_below(high)
}

// Two numbers in one cell of the line are both in the span or both out of it, and if they're in it,
// none of the points sets them apart.
pub spec fn Span.is_cut_at(self, points: [Real], line: NumberLine) -> Bool {
  every x: Value, y: Value {
    if line.cell_at(x) == line.cell_at(y) and @contains(x) {
      @contains(y) and are_alike(x, y, points)
    }
  }
}

// The run has the span's cells and no others.
pub spec fn Span.has_cells(self, line: NumberLine, run: Run) -> Bool {
  run.first <= run.last <= 2 * line.points.size
    and run.last % 2 == 0
    and (run.first % 2 == 1 or run.first == 0)
    and every x: Value { @contains(x) == run.covers(line.cell_at(x)) }
}

// The line with the span's ends and those of the points that are in it, and the span's cells.
pub fn Span.cut_at(self, points: [Real]) -> (NumberLine, Run) {
  claim @is_cut_at(points, result.0)
  claim every point in points {
    if @contains(point.value()) { is_among(point.value(), result.0.points) }
  }

  claim if @is_in_order() { @has_cells(result.0, result.1) }

  ends = [@low, @high].filter_map(end => end)
  line = NumberLine(ends + points.filter(point => @has(point)))
  proof cut_covers_span(self, points, line)
  first = if @low is none { 0 } else { 1 }
  last = line.cell_count() - if @high is none { 1 } else { 3 }
  (line, Run { first, last })
}

// In this span, the polynomial is zero at these points and no others, and keeps its sign between
// them.
pub spec fn Span.are_all_zeros(self, piece: Polynomial, points: [Real]) -> Bool {
  (every x: Value {
    if @contains(x) { (piece.at(x).sign() == 0) == is_among(x, points) }
  })
    and every x: Value, y: Value {
      if @contains(x) and @contains(y) and are_alike(x, y, points) {
        piece.at(x).sign() == piece.at(y).sign()
      }
    }
}

// The one thing that the solver's claims suppose. It's Sturm's theorem, and that `is_clear_of`
// applies it rightly, which is only tested.
pub spec fn sturm_is_right() -> Bool {
  opaque

  every span: Span, piece: Polynomial {
    if span.is_clear_of(piece) returns true { span.are_all_zeros(piece, []) }
  }
}

// Where a piece from `factoring.factor` is zero in this span.
pub fn Span.zeros(self, piece: Polynomial) -> List<Real> {
  claim if succeeds and (piece.coefficients.size <= 3 or sturm_is_right()) {
    @are_all_zeros(piece, result)
  }

  claim if fails { piece.coefficients.size > 3 }

  if piece.degree() <= 2 {
    roots = factoring.roots(piece)
    proof outside_points_dont_matter(self, roots)
    return roots.filter(root => @has(root))
  }

  // A longer piece does no harm where it keeps one sign.
  if not @is_clear_of(piece) { fail CannotFactor { piece } }
  []
}

// Whether the piece has no root in the span or at its high end, though that end isn't in the span.
fn Span.is_clear_of(self, piece: Polynomial) -> Bool {
  chain = Chain(piece)
  low = @low else chain.root_bound().neg()
  high = @high else chain.root_bound()
  piece.sign_at(low) is not :zero and chain.count_roots(low, high) <= 0
}

pub fn Span.written_in(self, variable: Char) -> Text {
  match (@low, @high) {
    (none, none) => "any {variable}"
    (none, some(high)) => "{variable} < {high}"
    (some(low), none) => "{variable} ≥ {low}"
    (some(low), some(high)) => "{low} ≤ {variable} < {high}"
  }
}
