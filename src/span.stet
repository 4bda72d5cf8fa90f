// The stretch of the number line that one case covers.
import ./cells { Run }
import ./factoring
import ./number_line { NumberLine }
import ./polynomial { Polynomial }
import ./real { Real }
import ./sturm { Chain }

// low ≤ x < high, where none means no bound. Spans that are side by side leave no number out.
pub data Span { low: Real? = none, high: Real? = none }

// A factor that's zero somewhere in a span, at a number that can't be found exactly.
pub data CannotFactor { piece: Polynomial }

pub fn Span.has(self, x: Real) -> Bool {
  if @low is some(low) and x.is_below(low) { return false }
  high = @high else return true
  x.is_below(high)
}

// The line with the span's ends and those of the points that are in it, and the span's cells.
pub fn Span.cut_at(self, points: [Real]) -> (NumberLine, Run) {
  ends = [@low, @high].filter_map(end => end)
  line = NumberLine(ends + points.filter(point => @has(point)))
  first = if @low is none { 0 } else { 1 }
  last = line.cell_count() - if @high is none { 1 } else { 3 }
  (line, Run { first, last })
}

// Where a piece from `factoring.factor` is zero in this span.
pub fn Span.zeros(self, piece: Polynomial) -> List<Real> {
  if piece.degree() <= 2 { return factoring.roots(piece).filter(root => @has(root)) }

  // A longer piece does no harm where it keeps one sign.
  chain = Chain(piece)
  low = @low else chain.root_bound().neg()
  high = @high else chain.root_bound()
  if piece.sign_at(low) is :zero or chain.count_roots(low, high) > 0 { fail CannotFactor { piece } }
  []
}

pub fn Span.written_in(self, variable: Char) -> Text {
  match (@low, @high) {
    (none, none) => "any {variable}"
    (none, some(high)) => "{variable} < {high}"
    (some(low), none) => "{variable} ≥ {low}"
    (some(low), some(high)) => "{low} ≤ {variable} < {high}"
  }
}
