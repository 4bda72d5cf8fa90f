// Reads the numbers in an answer, and looks ahead to tell them from intervals and conditions.
//
//   values = number (("," | "or" | "and" | "∪" | "∩") number)*
//   bound  = ("+" | "-")? "∞" | number
//   number = an expression with no variable, which in `values` may have a ±
part of reader

// One or more numbers, as in `1, 2 and 3` or `(1 ± √5)/2`.
fn Reader.values(edit self) -> NumberSet {
  var points = List<Real>()
  loop {
    points.append(@number_with_each_sign())
    is_joined = @peek() is :comma | :union | :intersection | :logical_or | :logical_and
    if not (is_joined and @is_value_next(1)) { break }
    @at += 1
  }

  NumberSet.of_points(points)
}

// A ± can be anywhere in a number, as in 1/(2 ± √3), and an expression has only one value. So a
// number that has one is read twice, with + for it and then with -.
fn Reader.number_with_each_sign(edit self) -> List<Real> {
  first = @at
  @plus_minus = :positive
  var numbers: List<Real> = [@number()]
  if @tokens[first..@at].any(token => token.kind is :plus_minus) {
    @at = first
    @plus_minus = :negative
    numbers.push(@number())
  }

  @plus_minus = none
  numbers
}

fn Reader.number(edit self) -> Real {
  first = @at
  questions.check_plus_minus(@tokens[first..first + @scan_value().size])
  @constant(@side().expression, first, "an endpoint")
}

type Bound = finite(Real) | infinite(Sign)

fn Reader.bound(edit self) -> Bound {
  if @eat(:infinity) { return :infinite(:positive) }
  if @peek() is not :plus | :minus or @peek(1) is not :infinity { return :finite(@number()) }

  sign: Sign = if @peek() is :minus { :negative } else { :positive }
  @at += 2
  :infinite(sign)
}

fn Bound.points(self) -> List<Real> {
  if self is :finite(point) { [point] } else { [] }
}

// The sign of this bound minus x.
fn Bound.compare(self, x: Real) -> Sign {
  match self {
    :finite(point) => point.compare(x)
    :infinite(sign) => sign
  }
}

// The numbers that stand in this relation to the bound.
fn Bound.ray(self, relation: Relation) -> NumberSet {
  NumberSet(@points(), x => relation.allows(@compare(x).times(:negative)))
}

// How many of the next tokens could belong to one value, and how many parentheses they leave open.
data Lookahead { size: Size, depth: Size }

fn Lookahead.is_whole_value(self) -> Bool { @size > 0 and @depth == 0 }

fn Reader.scan_value(self, ahead: Size = 0) -> Lookahead {
  var size: Size = 0, depth: Size = 0
  loop {
    match @peek(ahead + size) {
      :open_round => depth += 1
      :close_round if depth > 0 => depth -= 1
      :number(_) | :infinity | :superscript(_) | :root | :abs | :bar => {}
      :plus | :minus | :plus_minus | :times | :divide | :caret => {}
      else => return Lookahead { size, depth }
    }

    size += 1
  }
}

// Whether a number comes next, and isn't the start of an interval or a condition.
fn Reader.is_value_next(self, ahead: Size = 0) -> Bool {
  value = @scan_value(ahead)
  value.is_whole_value() and @peek(ahead + value.size) is not :relation(_)
}
