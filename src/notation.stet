// How the numbers that show a mistake are written, and the rounded decimals that follow a ≈.
import ./real { Real }
import ./relation { Relation }
import ./rounding { Rounded }

const usual_places = 3

pub type Notation =
  | fractions  // for pencil and paper
  | decimals   // for a pocket calculator

// Returns none for a fraction, which needs no help to be read.
pub fn approximation(x: Real) -> Rounded? {
  if x is :rational(_) { none } else { rounding.half_up(x, usual_places) }
}

// The number to try. A fraction gets no rounded decimal here, since keying that in may show
// nothing.
pub fn Notation.try_text(self, x: Real) -> Text {
  if approximation(x) is some(decimal) { "{x} (≈{decimal})" } else { @exact_text(x) }
}

fn Notation.exact_text(self, value: Real) -> Text {
  if self is :decimals and value is :rational(number) {
    return number.exact_decimal() else "{value}"
  }

  "{value}"
}

// What one side of a comparison comes to, and whether a rounded decimal follows that.
data ShownValue { exact: Real, has_decimal: Bool }

fn Notation.shown_beside(self, exact: Real, other: Real) -> ShownValue {
  :rational(number) = exact else return ShownValue { exact, has_decimal: true }

  // If square roots come to exactly 1/3, no decimal of theirs equals 1/3 unless that's rounded too.
  wants_decimal = self is :decimals or (other is not :rational(_) and other.equals(exact))
  ShownValue { exact, has_decimal: wants_decimal and number.exact_decimal() is none }
}

fn ShownValue.decimal(self, places: Size) -> Rounded? {
  if @has_decimal { rounding.half_up(@exact, places) } else { none }
}

// What a learner takes the value to be.
fn ShownValue.as_read(self, places: Size) -> Real { @decimal(places)?.value() else @exact }

// The fewest places, from the usual number up, at which the sides are read in their exact order.
// Each is tried in turn, since one more place can put them out of order again.
fn places_to_agree(left: ShownValue, right: ShownValue) -> Size {
  order = left.exact.compare(right.exact)
  var places: Size = usual_places
  while left.as_read(places).compare(right.as_read(places)) != order { places += 1 }
  places
}

// What a comparison comes to. Each side is exact, and any rounded decimal follows it.
pub fn Notation.comparison_text(self, left: Real, relation: Relation, right: Real) -> Text {
  sides = [@shown_beside(left, right), @shown_beside(right, left)]
  places = places_to_agree(sides[0], sides[1])
  sides
    .map(side => {
      exact = @exact_text(side.exact)
      if side.decimal(places) is some(decimal) { "{exact} (≈{decimal})" } else { exact }
    })
    .join(" {relation.symbol} ")
}
