// How the numbers that show a mistake are picked and written.
import ./fraction
import ./real { Real }
import ./relation { Relation }

pub type Notation =
  | fractions  // for working by hand
  | decimals   // for a pocket calculator

// The number to try. A fraction gets no rounded decimal here, since keying that in may show
// nothing.
pub fn Notation.try_text(self, x: Real) -> Text {
  if x.approximation() is some(decimal) { "{x} (≈{decimal})" } else { @exact_text(x) }
}

fn Notation.exact_text(self, value: Real) -> Text {
  if self is :decimals and value is :rational(number) {
    return number.exact_decimal() else "{value}"
  }

  "{value}"
}

// What one side of a comparison comes to, and whether a rounded decimal follows that.
data Side { value: Real, has_decimal: Bool }

fn Notation.side(self, value: Real, other: Real) -> Side {
  :rational(number) = value else return Side { value, has_decimal: true }

  // If square roots come to exactly 1/3, no decimal of theirs equals 1/3 unless that's rounded too.
  wants_decimal = self is :decimals or (other is not :rational(_) and other.equals(value))
  Side { value, has_decimal: wants_decimal and number.exact_decimal() is none }
}

// What a learner takes the side to be.
fn Side.as_read(self, places: Size) -> Real {
  if not @has_decimal { return @value }
  Real.whole(@value.digits(places)).div(Real.whole(fraction.power_of_ten(places)))
}

// The fewest places, from three up, at which the sides are read in their exact order. Each is tried
// in turn, since one more place can put them out of order again.
fn places_to_agree(left: Side, right: Side) -> Size {
  order = left.value.compare(right.value)
  var places: Size = 3
  while left.as_read(places).compare(right.as_read(places)) != order { places += 1 }
  places
}

// What a comparison comes to. Each side is exact, and any rounded decimal follows it.
pub fn Notation.comparison_text(self, left: Real, relation: Relation, right: Real) -> Text {
  sides = [@side(left, right), @side(right, left)]
  places = places_to_agree(sides[0], sides[1])
  sides
    .map(side => {
      exact = @exact_text(side.value)
      if side.has_decimal { "{exact} (≈{side.value.to_places(places)})" } else { exact }
    })
    .join(" {relation.symbol} ")
}
