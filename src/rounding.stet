// Rounds an exact number to a count of decimal places. The two ways differ only for a negative
// number that's exactly halfway, such as -0.125 to two places.
import big { Integer }
import ./fraction
import ./real { Real }
import ./sign { Sign }

// The number digits/10^places. Its text has all its places, as in 1.500.
pub type Rounded { digits: Integer, places: Size }

pub Rounded is Shown {
  fn text(self) -> Text { fraction.decimal_text(@digits, @places) }
}

// For a decimal that follows a ≈. It needs no care over a tie, since it's shown beside the exact
// value, and the only ties are square roots that happen to come to a fraction.
pub fn half_up(x: Real, places: Size) -> Rounded {
  Rounded { digits: x.mul(scale(places)).round(), places }
}

// For a number to try, where ties such as -1/8 are common. They go as a learner would round them.
pub fn half_away_from_zero(x: Real, places: Size) -> Rounded {
  Rounded { digits: half_up(x.abs(), places).digits.mul_int(x.sign().value), places }
}

pub fn Rounded.value(self) -> Real { Real.whole(@digits).div(scale(@places)) }

// The next decimal on that side that has as many places.
pub fn Rounded.next(self, side: Sign) -> Rounded {
  Rounded { digits: @digits.add_int(side.value), places: @places }
}

fn scale(places: Size) -> Real { Real.whole(fraction.power_of_ten(places)) }
