// How the numbers that show a mistake are picked and written.
import ./real { Real }

pub type Notation =
  | fractions  // for working by hand
  | decimals   // for a pocket calculator

// The number to try. A fraction gets no rounded decimal here, since keying that in may show
// nothing.
pub fn Notation.try_text(self, x: Real) -> Text {
  if self is :decimals and x is :rational(number) { return number.exact_decimal() else "{x}" }
  with_approximation(x)
}

// What one side of a comparison comes to. It's exact, and any rounded decimal follows it.
pub fn Notation.value_text(self, value: Real) -> Text {
  if self is :decimals and value is :rational(number) {
    return number.exact_decimal() else "{value} (≈{value.to_three_places()})"
  }

  with_approximation(value)
}

fn with_approximation(number: Real) -> Text {
  if number.approximation() is some(decimal) { "{number} (≈{decimal})" } else { "{number}" }
}
