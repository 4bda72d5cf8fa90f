// These try `sturm_is_right`, which the solver's proof supposes, on polynomials with known roots.
import random { Rng }
import ./helpers { pick, polynomial_of, power_minus, root_of }

fn draw_number(edit rng: Rng, radicands: [Int]) -> Real {
  Real.of(rng.below(7) - 3).mul(root_of(pick(edit rng, radicands))).half()
}

fn draw_span(edit rng: Rng) -> Span {
  line = NumberLine([draw_number(edit rng, [1, 1, 2]), draw_number(edit rng, [1, 1, 2])])
  cell = 2 * rng.below(line.points.size + 1)
  if rng.below(8) == 0 {
    Span {}
  } else {
    Span { low: line.start_of(cell), high: line.end_of(cell) }
  }
}

// Whether the span, with both its ends, has a number whose `power`, which is odd, is the target.
fn Span.reaches(self, power: Size, target: Real) -> Bool {
  not (@low is some(low) and target.is_below(low.pow(power)))
    and not (@high is some(high) and high.pow(power).is_below(target))
}

test "a span is clear just when no root is in it or at its end" (seed: u64) {
  var rng = random.new(seed)
  span = draw_span(edit rng)
  radicands: List<Int> = if rng.below(2) == 0 { [1] } else { [1, 2, 3] }

  // This factor has no real root, though it may come within a millionth of zero.
  (middle, scale) = (rng.below(5) - 2, pick(edit rng, [-1_000_000, -1, 1, 1_000_000]))
  var piece = polynomial_of([scale * middle * middle + scale.sign(), -2 * scale * middle, scale])
  var has_root = false
  for _ in 0..rng.below(3) {
    (power, target) = (pick(edit rng, [1, 1, 3, 5]), draw_number(edit rng, radicands))
    factor = power_minus(power, target)
    for _ in 0..=rng.below(2) { piece = piece.mul(factor) }
    if span.reaches(power, target) { has_root = true }
  }

  expect span.is_clear_of(piece) == not has_root
}

test "a root is seen however far out it is" {
  sign = each(-1, 1)
  piece =
    polynomial_of([sign * each(1, 1023, 1024, 1025, 1 << 60), 1]).mul(polynomial_of([1, 0, 1]))
  expect Span { low: Real.of(0) }.is_clear_of(piece) == (sign == 1)
  expect Span { high: Real.of(0) }.is_clear_of(piece) == (sign == -1)
}
