import random
import ./helpers { over, pick, power_minus }

// The slow model, which halves once at each step.
fn by_halving(curve: Polynomial, take low: Real, take high: Real, error: Real) -> Real {
  above_root = curve.sign_at(high)
  while error.is_below(high.sub(low)) {
    middle = low.add(high).half()
    if curve.sign_at(middle) == above_root { high = middle } else { low = middle }
  }

  high
}

test "leaping ends just where halving does" (seed: u64) {
  var rng = random.new(seed)
  low = over(rng.below(17) - 8, pick(edit rng, [1, 8]))
  width = over(pick(edit rng, [1, 3, 64]), pick(edit rng, [1, 16]))
  high = low.add(width)

  // The root is anywhere in (low, high], and may be at the high end or where a halving cuts.
  (power, parts) = (pick(edit rng, [1, 3, 9]), pick(edit rng, [1, 4, 7, 1024, 1_000_003]))
  rise = high.pow(power).sub(low.pow(power)).mul(over(1 + rng.below(parts), parts))
  var curve = power_minus(power, low.pow(power).add(rise))

  // Other roots may be at the low end, or just beyond the high one.
  for other in [low, high.add(over(1, 1000))] {
    if rng.below(2) == 0 { curve = curve.mul(power_minus(1, other)) }
  }

  error = over(pick(edit rng, [1, 3, 100]), 1 << rng.below(60))
  whole = curve.standard().scaled(Real.of(each(1, -1)))
  expect close_in(whole, low, high, error) == by_halving(curve, low, high, error)
}

test "a root is found to thousands of digits" {
  error = over(1, 10).pow(5000)
  found = close_in(power_minus(3, Real.of(2)), Real.of(0), Real.of(4), error)
  expect found.sub(error).pow(3).is_below(Real.of(2)) and Real.of(2).is_below(found.pow(3))
}
