// Fractions for proofs, which estimate the real numbers of value.stet. They aren't kept in lowest
// terms, so compare them with `same`. Nothing here runs.

pub spec data Ratio { top: Int, bottom: Int } where bottom > 0

pub spec fn Ratio.plus(self, other: Ratio) -> Ratio {
  Ratio { top: @top * other.bottom + other.top * @bottom, bottom: @bottom * other.bottom }
}

pub spec fn Ratio.times(self, other: Ratio) -> Ratio {
  Ratio { top: @top * other.top, bottom: @bottom * other.bottom }
}

pub spec fn Ratio.neg(self) -> Ratio { Ratio { top: -@top, bottom: @bottom } }

pub spec fn Ratio.minus(self, other: Ratio) -> Ratio { @plus(other.neg()) }

pub spec fn Ratio.same(self, other: Ratio) -> Bool { @top * other.bottom == other.top * @bottom }

// Whether its size is at most `limit`.
pub spec fn Ratio.is_bounded(self, limit: Int) -> Bool {
  -limit * @bottom <= @top <= limit * @bottom
}

// Whether its size is at most 1/k.
pub spec fn Ratio.is_small(self, k: Int) -> Bool { -@bottom <= @top * k <= @bottom }

// Whether it's at least 1/k from zero, on the side that's given by 1 or -1.
pub spec fn Ratio.is_clear(self, side: Int, k: Int) -> Bool { side * @top * k >= @bottom }

pub proof fn same_size(a: Ratio, b: Ratio, side: Int, k: Int) {
  require a.same(b)
  claim a.is_small(k) == b.is_small(k)
  claim a.is_clear(side, k) == b.is_clear(side, k)
}

pub proof fn bounded_sum(a: Ratio, b: Ratio, p: Int, q: Int) {
  require a.is_bounded(p), b.is_bounded(q)
  claim a.plus(b).is_bounded(p + q)
}

pub proof fn bounded_product(a: Ratio, b: Ratio, p: Int, q: Int) {
  require a.is_bounded(p), b.is_bounded(q)
  claim a.times(b).is_bounded(p * q)
}

pub proof fn small_sum(a: Ratio, b: Ratio, k: Int) {
  require a.is_small(2 * k), b.is_small(2 * k)
  claim a.plus(b).is_small(k)
}

pub proof fn small_product(a: Ratio, b: Ratio, k: Int, limit: Int) {
  require limit > 0, a.is_small(k * limit), b.is_bounded(limit)
  claim a.times(b).is_small(k)
}

pub proof fn clear_sum(a: Ratio, b: Ratio, side: Int, k: Int) {
  require side == 1 or side == -1,
    k > 0,
    a.is_clear(side, k),
    b.is_small(2 * k) or side * b.top >= 0
  claim a.plus(b).is_clear(side, 2 * k)
}

pub proof fn clear_product(a: Ratio, b: Ratio, side: Int, k: Int, other_side: Int, j: Int) {
  require a.is_clear(side, k), b.is_clear(other_side, j)
  claim a.times(b).is_clear(side * other_side, k * j)
}

// The largest whole number whose square is at most `number`, or 0.
spec fn whole_root(number: Int) -> Int {
  claim result >= 0, result == 0 or result * result <= number, number < (result + 1) * (result + 1)

  if number <= 0 { return 0 }
  below = whole_root(number - 1)
  if (below + 1) * (below + 1) <= number { below + 1 } else { below }
}

// The square root, rounded down to a multiple of 1/n.
pub spec fn Ratio.root(self, n: Int) -> Ratio {
  opaque

  require n > 0
  claim result.bottom == n, result.top >= 0
  claim result.top == 0 or result.top * result.top * @bottom <= @top * n * n
  claim @top * n * n < (result.top + 1) * (result.top + 1) * @bottom

  Ratio { top: whole_root((@top * n * n).floor_div(@bottom)), bottom: n }
}

pub proof fn bounded_root(a: Ratio, n: Int, limit: Int) {
  require n > 0, limit > 0, a.is_bounded(limit)
  claim a.root(n).is_bounded(limit)
}

pub proof fn roots_stay_close(a: Ratio, b: Ratio, n: Int, m: Int, k: Int) {
  require k > 0, n >= 2 * k, m >= 2 * k, a.minus(b).is_small(4 * k * k)
  claim a.root(n).minus(b.root(m)).is_small(k)

  (r, s) = (a.root(n).top, b.root(m).top)
  if r > 0 { root_is_not_far_above(a, b, r, n, s + 1, m, 2 * k) }
  if s > 0 { root_is_not_far_above(b, a, s, m, r + 1, n, 2 * k) }
}

// r/n is at most the root of a, and s/m is at least that of b.
proof fn root_is_not_far_above(a: Ratio, b: Ratio, r: Int, n: Int, s: Int, m: Int, k: Int) {
  require n > 0, m > 0, s >= 0, k > 0, a.minus(b).top * k * k <= a.bottom * b.bottom
  require r * r * a.bottom <= a.top * n * n, b.top * m * m <= s * s * b.bottom
  claim k * m * r <= k * n * s + n * m

  mul_monotonic(r * r * a.bottom, a.top * n * n, k * k * m * m * b.bottom)
  mul_monotonic(b.top * m * m, s * s * b.bottom, k * k * n * n * a.bottom)
  mul_monotonic(a.minus(b).top * k * k, a.bottom * b.bottom, n * m * n * m)
  shorter_than_both(k * m * r, k * n * s, n * m, a.bottom * b.bottom)
}

proof fn shorter_than_both(low: Int, high: Int, gap: Int, scale: Int) {
  require high >= 0, gap >= 0, scale > 0, low * low * scale <= (high * high + gap * gap) * scale
  claim low <= high + gap
}

pub proof fn root_squared(a: Ratio, n: Int, k: Int, limit: Int) {
  require k > 0, limit > 0, a.top >= 0, a.is_bounded(limit), n >= 3 * limit * k
  claim a.root(n).times(a.root(n)).minus(a).is_small(k)

  bounded_root(a, n, limit)
  root = a.root(n).top
  prove (2 * root + 1) * k <= n * n
  mul_monotonic((2 * root + 1) * k, n * n, a.bottom)
}

pub proof fn change_in_sum(a: Ratio, b: Ratio, c: Ratio, d: Ratio, k: Int) {
  require a.minus(c).is_small(2 * k), b.minus(d).is_small(2 * k)
  claim a.plus(b).minus(c.plus(d)).is_small(k)

  small_sum(a.minus(c), b.minus(d), k)
}

pub proof fn change_in_product(a: Ratio, b: Ratio, c: Ratio, d: Ratio, k: Int) {
  require a.minus(c).times(b).is_small(2 * k), b.minus(d).times(c).is_small(2 * k)
  claim a.times(b).minus(c.times(d)).is_small(k)

  small_sum(a.minus(c).times(b), b.minus(d).times(c), k)
  product_rule(a, b, c, d)
  same_size(a.times(b).minus(c.times(d)), a.minus(c).times(b).plus(b.minus(d).times(c)), 1, k)
}

proof fn product_rule(a: Ratio, b: Ratio, c: Ratio, d: Ratio) {
  claim a.times(b).minus(c.times(d)).same(a.minus(c).times(b).plus(b.minus(d).times(c)))

  (change, parts) = (a.times(b).minus(c.times(d)), a.minus(c).times(b).plus(b.minus(d).times(c)))
  prove parts.top == change.top * b.bottom * c.bottom
}

pub proof fn clear_nearby(a: Ratio, b: Ratio, side: Int, k: Int) {
  require side == 1 or side == -1, k > 0, a.is_clear(side, k), b.minus(a).is_small(2 * k)
  claim b.is_clear(side, 2 * k)
}

// Whether the fraction is congruent to `residue`. `excess` says how many times the modulus goes in.
pub spec fn Ratio.is_congruent(self, residue: Int, excess: Int, modulus: Int) -> Bool {
  residue * @bottom == @top + excess * modulus
}

pub proof fn congruent_multiple(a: Ratio, rest: Int, multiple: Int) {
  require multiple == rest * a.bottom
  claim a.is_congruent(a.top * (multiple / a.bottom), a.top, multiple - 1)
}

pub proof fn congruence_is_kept(a: Ratio, r: Int, e: Int, b: Ratio, s: Int, f: Int, modulus: Int) {
  require a.is_congruent(r, e, modulus), b.is_congruent(s, f, modulus)
  claim a.plus(b).is_congruent(r + s, e * b.bottom + f * a.bottom, modulus)
  claim a.times(b).is_congruent(r * s, e * b.top + f * r * a.bottom, modulus)
}

pub proof fn same_if_congruent(a: Ratio, b: Ratio, residue: Int, e: Int, f: Int, modulus: Int) {
  require a.is_congruent(residue, e, modulus), b.is_congruent(residue, f, modulus)
  require a.minus(b).top.abs() < modulus
  claim a.same(b)

  prove a.minus(b).top == (f * a.bottom - e * b.bottom) * modulus
}
