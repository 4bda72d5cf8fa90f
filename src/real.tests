import ./helpers { root_of, square_root }

test "one value has many forms" {
  expect root_of(8).half() == root_of(2)
  expect root_of(2).mul(root_of(3)) == root_of(6)
  expect square_root(root_of(8).add(Real.of(3))) == root_of(2).add(Real.of(1))
  expect square_root(root_of(24).add(Real.of(5))).equals(root_of(2).add(root_of(3)))
}

test "a square that's too large to be taken out of its root is still seen" {
  hidden = root_of(1009 * 1009 * 1013)
  plain = root_of(1013).times(1009)
  expect hidden != plain and hidden.equals(plain)
  expect hidden.sub(plain).reciprocal() is none
  expect Real.of(1).div(hidden.add(plain)).mul(plain).equals(Real.of(1).half())
}

test "fractions that close in on √2 stay on their own sides of it" {
  var top = Real.of(1), bottom = Real.of(1)
  for step in 0..100 {
    side: Sign = if step % 2 == 0 { :negative } else { :positive }
    expect top.div(bottom).compare(root_of(2)) == side
    next_top = top.add(bottom.times(2))
    bottom = bottom.add(top)
    top = next_top
  }
}

test "sums of roots that differ by less than a millionth are told apart" {
  // By Jensen's inequality, √(n - 1) + √(n + 1) < 2√n.
  expect root_of(99_999).add(root_of(100_001)).is_below(root_of(100_000).times(2))
}

type Small = Int where -6 <= it <= 6
type Radicand = Int where 0 <= it <= 12

// a + b√c, or the square root of its size.
data Sample { a: Small, b: Small, c: Radicand, is_nested: Bool }

fn Sample.exact(self) -> Real {
  inner = Real.of(@a).add(root_of(@c).times(@b))
  if @is_nested { square_root(inner.abs()) } else { inner }
}

fn Sample.float(self) -> F64 {
  inner = F64(@a) + F64(@b) * F64(@c).sqrt()
  if @is_nested { inner.abs().sqrt() } else { inner }
}

test "arithmetic and rounding agree with floating point" (x: Sample, y: Sample, z: Sample) {
  scaled = x.exact().mul(y.exact()).sub(z.exact()).times(1000)
  floor = scaled.floor().to_float() else panic("it's small")
  expected = (x.float() * y.float() - z.float()) * 1000.0
  expect floor - 1e-6 <= expected < floor + 1.0 + 1e-6
}

test "order agrees with floating point" (x: Sample, y: Sample) {
  gap = x.float() - y.float()
  expected: Sign = if gap.abs() < 1e-9 { :zero } else if gap < 0.0 { :negative } else { :positive }
  expect x.exact().compare(y.exact()) == expected
}

test "reciprocals and square roots can be undone" (x: Sample, y: Sample) {
  sum = x.exact().add(y.exact())
  expect square_root(sum.squared()).equals(sum.abs())
  if sum.reciprocal() is some(inverse) {
    expect inverse.mul(sum).equals(Real.of(1))
  } else {
    expect sum.is_zero()
  }
}

test "numbers are written as in a textbook" {
  expect "{root_of(12)}, {root_of(6).neg()}, {Real.of(1).div(root_of(2))}" == "2√3, -√6, √2/2"
  expect "{Real.of(1).sub(root_of(5)).half()}" == "(1 - √5)/2"
  expect "{square_root(root_of(3).add(Real.of(3))).times(-2)}" == "-2√(3 + √3)"
}
