// Splits a polynomial into linear and quadratic pieces. Approximate roots only propose a piece, and
// exact division decides.
part proofs/factoring

import ./number_line { are_alike, is_among }
import ./polynomial { Polynomial }
import ./real { Real }
import ./sturm { Chain }
import ./value { Value }

// Returns pieces whose product is a constant multiple of `whole`. Each is in standard form and has
// no repeated root. One that couldn't be split is left with a degree above 2.
pub fn factor(whole: Polynomial) -> List<Polynomial> {
  require not whole.is_zero()

  if whole.degree() == 0 { return [] }

  chain = Chain(whole)
  repeated = chain.repeated_part()
  if repeated.degree() > 0 {
    return factor(whole.divide(repeated).quotient) + factor(repeated)
  }

  var rest = whole.standard(), pieces = List<Polynomial>()
  if not rest.is_rational() { return [rest] }

  for candidate in candidates(rest, chain) {
    division = rest.divide(candidate)
    if division.remainder.is_zero() {
      pieces.push(candidate)
      rest = division.quotient
    }
  }

  if rest.degree() == 4 and split_quartic(rest) is some(halves) { return pieces + halves }
  if rest.degree() > 0 { pieces.push(rest.standard()) }
  pieces
}

// Includes every linear factor with a rational root, and then every quadratic one with real roots,
// of a polynomial in whole numbers. By Gauss's lemma, such a factor has whole coefficients when
// it's scaled to lead as the polynomial does. So close enough roots give it exactly, by rounding.
fn candidates(whole: Polynomial, chain: Chain) -> List<Polynomial> {
  leading = whole.leading()
  roots = chain.approximate_roots(Real.of(1).div(leading.mul(chain.root_bound()).times(8)))

  linear = roots.map(root => Polynomial([root.neg(), Real.of(1)]))
  var guesses = copy linear
  for at, first in linear {
    for second in linear[at + 1..] { guesses.push(first.mul(second)) }
  }

  guesses.map(guess => {
    Polynomial(guess.scaled(leading).coefficients.map(number => Real.whole(number.round())))
      .standard()
  })
}

// Ferrari's method, which splits x^4 - 2 into x^2 - √2 and x^2 + √2. It writes the quartic as
// (x^2 + ax/2 + y/2)^2 - (px + q)^2, where y is a rational root of a cubic.
fn split_quartic(quartic: Polynomial) -> List<Polynomial>? {
  [d, c, b, a, one] = quartic.scaled(Real.of(1).div(quartic.leading())).coefficients else {
    panic("a quartic has five coefficients")
  }

  constant = b.mul(d).times(4).sub(a.squared().mul(d)).sub(c.squared())
  cubic = Polynomial([constant, a.mul(c).sub(d.times(4)), b.neg(), one])

  var splits = List<List<Polynomial>>()
  for piece in factor(cubic) {
    if piece.degree() != 1 { continue }

    y = roots(piece)[0]
    p = a.half().squared().sub(b).add(y).sqrt() else continue
    q_size = y.half().squared().sub(d).sqrt() else continue
    q = if a.mul(y).half().is_below(c) { q_size.neg() } else { q_size }
    splits.push([
      Polynomial([y.half().sub(q), a.half().sub(p), one]).standard(),
      Polynomial([y.half().add(q), a.half().add(p), one]).standard(),
    ])
  }

  // A split with no square roots in it is easier to read.
  splits.min_by(halves => halves.count(half => not half.is_rational()))
}

// The polynomial is zero at these points and no others, and keeps its sign between them.
pub spec fn are_all_roots(piece: Polynomial, points: [Real]) -> Bool {
  (every x: Value { (piece.at(x).sign() == 0) == is_among(x, points) })
    and every x: Value, y: Value {
      if are_alike(x, y, points) { piece.at(x).sign() == piece.at(y).sign() }
    }
}

// The real roots of a linear or quadratic piece from `factor`, in order.
pub fn roots(piece: Polynomial) -> List<Real> {
  claim are_all_roots(piece, result)

  match piece.coefficients {
    [b, a] => {
      root = b.neg().div(a)
      proof solves_line(piece, root)
      [root]
    }
    [c, b, a] => {
      // Completing the square gives √(√2) where the usual formula would give √(4√2)/2.
      (sum, product) = (b.neg().div(a), c.div(a))
      middle = sum.half()
      square = middle.squared().sub(product)
      proof completes_square(piece, sum.value(), product.value(), middle.value(), square.value())

      spread = square.sqrt() else return []
      (low, high) = (middle.sub(spread), middle.add(spread))
      proof solves_square(piece, middle.value(), square.value(), spread.value(), low, high)
      [low, high]
    }
    else => panic("only linear and quadratic pieces are solved")
  }
}
