// Counts and locates a polynomial's real roots without solving it, by Sturm's theorem.
import ./bracket
import ./polynomial { Polynomial }
import ./real { Real }

// A polynomial, its derivative, and the negated remainders of Euclid's algorithm on the two.
pub type Chain { links: List<Polynomial> }

pub fn Chain.new(first: Polynomial) -> Chain {
  require first.degree() > 0

  var links: List<Polynomial> = [first], next = first.derivative()
  while not next.is_zero() {
    // Scaling keeps the coefficients small, and mustn't change any sign.
    link = next.standard().scaled(Real.of(next.leading().sign().value))
    next = links[links.size - 1].divide(link).remainder.scaled(Real.of(-1))
    links.push(link)
  }

  Chain { links }
}

// What the polynomial has in common with its derivative. The methods that count and locate roots
// are for a polynomial with no repeated ones, for which this is a constant.
pub fn Chain.repeated_part(self) -> Polynomial { @links[@links.size - 1] }

// A power of two that's above the size of every root.
pub fn Chain.root_bound(self) -> Real {
  // Where the leading term outweighs all the others together, it does so farther out as well.
  first = @links[0]
  others = Polynomial(first.coefficients[..first.degree()].map(coefficient => coefficient.abs()))
  var bound = Real.of(1)
  while not others.value_at(bound).is_below(first.leading().abs().mul(bound.pow(first.degree()))) {
    bound = bound.times(2)
  }

  bound
}

fn Chain.sign_changes(self, x: Real) -> Int {
  var signs = @links.map(link => link.sign_at(x)).filter(sign => sign is not :zero)
  signs.dedup()
  signs.size - 1
}

// The number of roots in (low, high].
pub fn Chain.count_roots(self, low: Real, high: Real) -> Int {
  @sign_changes(low) - @sign_changes(high)
}

// A fraction within `error` of each real root, in order. The polynomial has to be a multiple of
// one in whole numbers.
pub fn Chain.approximate_roots(self, error: Real) -> List<Real> {
  (whole, bound) = (@links[0].standard(), @root_bound())
  var roots = List<Real>(), pending: List<(Real, Real)> = [(bound.neg(), bound)]
  while pending.pop() is some((low, high)) {
    count = @count_roots(low, high)
    if count == 1 { roots.push(bracket.close_in(whole, low, high, error)) }
    if count > 1 {
      middle = low.add(high).half()
      pending.append([(middle, high), (low, middle)])
    }
  }

  roots
}
