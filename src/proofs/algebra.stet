// Why rearranging an expression keeps its sign.
part of value

// The prover can check an identity in whole numbers, but not one in fractions. So a probe
// turns each fraction into a whole number that's congruent to it modulo `multiple - 1`.
spec data Probe { n: Int, multiple: Int } where n > 0

spec fn Value.residue(self, probe: Probe) -> Int {
  match self {
    :whole(number) => number
    :sum(a, b) => a.residue(probe) + b.residue(probe)
    :product(a, b) => a.residue(probe) * b.residue(probe)
    :ratio(_) | :root(_) => @estimate(probe.n).top * (probe.multiple / @estimate(probe.n).bottom)
  }
}

// Whether the two are the same once they're multiplied out.
pub spec fn Value.is_rearranged(self, other: Value) -> Bool {
  every probe: Probe { @residue(probe) == other.residue(probe) }
}

// How many times the modulus goes into the error of a residue. `rest` is the probe's multiple over
// the estimate's bottom.
spec fn Value.excess(self, probe: Probe, rest: Int) -> Int {
  n = probe.n
  match self {
    :whole(_) => 0
    :ratio(_) | :root(_) => @estimate(n).top
    :sum(a, b) => a.excess(probe, rest * b.estimate(n).bottom) * b.estimate(n).bottom
      + b.excess(probe, rest * a.estimate(n).bottom) * a.estimate(n).bottom
    :product(a, b) => a.excess(probe, rest * b.estimate(n).bottom) * b.estimate(n).top
      + b.excess(probe, rest * a.estimate(n).bottom) * a.residue(probe) * a.estimate(n).bottom
  }
}

proof fn is_congruent(x: Value, probe: Probe, rest: Int) {
  require probe.multiple == rest * x.estimate(probe.n).bottom
  claim x.estimate(probe.n)
    .is_congruent(x.residue(probe), x.excess(probe, rest), probe.multiple - 1)

  if x is :sum(a, b) | :product(a, b) {
    (p, q) = (a.estimate(probe.n), b.estimate(probe.n))
    is_congruent(a, probe, rest * q.bottom)
    is_congruent(b, probe, rest * p.bottom)
    ratio.congruence_is_kept(
      p,
      a.residue(probe),
      a.excess(probe, rest * q.bottom),
      q,
      b.residue(probe),
      b.excess(probe, rest * p.bottom),
      probe.multiple - 1,
    )
  }

  // The probe's multiple is congruent to 1, so dividing it by a bottom inverts that bottom.
  if x is :ratio(_) | :root(_) {
    ratio.congruent_multiple(x.estimate(probe.n), rest, probe.multiple)
  }
}

proof fn same_estimates(a: Value, b: Value, n: Int) {
  require n > 0, a.is_rearranged(b)
  claim a.estimate(n).same(b.estimate(n))

  (p, q) = (a.estimate(n), b.estimate(n))
  large = p.minus(q).top.abs() + 2
  probe = Probe { n, multiple: large * p.bottom * q.bottom }
  is_congruent(a, probe, large * q.bottom)

  // Both estimates are congruent to one residue.
  is_congruent(b, probe, large * p.bottom)

  // The modulus is too large for them to differ.
  prove probe.multiple >= large
  ratio.same_if_congruent(
    p,
    q,
    a.residue(probe),
    a.excess(probe, large * q.bottom),
    b.excess(probe, large * p.bottom),
    probe.multiple - 1,
  )
}

proof fn side_is_kept(a: Value, b: Value, side: Int) {
  require a.is_rearranged(b), a.is_on(side)
  claim b.is_on(side)

  prove every margin: Margin {
    if a.stays_clear(side, margin) { b.stays_clear(side, margin) }
  } by {
    prove every at: Precision {
      a.estimate(at.n).is_clear(side, margin.k) == b.estimate(at.n).is_clear(side, margin.k)
    } by {
      same_estimates(a, b, at.n)
      ratio.same_size(a.estimate(at.n), b.estimate(at.n), side, margin.k)
    }
  }
}
