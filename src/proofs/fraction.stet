// Why arithmetic on a fraction's top and bottom is arithmetic on its value.
part of fraction

import ./ratio { Ratio }

spec fn Fraction.ratio(self) -> Ratio { Ratio { top: @top.value(), bottom: @bottom.value() } }

proof fn has_sign_of_top(number: Fraction) {
  claim number.value().sign() == number.top.value().sign()

  value.sign_of_exact(number.value(), number.ratio())
}

proof fn has_value(number: Fraction, other: Value, exact: Ratio) {
  require other.is_exactly(exact), number.ratio().same(exact)
  claim number.value().is_same(other)

  value.sign_of_exact(number.value().minus(other), number.ratio().minus(exact))
}

proof fn is_flipped(number: Fraction, flipped: Fraction) {
  require flipped.stands_for(number.bottom.value(), number.top.value())
  claim flipped.value().times(number.value()).is_same(Value.of(1))

  value.sign_of_exact(
    flipped.value().times(number.value()).minus(Value.of(1)),
    flipped.ratio().times(number.ratio()).minus(Ratio { top: 1, bottom: 1 }),
  )
}

proof fn is_floor(number: Fraction, floor: Int) {
  require floor * number.bottom.value() <= number.top.value() < (floor + 1) * number.bottom.value()
  claim number.value().has_floor(floor)

  value.sign_of_exact(
    number.value().minus(Value.of(floor)),
    number.ratio().minus(Ratio { top: floor, bottom: 1 }),
  )
  value.sign_of_exact(
    number.value().minus(Value.of(floor + 1)),
    number.ratio().minus(Ratio { top: floor + 1, bottom: 1 }),
  )
}

pub proof fn top_over_bottom(number: Fraction) {
  spec (top, bottom) = (number.top.value(), number.bottom.value())
  claim number.value().times(Value.of(bottom)).is_same(Value.of(top))
  claim number.value().sign() == top.sign()

  value.sign_of_exact(
    number.value().times(Value.of(bottom)).minus(Value.of(top)),
    number.ratio().times(Ratio { top: bottom, bottom: 1 }).minus(Ratio { top, bottom: 1 }),
  )
}
