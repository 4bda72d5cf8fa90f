// Small helpers that the tests of several modules share.
import random { Rng }
import ./polynomial { Polynomial }
import ./real { Real }

pub fn pick<T: Copy>(edit rng: Rng, choices: [T]) -> T { choices[rng.below(choices.size)] }

pub fn over(top: Int, bottom: Int) -> Real { Real.of(top).div(Real.of(bottom)) }

pub fn root_of(number: Int) -> Real { square_root(Real.of(number)) }

pub fn square_root(number: Real) -> Real { number.sqrt() else panic("it isn't negative") }

// The constant comes first.
pub fn polynomial_of(coefficients: [Int]) -> Polynomial {
  Polynomial(coefficients.map(number => Real.of(number)))
}

// The polynomial x^power - target.
pub fn power_minus(power: Size, target: Real) -> Polynomial {
  Polynomial([target.neg()] + List.filled(power - 1, Real.of(0)) + [Real.of(1)])
}
