// Exact arithmetic, by Go's math/big. exact.go answers the port, and knows nothing about runs.
import big { Nat }

pub type Whole = Int where it >= 0
pub type Positive = Int where it >= 1

// Always in lowest terms, so `==` compares values.
pub data Fraction { numerator: Nat, denominator: Nat } where not denominator.is_zero()

pub port Exact {
  ratio(numerator: Whole, denominator: Positive) readonly -> Fraction
  add(a: Fraction, b: Fraction) readonly -> Fraction
  multiply(a: Fraction, b: Fraction) readonly -> Fraction

  divide(a: Fraction, b: Fraction) readonly -> Fraction
    require not b.numerator.is_zero()

  is_less(a: Fraction, b: Fraction) readonly -> Bool
}
