// Exact arithmetic, by Go's math/big. exact.go answers the port, and knows nothing about runs.
import big { Nat }

pub type Whole = Int where it >= 0
pub type Positive = Int where it >= 1

// Always in lowest terms, so `==` compares values.
pub data Fraction { numerator: Nat, denominator: Nat } where not denominator.is_zero()

// A Fraction for each whole time, which never rises as the time grows. It stays in Go, and is
// changed all at once, since a call for each time would cost far more than the arithmetic.
pub foreign type Curve

// A chance for each whole time. They may add up to less than 1.
pub foreign type Distribution

pub port Exact {
  ratio(numerator: Whole, denominator: Positive) readonly -> Fraction
  add(a: Fraction, b: Fraction) readonly -> Fraction
  subtract(a: Fraction, b: Fraction) readonly -> Fraction  // b mustn't be more than a
  multiply(a: Fraction, b: Fraction) readonly -> Fraction

  divide(a: Fraction, b: Fraction) readonly -> Fraction
    require not b.numerator.is_zero()

  is_less(a: Fraction, b: Fraction) readonly -> Bool

  Curve.constant(value: Whole) -> Curve
  Curve.duplicate(self) -> Curve
  Curve.at(self, time: Whole) readonly -> Fraction

  // Makes the curve 0 at every time after `last`.
  Curve.zero_after(edit self, last: Whole)

  // Replaces f(time) by (extra + the sum of f(time + offset) for each offset) / divisor.
  Curve.average_ahead(edit self, offsets: [Whole], extra: Whole, divisor: Positive)

  Distribution.always_zero() -> Distribution
  Distribution.total(self) readonly -> Fraction

  // Adds up each time's chance, multiplied by the curve's value there.
  Distribution.weigh(self, curve: Curve) readonly -> Fraction

  // Moves 1 / divisor of each chance later by each offset, and keeps what lands by `last`.
  Distribution.delay(edit self, offsets: [Whole], divisor: Positive, last: Whole)
}
