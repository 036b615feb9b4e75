// Exact arithmetic, by Go's math/big. exact.go answers the port, and knows nothing about runs.
// Its answers about Fractions are checked on every call, so proofs can rely on them.
part proofs/exact

import big { Nat }

pub type Whole = Int where it >= 0
pub type Positive = Int where it >= 1

// Always in lowest terms, so `==` compares values.
pub data Fraction { numerator: Nat, denominator: Nat } where not denominator.is_zero()

pub spec fn Fraction.top(self) -> Int {
  claim result >= 0

  @numerator.value()
}

pub spec fn Fraction.bottom(self) -> Int {
  claim result > 0

  @denominator.value()
}

// Whether it's top / bottom.
pub spec fn Fraction.equals(self, top: Int, bottom: Int) -> Bool {
  bottom > 0 and @top() * bottom == top * @bottom()
}

pub spec fn Fraction.is_sum_of(self, a: Fraction, b: Fraction) -> Bool {
  opaque
  @equals(a.top() * b.bottom() + b.top() * a.bottom(), a.bottom() * b.bottom())
}

pub spec fn Fraction.is_product_of(self, a: Fraction, b: Fraction) -> Bool {
  opaque
  @equals(a.top() * b.top(), a.bottom() * b.bottom())
}

pub spec fn Fraction.is_less_than(self, other: Fraction) -> Bool {
  @top() * other.bottom() < other.top() * @bottom()
}

// A Fraction for each whole time, which never rises as the time grows. It stays in Go, and is
// changed all at once, since a call for each time would cost far more than the arithmetic.
pub foreign type Curve

// A chance for each whole time. They may add up to less than 1.
pub foreign type Distribution

pub port Exact {
  ratio(numerator: Whole, denominator: Positive) readonly -> Fraction
    guarded claim result.is_ratio(Nat.from_u64(u64(numerator)), Nat.from_u64(u64(denominator)))

  add(a: Fraction, b: Fraction) readonly -> Fraction
    guarded claim result.is_sum(a, b)

  // b mustn't be more than a.
  subtract(a: Fraction, b: Fraction) readonly -> Fraction
    guarded claim a.is_sum(result, b)

  multiply(a: Fraction, b: Fraction) readonly -> Fraction
    guarded claim result.is_product(a, b)

  divide(a: Fraction, b: Fraction) readonly -> Fraction
    require not b.numerator.is_zero()
    guarded claim a.is_product(result, b)

  is_less(a: Fraction, b: Fraction) readonly -> Bool
    guarded claim is_comparison(result, a, b)

  Curve.constant(value: Whole) -> Curve
  Curve.duplicate(self) -> Curve
  Curve.at(self, time: Whole) readonly -> Fraction

  // Makes the curve 0 at every time after `last`.
  Curve.zero_after(edit self, last: Whole)

  // Replaces f(time) by (extra + the sum of f(time + offset) for each offset) / divisor.
  Curve.average_ahead(edit self, offsets: [Whole], extra: Whole, divisor: Positive)

  Distribution.always_zero() -> Distribution
  Distribution.total(self) readonly -> Fraction

  // Adds up each time's chance, multiplied by the curve's value there.
  Distribution.weigh(self, curve: Curve) readonly -> Fraction

  // Moves 1 / divisor of each chance later by each offset, and keeps what lands by `last`.
  Distribution.delay(edit self, offsets: [Whole], divisor: Positive, last: Whole)
}

// Unlike `==`, this doesn't rely on Go's lowest terms.
pub fn Fraction.has_value_of(self, other: Fraction) -> Bool {
  claim result == @equals(other.top(), other.bottom())

  @is_ratio(other.numerator, other.denominator)
}

fn Fraction.is_ratio(self, top: Nat, bottom: Nat) -> Bool {
  require not bottom.is_zero()
  claim result == @equals(top.value(), bottom.value())

  @numerator.mul(bottom).compare(top.mul(@denominator)) == 0
}

fn Fraction.is_sum(self, a: Fraction, b: Fraction) -> Bool {
  claim result == @is_sum_of(a, b)

  top = a.numerator.mul(b.denominator).add(b.numerator.mul(a.denominator))
  @is_ratio(top, a.denominator.mul(b.denominator))
}

fn Fraction.is_product(self, a: Fraction, b: Fraction) -> Bool {
  claim result == @is_product_of(a, b)

  @is_ratio(a.numerator.mul(b.numerator), a.denominator.mul(b.denominator))
}

fn is_comparison(answer: Bool, a: Fraction, b: Fraction) -> Bool {
  claim result == (answer == a.is_less_than(b))

  answer == (a.numerator.mul(b.denominator).compare(b.numerator.mul(a.denominator)) < 0)
}
