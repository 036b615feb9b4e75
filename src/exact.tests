type Small = Int where 1 <= it <= 1000

test "fractions follow the rules from school" (a: Small, b: Small, c: Small, d: Small) {
  (left, right) = (Exact.ratio(a, b), Exact.ratio(c, d))
  expect Exact.add(left, right) == Exact.ratio(a * d + c * b, b * d)
  expect Exact.subtract(Exact.add(left, right), right) == left
  expect Exact.multiply(left, right) == Exact.ratio(a * c, b * d)
  expect Exact.divide(left, right) == Exact.ratio(a * d, b * c)
  expect Exact.is_less(left, right) == (a * d < c * b)
}

test "a difference that a float would lose is kept" {
  one = Exact.ratio(1, 1)
  tiny = Fraction { numerator: Nat.from_u64(1), denominator: Nat.from_u64(10).pow(400) }
  expect Exact.is_less(one, Exact.add(one, tiny))
}

test "a wrong answer about fractions wouldn't pass its check" {
  (half, third) = (Exact.ratio(1, 2), Exact.ratio(1, 3))
  expect not Exact.ratio(2, 5).is_sum(half, third)
  expect not Exact.ratio(1, 5).is_product(half, third)
  expect not is_comparison(true, half, half) and not is_comparison(false, third, half)
}

// No change below reaches past the horizon, so a curve is constant from there on.
const horizon = 700

type Time = Int where 0 <= it < horizon
type Offsets = List<Time> where it.size <= 4
type Change = zero_after(Time) | average_ahead(Offsets, extra: Whole, divisor: Positive)
type Changes = List<Change> where it.size <= 8

test "a curve agrees with a list of its values" (start: Whole, changes: Changes) {
  var curve = Curve.constant(start)
  var numerators = List.filled(horizon + 1, Nat.from_u64(u64(start)))
  var denominator = Nat.from_u64(1)
  for change in [Change.zero_after(horizon - 1)] + changes {
    match change {
      :zero_after(last) => {
        curve.zero_after(last)
        for time in last + 1..=horizon { numerators[time] = Nat.zero() }
      }
      :average_ahead(offsets, extra, divisor) => {
        curve.average_ahead(offsets.map(offset => Whole(offset)), extra, divisor)
        for time in 0..=horizon {
          var sum = Nat.from_u64(u64(extra)).mul(denominator)
          for offset in offsets { sum = sum.add(numerators[min(time + offset, horizon)]) }
          numerators[time] = sum
        }

        denominator = denominator.mul(Nat.from_u64(u64(divisor)))
      }
    }
  }

  for time, numerator in numerators {
    // A curve never rises, so the two ends of a level stretch settle the rest of it.
    if 0 < time < horizon and numerators[time - 1] == numerators[time + 1] { continue }
    value = curve.at(time)
    expect value.numerator.mul(denominator) == numerator.mul(value.denominator)
  }
}

test "the extra is a whole number, however often the curve has been divided" {
  var curve = Curve.constant(1)
  curve.average_ahead([0], 0, 2)
  curve.average_ahead([0], 3, 5)
  expect curve.at(0) == Exact.ratio(7, 10)
}

test "a curve can span every time that an Int holds" {
  end = Int.max_value()
  var curve = Curve.constant(1)
  curve.zero_after(end)
  curve.average_ahead([0, 1, end], 0, 3)
  expect curve.at(0) == Exact.ratio(3, 3)
  expect curve.at(1) == Exact.ratio(2, 3) and curve.at(end - 1) == Exact.ratio(2, 3)
  expect curve.at(end) == Exact.ratio(1, 3)
}

test "a duplicate doesn't follow its original" {
  var curve = Curve.constant(1)
  curve.zero_after(9)
  twin = curve.duplicate()
  curve.zero_after(3)
  curve.average_ahead([1], 1, 5)
  expect twin.at(9) == Exact.ratio(1, 1) and twin.at(10) == Exact.ratio(0, 1)
}

data Delay { offsets: Offsets, divisor: Positive, last: Time }
type Delays = List<Delay> where it.size <= 5

// Goes forward through the delays before `meeting`, and backward through the others.
fn chance_to_get_through(delays: [Delay], meeting: Int) -> Fraction {
  var arrivals = Distribution.always_zero(), onward = Curve.constant(1)
  for delay in delays[..meeting] {
    arrivals.delay(delay.offsets.map(offset => Whole(offset)), delay.divisor, delay.last)
  }

  expect arrivals.total() == arrivals.weigh(onward)
  for delay in reverse delays[meeting..] {
    onward.zero_after(delay.last)
    onward.average_ahead(delay.offsets.map(offset => Whole(offset)), 0, delay.divisor)
  }

  if meeting == 0 { onward.at(0) } else { arrivals.weigh(onward) }
}

test "going forward agrees with going backward" (delays: Delays) {
  for meeting in 1..=delays.size {
    expect chance_to_get_through(delays, meeting) == chance_to_get_through(delays, 0)
  }
}

test "201 fair coins favor neither side, though the counts take four words" {
  coins = List.filled(201, Delay { offsets: [0, 5], divisor: 2, last: 500 })
  expect chance_to_get_through(coins, each(0, 70, 201)) == Exact.ratio(1, 2)
}
