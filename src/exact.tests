import ./curve_changes { Change, Changes, Delay, Delays, curve_after, distribution_after, horizon }

type Small = Int where 1 <= it <= 1000

test "fractions follow the rules from school" (a: Small, b: Small, c: Small, d: Small) {
  (left, right) = (Exact.ratio(a, b), Exact.ratio(c, d))
  expect Exact.add(left, right) == Exact.ratio(a * d + c * b, b * d)
  expect Exact.subtract(Exact.add(left, right), right) == left
  expect Exact.multiply(left, right) == Exact.ratio(a * c, b * d)
  expect Exact.divide(left, right) == Exact.ratio(a * d, b * c)
  expect Exact.is_less(left, right) == (a * d < c * b)
}

test "a difference that a float would lose is kept" {
  one = Exact.ratio(1, 1)
  tiny = Fraction { numerator: Nat.from_u64(1), denominator: Nat.from_u64(10).pow(400) }
  expect Exact.is_less(one, Exact.add(one, tiny))
}

test "a wrong answer about fractions wouldn't pass its check" {
  (half, third) = (Exact.ratio(1, 2), Exact.ratio(1, 3))
  expect not Exact.ratio(2, 5).is_sum(half, third)
  expect not Exact.ratio(1, 5).is_product(half, third)
  expect not is_comparison(true, half, half) and not is_comparison(false, third, half)
}

test "a curve agrees with a list of its values" (start: Whole, drawn: Changes) {
  changes = [Change.zero_after(horizon - 1)] + drawn
  var numerators = List.filled(horizon + 1, Nat.from_u64(u64(start)))
  var denominator = Nat.from_u64(1)
  for change in changes {
    match change {
      :zero_after(last) => for time in last + 1..=horizon { numerators[time] = Nat.zero() }
      :average_ahead(offsets, extra, divisor) => {
        for time in 0..=horizon {
          var sum = Nat.from_u64(u64(extra)).mul(denominator)
          for offset in offsets { sum = sum.add(numerators[min(time + offset, horizon)]) }
          numerators[time] = sum
        }

        denominator = denominator.mul(Nat.from_u64(u64(divisor)))
      }
    }
  }

  curve = curve_after(start, changes)
  for time, numerator in numerators {
    // A curve never rises, so the two ends of a level stretch settle the rest of it.
    if 0 < time < horizon and numerators[time - 1] == numerators[time + 1] { continue }
    value = curve.at(time)
    expect value.numerator.mul(denominator) == numerator.mul(value.denominator)
  }
}

test "the extra is a whole number, however often the curve has been divided" {
  var curve = Curve.constant(1)
  curve.average_ahead([0], 0, 2)
  curve.average_ahead([0], 3, 5)
  expect curve.at(0) == Exact.ratio(7, 10)
}

test "a curve can span every time that an Int holds" {
  end = Int.max_value()
  var curve = Curve.constant(1)
  curve.zero_after(end)
  curve.average_ahead([0, 1, end], 0, 3)
  expect curve.at(0) == Exact.ratio(3, 3)
  expect curve.at(1) == Exact.ratio(2, 3) and curve.at(end - 1) == Exact.ratio(2, 3)
  expect curve.at(end) == Exact.ratio(1, 3)
}

test "a duplicate doesn't follow its original" {
  var curve = Curve.constant(1)
  curve.zero_after(9)
  twin = curve.duplicate()
  curve.zero_after(3)
  curve.average_ahead([1], 1, 5)
  expect twin.at(9) == Exact.ratio(1, 1) and twin.at(10) == Exact.ratio(0, 1)
}

// Goes forward through the delays before `meeting`, and backward through the others.
fn chance_to_get_through(delays: [Delay], meeting: Int) -> Fraction {
  arrivals = distribution_after(delays[..meeting])
  expect arrivals.total() == arrivals.weigh(curve_after(1, []))

  var backward = List<Change>()
  for delay in reverse delays[meeting..] {
    backward.push(:zero_after(delay.last))
    backward.push(:average_ahead(delay.offsets, 0, delay.divisor))
  }

  onward = curve_after(1, backward)
  if meeting == 0 { onward.at(0) } else { arrivals.weigh(onward) }
}

test "going forward agrees with going backward" (delays: Delays) {
  for meeting in 1..=delays.size {
    expect chance_to_get_through(delays, meeting) == chance_to_get_through(delays, 0)
  }
}

test "201 fair coins favor neither side, though the counts take four words" {
  coins = List.filled(201, Delay { offsets: [0, 5], divisor: 2, last: 500 })
  expect chance_to_get_through(coins, each(0, 70, 201)) == Exact.ratio(1, 2)
}
