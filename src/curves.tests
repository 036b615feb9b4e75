import big { Nat }
import ./curve_changes { Change, Changes, Delay, Delays, Time, curve_after, distribution_after }

// The formulas take several times as long to work out for each item, so these lists are shorter.
type FewChanges = Changes where it.size <= 5
type FewDelays = Delays where it.size <= 4

spec fn formula_after(start: Int, changes: [Change]) -> Formula {
  latest = changes.last() else return :constant(start)
  earlier = formula_after(start, changes[..changes.size - 1])
  match latest {
    :zero_after(last) => :zero_after(earlier, last)
    :average_ahead(offsets, extra, divisor) => :average_ahead(earlier, offsets, extra, divisor)
  }
}

// The formula's top and bottom, in code that a test can run.
fn plain_value(start: Whole, changes: FewChanges, time: u32) -> (Nat, Nat) {
  spec formula = formula_after(start, changes)
  tested claim result.0.value() == formula.top(time) and result.1.value() == formula.bottom()

  evaluate(start, changes, time)
}

fn evaluate(start: Whole, changes: [Change], time: Int) -> (Nat, Nat) {
  latest = changes.last() else return (Nat.from_u64(u64(start)), Nat.from_u64(1))
  earlier = changes[..changes.size - 1]
  (top, bottom) = evaluate(start, earlier, time)
  match latest {
    :zero_after(last) => (if time <= last { top } else { Nat.zero() }, bottom)
    :average_ahead(offsets, extra, divisor) => {
      var sum = bottom.mul(Nat.from_u64(u64(extra)))
      for offset in offsets { sum = sum.add(evaluate(start, earlier, time + offset).0) }
      (sum, bottom.mul(Nat.from_u64(u64(divisor))))
    }
  }
}

fn Fraction.is_over(self, top: Nat, bottom: Nat) -> Bool {
  @numerator.mul(bottom) == top.mul(@denominator)
}

// If Go and the formulas disagreed, `are_right` would be false, and claims under it would be empty.
test "Go gives the values that the proofs assume" (start: Whole, changes: FewChanges, time: Time) {
  var times: List<Int> = [0, time]
  for change in changes {
    if change is :zero_after(last) { times.extend([last, last + 1]) }
  }

  curve = curve_after(start, changes).duplicate()
  for at in times {
    (top, bottom) = plain_value(start, changes, u32(at))
    expect curve.at(Whole(at)).is_over(top, bottom)
  }
}

spec fn outcomes_after(delays: [Delay]) -> Outcomes {
  latest = delays.last() else return Outcomes { times: [0], out_of: 1 }
  outcomes_after(delays[..delays.size - 1]).delayed(latest.offsets, latest.divisor, latest.last)
}

fn plain_outcomes(delays: FewDelays) -> (List<Int>, Nat) {
  spec outcomes = outcomes_after(delays)
  tested claim result.0 == outcomes.times and result.1.value() == outcomes.out_of

  var times: List<Int> = [0], out_of = Nat.from_u64(1)
  for delay in delays {
    times = times.flat_map(time => delay.offsets.map(offset => time + offset))
    times.retain(time => time <= delay.last)
    out_of = out_of.mul(Nat.from_u64(u64(delay.divisor)))
  }

  (times, out_of)
}

test "Go gives the weights that the proofs assume" (
  delays: FewDelays,
  start: Whole,
  changes: FewChanges,
) {
  chances = distribution_after(delays)
  (times, out_of) = plain_outcomes(delays)
  expect chances.total().is_over(Nat.from_u64(u64(times.size)), out_of)

  var sum = Nat.zero()
  for time in times { sum = sum.add(evaluate(start, changes, time).0) }
  bottom = out_of.mul(evaluate(start, changes, 0).1)
  expect chances.weigh(curve_after(start, changes)).is_over(sum, bottom)
}
