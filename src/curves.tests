import big { Nat }

type Time = Int where 0 <= it < 700
type Offsets = List<Time> where it.size <= 3
type Change = zero_after(Time) | average_ahead(Offsets, extra: Whole, divisor: Positive)
type Changes = List<Change> where it.size <= 5

spec fn formula_after(start: Int, changes: [Change]) -> Formula {
  latest = changes.last() else return :constant(start)
  earlier = formula_after(start, changes[..changes.size - 1])
  match latest {
    :zero_after(last) => :zero_after(earlier, last)
    :average_ahead(offsets, extra, divisor) => :average_ahead(earlier, offsets, extra, divisor)
  }
}

// The formula's top and bottom, in code that a test can run.
fn plain_value(start: Whole, changes: Changes, time: u32) -> (Nat, Nat) {
  spec formula = formula_after(start, changes)
  tested claim result.0.value() == formula.top(time) and result.1.value() == formula.bottom()

  evaluate(start, changes, time)
}

fn evaluate(start: Whole, changes: [Change], time: Int) -> (Nat, Nat) {
  latest = changes.last() else return (Nat.from_u64(u64(start)), Nat.from_u64(1))
  earlier = changes[..changes.size - 1]
  (top, bottom) = evaluate(start, earlier, time)
  match latest {
    :zero_after(last) => (if time <= last { top } else { Nat.zero() }, bottom)
    :average_ahead(offsets, extra, divisor) => {
      var sum = bottom.mul(Nat.from_u64(u64(extra)))
      for offset in offsets { sum = sum.add(evaluate(start, earlier, time + offset).0) }
      (sum, bottom.mul(Nat.from_u64(u64(divisor))))
    }
  }
}

// If Go and the formulas disagreed, `are_right` would be false, and claims under it would be empty.
test "Go gives the values that the proofs assume" (start: Whole, changes: Changes, time: Time) {
  var curve = Curve.constant(start), times: List<Int> = [0, time]
  for change in changes {
    match change {
      :zero_after(last) => {
        curve.zero_after(last)
        times.extend([last, last + 1])
      }
      :average_ahead(offsets, extra, divisor) =>
        curve.average_ahead(offsets.map(offset => Whole(offset)), extra, divisor)
    }
  }

  for at in times {
    (top, bottom) = plain_value(start, changes, u32(at))
    value = curve.duplicate().at(Whole(at))
    expect value.numerator.mul(bottom) == top.mul(value.denominator)
  }
}
