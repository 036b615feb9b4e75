// Go's curves and distributions, each with a record of the values that it should have. Nothing can
// be proved of Go, so a claim that depends on those values has the condition `are_right()`.
import ./exact { Fraction, Positive, Whole }

pub spec type Formula =
  | constant(value: Int)
  | zero_after(Formula, last: Int)
  | average_ahead(Formula, offsets: List<Int>, extra: Int, divisor: Int)

// The value at a time is top(time) / bottom().
pub spec fn Formula.top(self, time: Int) -> Int {
  match self {
    :constant(value) => value
    :zero_after(earlier, last) => if time <= last { earlier.top(time) } else { 0 }
    :average_ahead(earlier, offsets, extra, _) =>
      extra * earlier.bottom() + offsets.sum(offset => earlier.top(time + offset))
  }
}

pub spec fn Formula.bottom(self) -> Int {
  match self {
    :constant(_) => 1
    :zero_after(earlier, _) => earlier.bottom()
    :average_ahead(earlier, _, _, divisor) => divisor * earlier.bottom()
  }
}

// A distribution in which each item of `times` has a chance of 1 / out_of.
pub spec data Outcomes { times: List<Int>, out_of: Int }

pub spec fn Outcomes.delayed(self, offsets: [Int], divisor: Int, last: Int) -> Outcomes {
  Outcomes {
    times: @times.flat_map(time => offsets.map(offset => time + offset).filter(sum => sum <= last)),
    out_of: @out_of * divisor,
  }
}

// Every value that has been read from Go is the one that it should be.
pub spec fn are_right() -> Bool {
  every Curve.at(curve, time) returned value {
    value.equals(curve.formula.top(time), curve.formula.bottom())
  }
    and every Distribution.total(chances) returned value {
      value.equals(chances.outcomes.times.size, chances.outcomes.out_of)
    }
    and every Distribution.weigh(chances, curve) returned value {
      value.equals(
        chances.outcomes.times.sum(time => curve.formula.top(time)),
        chances.outcomes.out_of * curve.formula.bottom(),
      )
    }
}

pub type Curve { in_go: exact.Curve, pub readonly formula: ProofOnly<Formula> }

pub fn Curve.constant(value: Whole) -> Curve {
  Curve { in_go: exact.Curve.constant(value), formula: proof_only(Formula.constant(value)) }
}

pub fn Curve.duplicate(self) -> Curve { Curve { in_go: @in_go.duplicate(), formula: @formula } }

pub fn Curve.at(self, time: Whole) -> Fraction { @in_go.at(time) }

pub fn Curve.zero_after(edit self, last: Whole) {
  @in_go.zero_after(last)
  @formula = proof_only(Formula.zero_after(@formula, last))
}

pub fn Curve.average_ahead(edit self, offsets: [Whole], extra: Whole, divisor: Positive) {
  @in_go.average_ahead(offsets, extra, divisor)
  @formula = proof_only(Formula.average_ahead(@formula, offsets, extra, divisor))
}

pub type Distribution { in_go: exact.Distribution, pub readonly outcomes: ProofOnly<Outcomes> }

pub fn Distribution.always_zero() -> Distribution {
  Distribution {
    in_go: exact.Distribution.always_zero(),
    outcomes: proof_only(Outcomes { times: [0], out_of: 1 }),
  }
}

pub fn Distribution.total(self) -> Fraction { @in_go.total() }

pub fn Distribution.weigh(self, curve: Curve) -> Fraction { @in_go.weigh(curve.in_go) }

pub fn Distribution.delay(edit self, offsets: [Whole], divisor: Positive, last: Whole) {
  @in_go.delay(offsets, divisor, last)
  @outcomes = proof_only(@outcomes.delayed(offsets, divisor, last))
}
