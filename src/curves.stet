// Go's curves, each with a formula for the values that it should have. Nothing can be proved of Go,
// so a claim that depends on a curve's values has the condition `are_right()`.
import ./exact { Fraction, Positive, Whole }

pub spec type Formula =
  | constant(value: Int)
  | zero_after(Formula, last: Int)
  | average_ahead(Formula, offsets: List<Int>, extra: Int, divisor: Int)

// The value at a time is top(time) / bottom().
pub spec fn Formula.top(self, time: Int) -> Int {
  match self {
    :constant(value) => value
    :zero_after(earlier, last) => if time <= last { earlier.top(time) } else { 0 }
    :average_ahead(earlier, offsets, extra, _) =>
      extra * earlier.bottom() + offsets.sum(offset => earlier.top(time + offset))
  }
}

pub spec fn Formula.bottom(self) -> Int {
  match self {
    :constant(_) => 1
    :zero_after(earlier, _) => earlier.bottom()
    :average_ahead(earlier, _, _, divisor) => divisor * earlier.bottom()
  }
}

// Every value that has been read from a curve is the one that its formula gives.
pub spec fn are_right() -> Bool {
  every Curve.at(curve, time) returned value {
    value.equals(curve.formula.top(time), curve.formula.bottom())
  }
}

pub type Curve { in_go: exact.Curve, pub readonly formula: ProofOnly<Formula> }

pub fn Curve.constant(value: Whole) -> Curve {
  Curve { in_go: exact.Curve.constant(value), formula: proof_only(Formula.constant(value)) }
}

pub fn Curve.duplicate(self) -> Curve { Curve { in_go: @in_go.duplicate(), formula: @formula } }

pub fn Curve.at(self, time: Whole) -> Fraction { @in_go.at(time) }

pub fn Curve.zero_after(edit self, last: Whole) {
  @in_go.zero_after(last)
  @formula = proof_only(Formula.zero_after(@formula, last))
}

pub fn Curve.average_ahead(edit self, offsets: [Whole], extra: Whole, divisor: Positive) {
  @in_go.average_ahead(offsets, extra, divisor)
  @formula = proof_only(Formula.average_ahead(@formula, offsets, extra, divisor))
}

pub fn Curve.weighed_by(self, chances: exact.Distribution) -> Fraction { chances.weigh(@in_go) }
