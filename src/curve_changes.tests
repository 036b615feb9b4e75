// Drawn changes to Go's curves and distributions, for curves.tests and exact.tests.
import ./curves { Curve, Distribution }
import ./exact { Positive, Whole }

// No change reaches past the horizon, so a curve is constant from there on.
pub const horizon = 700

pub type Time = Int where 0 <= it < horizon
pub type Offsets = List<Time> where it.size <= 4
pub type Change = zero_after(Time) | average_ahead(Offsets, extra: Whole, divisor: Positive)
pub type Changes = List<Change> where it.size <= 8
pub data Delay { offsets: Offsets, divisor: Positive, last: Time }
pub type Delays = List<Delay> where it.size <= 5

pub fn curve_after(start: Whole, changes: [Change]) -> Curve {
  var curve = Curve.constant(start)
  for change in changes {
    match change {
      :zero_after(last) => curve.zero_after(last)
      :average_ahead(offsets, extra, divisor) =>
        curve.average_ahead(offsets.map(offset => Whole(offset)), extra, divisor)
    }
  }

  curve
}

pub fn distribution_after(delays: [Delay]) -> Distribution {
  var chances = Distribution.always_zero()
  for delay in delays {
    chances.delay(delay.offsets.map(offset => Whole(offset)), delay.divisor, delay.last)
  }

  chances
}
