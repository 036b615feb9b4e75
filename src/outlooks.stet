import ./exact { Curve, Exact, Fraction, Whole }
import ./route { FinishTime, Section }

// The rest of an attempt, seen from a checkpoint, for each number of frames behind best pace.
pub data Outlook {
  chance: Curve,  // that it beats the target
  play: Curve,    // its expected frames, however it ends
}

// Every finish counts as a win until `reset_after` rules out the slow ones.
pub fn Outlook.at_finish() -> Outlook {
  Outlook { chance: Curve.constant(1), play: Curve.constant(0) }
}

pub fn Outlook.duplicate(self) -> Outlook {
  Outlook { chance: @chance.duplicate(), play: @play.duplicate() }
}

pub fn Outlook.reset_after(edit self, allowance: Whole) {
  @chance.zero_after(allowance)
  @play.zero_after(allowance)
}

// Moves from the end of a section to its start.
pub fn Outlook.step_back(edit self, section: Section, best: FinishTime) {
  losses = section.losses(best)
  @chance.average_ahead(losses, 0, section.tries())
  @play.average_ahead(losses, section.total_frames(), section.tries())
}

// Returns how far behind a run can be and still be worth continuing. Being further behind is never
// better, so that's found by bisection. Best pace is always continued, or no run could win.
pub fn Outlook.allowance(self, spare: Whole, reset_cost: Fraction) -> Whole {
  claim result <= spare

  var low = 0, high = Int(spare)
  while low < high {
    middle = high - (high - low) / 2
    if @is_worth_continuing(middle, reset_cost) { low = middle } else { high = middle - 1 }
  }

  low
}

fn Outlook.is_worth_continuing(self, behind: Whole, reset_cost: Fraction) -> Bool {
  not Exact.is_less(Exact.multiply(@chance.at(behind), reset_cost), @play.at(behind))
}
