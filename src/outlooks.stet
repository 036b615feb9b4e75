part proofs/outlooks

import ./curves { Curve, Formula }
import ./exact { Exact, Fraction, Whole }
import ./route { FinishTime, Section }
import ./strategies { played, run_count, wins }

// The rest of an attempt, seen from a checkpoint, for each number of frames behind best pace.
pub data Outlook {
  chance: Curve,  // that it beats the target
  play: Curve,    // its expected frames, however it ends
}

// Whether two formulas are the outlook over the remaining sections, for a player who keeps
// `cutoffs`. Best pace reaches those sections at `pace`.
pub spec fn is_outlook(
  chance: Formula,
  play: Formula,
  remaining: [Section],
  cutoffs: [Int],
  pace: Int,
  spare: Int,
  target: Int,
) -> Bool {
  chance.bottom() == run_count(remaining)
    and play.bottom() == run_count(remaining)
    and every behind in 0..=spare {
      chance.top(behind) == wins(remaining, :cutoffs(cutoffs), pace + behind, target)
        and play.top(behind) == played(remaining, :cutoffs(cutoffs), pace + behind)
    }
}

// Every finish counts as a win until `reset_after` rules out the slow ones.
pub fn Outlook.at_finish() -> Outlook {
  Outlook { chance: Curve.constant(1), play: Curve.constant(0) }
}

pub fn Outlook.duplicate(self) -> Outlook {
  Outlook { chance: @chance.duplicate(), play: @play.duplicate() }
}

pub fn Outlook.reset_after(edit self, allowance: Whole) {
  @chance.zero_after(allowance)
  @play.zero_after(allowance)
}

pub spec fn average_over(later: Formula, section: Section, best: Int, extra: Int) -> Formula {
  losses = section.finishes.map(time => time - best)
  :average_ahead(later, losses, extra, section.finishes.size + section.failures.size)
}

pub spec fn earlier_chance(chance: Formula, section: Section, best: Int) -> Formula {
  average_over(chance, section, best, 0)
}

pub spec fn earlier_play(play: Formula, section: Section, best: Int) -> Formula {
  average_over(play, section, best, section.finishes.sum() + section.failures.sum())
}

// Moves from the end of a section to its start.
pub fn Outlook.step_back(edit self, section: Section, best: FinishTime) {
  claim @chance.formula == earlier_chance(old @chance.formula, section, best)
  claim @play.formula == earlier_play(old @play.formula, section, best)

  losses = section.losses(best)
  @chance.average_ahead(losses, 0, section.tries())
  @play.average_ahead(losses, section.total_frames(), section.tries())
}

// Returns how far behind a run can be and still be worth continuing. Being further behind is never
// better, so that's found by bisection. Best pace is always continued, or no run could win.
pub fn Outlook.allowance(self, spare: Whole, reset_cost: Fraction) -> Whole {
  claim result <= spare

  var low = 0, high = Int(spare)
  while low < high {
    middle = high - (high - low) / 2
    if @is_worth_continuing(middle, reset_cost) { low = middle } else { high = middle - 1 }
  }

  low
}

fn Outlook.is_worth_continuing(self, behind: Whole, reset_cost: Fraction) -> Bool {
  not Exact.is_less(Exact.multiply(@chance.at(behind), reset_cost), @play.at(behind))
}
