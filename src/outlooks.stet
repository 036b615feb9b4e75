part proofs/outlooks

import ./curves { Curve, Formula }
import ./exact { Exact, Fraction, Whole }
import ./route { FinishTime, Section }
import ./strategies { played, run_count, wins }

// The rest of an attempt, seen from a checkpoint, for each number of frames behind best pace.
pub data Outlook {
  chance: Curve,  // that it beats the target
  play: Curve,    // its expected frames, however it ends
}

// Whether two formulas are the outlook over the remaining sections, for a player who keeps
// `cutoffs`. Best pace reaches those sections at `pace`.
pub spec fn is_outlook(
  chance: Formula,
  play: Formula,
  remaining: [Section],
  cutoffs: [Int],
  pace: Int,
  spare: Int,
  target: Int,
) -> Bool {
  chance.bottom() == run_count(remaining)
    and play.bottom() == run_count(remaining)
    and every behind in 0..=spare {
      chance.top(behind) == wins(remaining, :cutoffs(cutoffs), pace + behind, target)
        and play.top(behind) == played(remaining, :cutoffs(cutoffs), pace + behind)
    }
}

// Every finish counts as a win until `reset_after` rules out the slow ones.
pub fn Outlook.at_finish() -> Outlook {
  Outlook { chance: Curve.constant(1), play: Curve.constant(0) }
}

pub fn Outlook.duplicate(self) -> Outlook {
  Outlook { chance: @chance.duplicate(), play: @play.duplicate() }
}

pub fn Outlook.reset_after(edit self, allowance: Whole) {
  @chance.zero_after(allowance)
  @play.zero_after(allowance)
}

pub spec fn average_over(later: Formula, section: Section, best: Int, extra: Int) -> Formula {
  losses = section.finishes.map(time => time - best)
  :average_ahead(later, losses, extra, section.finishes.size + section.failures.size)
}

pub spec fn earlier_chance(chance: Formula, section: Section, best: Int) -> Formula {
  average_over(chance, section, best, 0)
}

pub spec fn earlier_play(play: Formula, section: Section, best: Int) -> Formula {
  average_over(play, section, best, section.finishes.sum() + section.failures.sum())
}

// Moves from the end of a section to its start.
pub fn Outlook.step_back(edit self, section: Section, best: FinishTime) {
  claim @chance.formula == earlier_chance(old @chance.formula, section, best)
  claim @play.formula == earlier_play(old @play.formula, section, best)

  losses = section.losses(best)
  @chance.average_ahead(losses, 0, section.tries())
  @play.average_ahead(losses, section.total_frames(), section.tries())
}

// Whether the frames still to play are at most the chance of winning times the cost of a reset.
pub spec fn pays(chance: Formula, play: Formula, behind: Int, reset_cost: Fraction) -> Bool {
  play.top(behind) * (chance.bottom() * reset_cost.bottom())
    <= chance.top(behind) * reset_cost.top() * play.bottom()
}

pub spec fn is_last_to_pay(
  chance: Formula,
  play: Formula,
  behind: Int,
  spare: Int,
  reset_cost: Fraction,
) -> Bool {
  0 <= behind <= spare
    and (behind == 0 or pays(chance, play, behind, reset_cost))
    and (behind == spare or not pays(chance, play, behind + 1, reset_cost))
}

// Returns how far behind a run can be and still be worth continuing. Being further behind is never
// better, so that's found by bisection. Best pace is always continued, or no run could win.
pub fn Outlook.allowance(self, spare: Whole, reset_cost: Fraction) -> Whole {
  claim result <= spare
  claim Outlook.is_worth_continuing.calls.size <= spare  // So the bisection ends.
  claim if curves.are_right() {
    is_last_to_pay(@chance.formula, @play.formula, result, spare, reset_cost)
  }

  var low = 0, high = Int(spare)
  while low < high {
    invariant 0 <= low <= high <= spare
    invariant Outlook.is_worth_continuing.calls.size + high - low <= spare
    invariant if curves.are_right() {
      (low == 0 or pays(@chance.formula, @play.formula, low, reset_cost))
        and (high == spare or not pays(@chance.formula, @play.formula, high + 1, reset_cost))
    }

    middle = high - (high - low) / 2
    if @is_worth_continuing(middle, reset_cost) { low = middle } else { high = middle - 1 }
  }

  low
}

fn Outlook.is_worth_continuing(self, behind: Whole, reset_cost: Fraction) -> Bool {
  claim if curves.are_right() {
    result == pays(@chance.formula, @play.formula, behind, reset_cost)
  }

  (chance, play) = (@chance.at(behind), @play.at(behind))
  saved = Exact.multiply(chance, reset_cost)
  proof if curves.are_right() {
    compares_as_pays(@chance.formula, @play.formula, behind, reset_cost, chance, play, saved)
  }

  not Exact.is_less(saved, play)
}
