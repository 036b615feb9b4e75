part of outlooks

// Resetting after `allowance` and stepping back gives the outlook from one section earlier.
pub proof fn one_section_earlier(
  chance: Formula,
  play: Formula,
  remaining: [Section],
  cutoffs: [Int],
  best: Int,
  allowance: Int,
  pace: Int,
  spare: Int,
  target: Int,
) {
  require remaining.size > 0, cutoffs.size > 0, 0 <= allowance <= spare
  require cutoffs[0] == pace + best + allowance
  require every time in remaining[0].finishes { best <= time }
  require is_outlook(chance, play, remaining[1..], cutoffs[1..], pace + best, spare, target)
  claim is_outlook(
    earlier_chance(Formula.zero_after(chance, allowance), remaining[0], best),
    earlier_play(Formula.zero_after(play, allowance), remaining[0], best),
    remaining,
    cutoffs,
    pace,
    spare,
    target,
  )

  next = remaining[0]
  kept_chance = Formula.zero_after(chance, allowance)
  kept_play = Formula.zero_after(play, allowance)
  strategy = strategies.Strategy.cutoffs(cutoffs)
  prove every behind in 0..=spare {
    earlier_chance(kept_chance, next, best).top(behind)
      == wins(remaining, strategy, pace + behind, target)
  } by {
    averaged(kept_chance, next, best, 0, behind)
    prove every time in next.finishes {
      kept_chance.top(behind + time - best)
        == if strategy.continues(pace + behind, time) {
          wins(remaining[1..], strategy.onward(time), pace + behind + time, target)
        } else {
          0
        }
    }
  }

  prove every behind in 0..=spare {
    earlier_play(kept_play, next, best).top(behind) == played(remaining, strategy, pace + behind)
  } by {
    averaged(kept_play, next, best, next.finishes.sum() + next.failures.sum(), behind)
    prove every time in next.finishes {
      kept_play.top(behind + time - best)
        == if strategy.continues(pace + behind, time) {
          played(remaining[1..], strategy.onward(time), pace + behind + time)
        } else {
          0
        }
    }
  }
}

proof fn averaged(later: Formula, section: Section, best: Int, extra: Int, behind: Int) {
  claim average_over(later, section, best, extra).top(behind)
    == extra * later.bottom() + section.finishes.sum(time => later.top(behind + time - best))
}

proof fn compares_as_pays(
  chances: Formula,
  plays: Formula,
  behind: Int,
  reset_cost: Fraction,
  chance: Fraction,
  play: Fraction,
  saved: Fraction,
) {
  require chance.equals(chances.top(behind), chances.bottom()),
    play.equals(plays.top(behind), plays.bottom())
  require saved.is_product_of(chance, reset_cost)
  claim saved.is_less_than(play) == not pays(chances, plays, behind, reset_cost)

  (top, bottom) = (reset_cost.top(), reset_cost.bottom())
  exact.multiplied(saved, chance, chances.top(behind), chances.bottom(), reset_cost, top, bottom)
  exact.compared(
    saved,
    chances.top(behind) * top,
    chances.bottom() * bottom,
    play,
    plays.top(behind),
    plays.bottom(),
  )
}

pub proof fn pays_at_cost(
  chance: Formula,
  play: Formula,
  behind: Int,
  reset_cost: Fraction,
  frames: Int,
  per: Int,
) {
  require reset_cost.equals(frames, per), chance.bottom() == play.bottom(), play.bottom() > 0
  claim pays(chance, play, behind, reset_cost)
    == (per * play.top(behind) <= frames * chance.top(behind))

  (won, length) = (chance.top(behind), play.top(behind))
  exact.cancel(won * reset_cost.top(), length * reset_cost.bottom(), play.bottom())
  exact.cancel(won * reset_cost.top(), length * reset_cost.bottom(), per)
  multiply_both_sides(reset_cost.top() * per, frames * reset_cost.bottom(), won)
  exact.cancel(frames * won, per * length, reset_cost.bottom())
}
