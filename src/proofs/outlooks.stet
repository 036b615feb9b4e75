part of outlooks

// Resetting after `allowance` and stepping back gives the outlook from one section earlier.
pub proof fn one_section_earlier(
  chance: Formula,
  play: Formula,
  remaining: [Section],
  cutoffs: [Int],
  best: Int,
  allowance: Int,
  pace: Int,
  spare: Int,
  target: Int,
) {
  require remaining.size > 0, cutoffs.size > 0, 0 <= allowance <= spare
  require cutoffs[0] == pace + best + allowance
  require every time in remaining[0].finishes { best <= time }
  require is_outlook(chance, play, remaining[1..], cutoffs[1..], pace + best, spare, target)
  claim is_outlook(
    earlier_chance(Formula.zero_after(chance, allowance), remaining[0], best),
    earlier_play(Formula.zero_after(play, allowance), remaining[0], best),
    remaining,
    cutoffs,
    pace,
    spare,
    target,
  )

  next = remaining[0]
  kept_chance = Formula.zero_after(chance, allowance)
  strategy = strategies.Strategy.cutoffs(cutoffs)
  prove every behind in 0..=spare {
    earlier_chance(kept_chance, next, best).top(behind)
      == wins(remaining, strategy, pace + behind, target)
  } by {
    averaged(kept_chance, next, best, 0, behind)
  }
}

proof fn averaged(later: Formula, section: Section, best: Int, extra: Int, behind: Int) {
  claim average_over(later, section, best, extra).top(behind)
    == extra * later.bottom() + section.finishes.sum(time => later.top(behind + time - best))
}

proof fn compares_as_pays(
  chances: Formula,
  plays: Formula,
  behind: Int,
  reset_cost: Fraction,
  chance: Fraction,
  play: Fraction,
  saved: Fraction,
) {
  require chance.equals(chances.top(behind), chances.bottom()),
    play.equals(plays.top(behind), plays.bottom())
  require saved.is_product_of(chance, reset_cost)
  claim saved.is_less_than(play) == not pays(chances, plays, behind, reset_cost)

  (top, bottom) = (reset_cost.top(), reset_cost.bottom())
  exact.compared(
    saved,
    chances.top(behind) * top,
    chances.bottom() * bottom,
    play,
    plays.top(behind),
    plays.bottom(),
  )
}

pub proof fn pays_at_cost(
  chance: Formula,
  play: Formula,
  behind: Int,
  reset_cost: Fraction,
  frames: Int,
  per: Int,
) {
  require reset_cost.equals(frames, per), chance.bottom() == play.bottom(), play.bottom() > 0
  claim pays(chance, play, behind, reset_cost)
    == (per * play.top(behind) <= frames * chance.top(behind))
}
