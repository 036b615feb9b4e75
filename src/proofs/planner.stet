part of planner

// Whether each cutoff is the last time that's worth continuing from.
spec fn follows_savings(
  remaining: [Section],
  cutoffs: [Int],
  target: Int,
  cost: ResetCost,
) -> Bool {
  if remaining.size == 0 { return cutoffs.size == 0 }
  cutoffs.size > 0
    and is_worth_continuing(remaining[1..], cutoffs[0], target, cost)
    and not is_worth_continuing(remaining[1..], cutoffs[0] + 1, target, cost)
    and follows_savings(remaining[1..], cutoffs[1..], target, cost)
}

proof fn holds_at_every_time(
  sections: [Section],
  cutoffs: [Int],
  target: Int,
  cost: ResetCost,
  i: Int,
  elapsed: Int,
) {
  require follows_savings(sections, cutoffs, target, cost), cost.frames >= 0, 0 <= i < sections.size
  claim i < cutoffs.size
    and (elapsed <= cutoffs[i]) == is_worth_continuing(sections[i + 1..], elapsed, target, cost)

  if i > 0 {
    holds_at_every_time(sections[1..], cutoffs[1..], target, cost, i - 1, elapsed)
  } else if elapsed <= cutoffs[0] {
    faster_is_never_worse(sections[1..], elapsed, cutoffs[0], target, cost)
  } else {
    faster_is_never_worse(sections[1..], cutoffs[0] + 1, elapsed, target, cost)
  }
}

// A player who keeps such cutoffs gets all of the saving.
proof fn saving_is_reached(
  remaining: [Section],
  cutoffs: [Int],
  elapsed: Int,
  target: Int,
  cost: ResetCost,
) {
  require follows_savings(remaining, cutoffs, target, cost), cost.frames >= 0
  claim saving(remaining, elapsed, target, cost)
    == gain(remaining, :cutoffs(cutoffs), elapsed, target, cost)

  if remaining.first() is some(next) {
    strategy = Strategy.cutoffs(cutoffs)
    gain_by_section(remaining, strategy, elapsed, target, cost)
    prove every time in next.finishes {
      max(saving(remaining[1..], elapsed + time, target, cost), 0)
        == gain_after(remaining[1..], strategy, elapsed, time, target, cost)
    } by {
      saving_is_reached(remaining[1..], cutoffs[1..], elapsed + time, target, cost)
      holds_at_every_time(remaining, cutoffs, target, cost, 0, elapsed + time)
    }
  }
}

// What a strategy saves, on the same scale as `saving`.
spec fn gain(
  remaining: [Section],
  strategy: Strategy,
  elapsed: Int,
  target: Int,
  cost: ResetCost,
) -> Int {
  cost.frames * wins(remaining, strategy, elapsed, target)
    - cost.per * played(remaining, strategy, elapsed)
}

spec fn gain_after(
  later: [Section],
  strategy: Strategy,
  elapsed: Int,
  time: Int,
  target: Int,
  cost: ResetCost,
) -> Int {
  if not strategy.continues(elapsed, time) { return 0 }
  gain(later, strategy.onward(time), elapsed + time, target, cost)
}

proof fn gain_by_section(
  remaining: [Section],
  strategy: Strategy,
  elapsed: Int,
  target: Int,
  cost: ResetCost,
) {
  require remaining.size > 0

  spec next = remaining[0]
  claim gain(remaining, strategy, elapsed, target, cost)
    == next.finishes.sum(time => gain_after(remaining[1..], strategy, elapsed, time, target, cost))
      - (next.finishes.sum() + next.failures.sum()) * cost.per * run_count(remaining[1..])

  later = remaining[1..]
  sum_of_difference(
    next.finishes,
    cost.frames,
    time => if strategy.continues(elapsed, time) {
      wins(later, strategy.onward(time), elapsed + time, target)
    } else {
      0
    },
    cost.per,
    time => if strategy.continues(elapsed, time) {
      played(later, strategy.onward(time), elapsed + time)
    } else {
      0
    },
    time => gain_after(later, strategy, elapsed, time, target, cost),
  )
}

proof fn sum_of_difference<T: Exact>(
  xs: [T],
  a: Int,
  f: fn(T) -> Int,
  b: Int,
  g: fn(T) -> Int,
  whole: fn(T) -> Int,
) {
  require every x in xs { whole(x) == a * f(x) - b * g(x) }
  claim xs.sum(whole) == a * xs.sum(f) - b * xs.sum(g)

  if xs.size > 0 { sum_of_difference(xs[..xs.size - 1], a, f, b, g, whole) }
}

// No strategy saves more than `saving`.
proof fn saving_is_the_most(
  remaining: [Section],
  strategy: Strategy,
  elapsed: Int,
  target: Int,
  cost: ResetCost,
) {
  claim gain(remaining, strategy, elapsed, target, cost) <= saving(remaining, elapsed, target, cost)

  if remaining.first() is some(next) {
    gain_by_section(remaining, strategy, elapsed, target, cost)
    prove every time in next.finishes {
      gain_after(remaining[1..], strategy, elapsed, time, target, cost)
        <= max(saving(remaining[1..], elapsed + time, target, cost), 0)
    } by {
      saving_is_the_most(remaining[1..], strategy.onward(time), elapsed + time, target, cost)
    }
  }
}

proof fn hopeless_is_reset(
  remaining: [Section],
  bests: [FinishTime],
  elapsed: Int,
  target: Int,
  cost: ResetCost,
) {
  require route.is_best_run(remaining, bests), elapsed + bests.sum() >= target, cost.per > 0
  claim not is_worth_continuing(remaining, elapsed, target, cost)
  claim run_count(remaining) > 0

  if remaining.first() is some(next) {
    hopeless_is_reset(remaining[1..], bests[1..], elapsed + bests[0], target, cost)
    prove every time in next.finishes {
      max(saving(remaining[1..], elapsed + time, target, cost), 0) == 0
    } by {
      hopeless_is_reset(remaining[1..], bests[1..], elapsed + time, target, cost)
    }

    prove next.finishes.sum() + next.failures.sum() > 0
  }
}

// If it's worth starting, it's worth continuing at best pace.
proof fn best_pace_is_continued(
  remaining: [Section],
  bests: [FinishTime],
  elapsed: Int,
  target: Int,
  cost: ResetCost,
  done: Int,
) {
  require route.is_best_run(remaining, bests), cost.per > 0, cost.frames >= 0
  require saving(remaining, elapsed, target, cost) >= 0, 0 <= done <= remaining.size
  claim saving(remaining[done..], elapsed + bests[..done].sum(), target, cost) >= 0

  if done > 0 {
    next = remaining[0]
    if saving(remaining[1..], elapsed + bests[0], target, cost) < 0 {
      prove every time in next.finishes {
        max(saving(remaining[1..], elapsed + time, target, cost), 0) == 0
      } by {
        faster_is_never_worse(remaining[1..], elapsed + bests[0], elapsed + time, target, cost)
      }

      hopeless_is_reset(remaining[1..], bests[1..], target, target, cost)
      prove next.finishes.sum() + next.failures.sum() > 0
      prove (next.finishes.sum() + next.failures.sum()) * cost.per * run_count(remaining[1..]) > 0
    }

    best_pace_is_continued(remaining[1..], bests[1..], elapsed + bests[0], target, cost, done - 1)
  }
}

// Where the outlook stops paying is where the saving turns negative.
proof fn bisection_finds_the_cutoff(
  sections: [Section],
  bests: [FinishTime],
  cutoffs: [Int],
  i: Int,
  chance: Formula,
  play: Formula,
  allowance: Int,
  target: Int,
  reset_cost: Fraction,
  cost: ResetCost,
) {
  require route.is_best_run(sections, bests), 0 <= i < sections.size, cutoffs.size == sections.size

  spec spare = target - 1 - bests.sum()
  spec pace = bests[..i + 1].sum()

  require reset_cost.equals(cost.frames, cost.per),
    cost.frames >= 0,
    saving(sections, 0, target, cost) >= 0
  require follows_savings(sections[i + 1..], cutoffs[i + 1..], target, cost)
  require outlooks.is_outlook(
    chance,
    play,
    sections[i + 1..],
    cutoffs[i + 1..],
    pace,
    spare,
    target,
  )
  require outlooks.is_last_to_pay(chance, play, allowance, spare, reset_cost)
  require cutoffs[i] == pace + allowance

  claim follows_savings(sections[i..], cutoffs[i..], target, cost)

  later = sections[i + 1..]
  hopeless_is_reset(later, bests[i + 1..], pace + spare + 1, target, cost)
  best_pace_is_continued(sections, bests, 0, target, cost, i + 1)
  prove every behind in 0..=spare {
    outlooks.pays(chance, play, behind, reset_cost)
      == (saving(later, pace + behind, target, cost) >= 0)
  } by {
    saving_is_reached(later, cutoffs[i + 1..], pace + behind, target, cost)
    outlooks.pays_at_cost(chance, play, behind, reset_cost, cost.frames, cost.per)
  }
}

// At the reset cost of a plan's own cutoffs, an attempt saves the restart delay.
proof fn own_cost(sections: [Section], goal: Goal, plan: Plan) {
  require has_true_figures(plan, sections, goal)

  spec cost = cost_of_reset(plan.expected_frames, goal)
  claim gain(sections, :cutoffs(plan.cutoffs), 0, goal.target, cost)
    == goal.restart_delay * run_count(sections) * cost.per
  claim saving(sections, 0, goal.target, cost) >= 0

  saving_is_the_most(sections, :cutoffs(plan.cutoffs), 0, goal.target, cost)
}

// A costlier reset never makes continuing save less.
proof fn saving_grows_with_cost(
  remaining: [Section],
  elapsed: Int,
  target: Int,
  cheap: ResetCost,
  dear: ResetCost,
) {
  require cheap.per > 0, dear.per > 0, cheap.frames * dear.per <= dear.frames * cheap.per
  claim dear.per * saving(remaining, elapsed, target, cheap)
    <= cheap.per * saving(remaining, elapsed, target, dear)
  claim if is_worth_continuing(remaining, elapsed, target, cheap) {
    is_worth_continuing(remaining, elapsed, target, dear)
  }

  if remaining.first() is some(next) {
    later = remaining[1..]
    prove every time in next.finishes {
      dear.per * max(saving(later, elapsed + time, target, cheap), 0)
        <= cheap.per * max(saving(later, elapsed + time, target, dear), 0)
    } by {
      saving_grows_with_cost(later, elapsed + time, target, cheap, dear)
    }

    prove next.finishes.sum(
      time => cheap.per * max(saving(later, elapsed + time, target, dear), 0)
        - dear.per * max(saving(later, elapsed + time, target, cheap), 0)
    ) >= 0
  }
}

// At its own cost, the plan resets no run that's worth continuing.
spec fn is_lenient(plan: Plan, sections: [Section], goal: Goal) -> Bool {
  cost = cost_of_reset(plan.expected_frames, goal)
  plan.cutoffs.size == sections.size and every i, cutoff in plan.cutoffs {
    not is_worth_continuing(sections[i + 1..], cutoff + 1, goal.target, cost)
  }
}

proof fn first_round_is_lenient(sections: [Section], goal: Goal, plan: Plan) {
  require route.is_best_run(sections, plan.bests), plan.cutoffs.size == sections.size
  require every i, cutoff in plan.cutoffs { cutoff + plan.bests[i + 1..].sum() == goal.target - 1 }
  claim is_lenient(plan, sections, goal)

  cost = cost_of_reset(plan.expected_frames, goal)
  prove every i, cutoff in plan.cutoffs {
    not is_worth_continuing(sections[i + 1..], cutoff + 1, goal.target, cost)
  } by {
    hopeless_is_reset(sections[i + 1..], plan.bests[i + 1..], cutoff + 1, goal.target, cost)
  }
}

// A round either changes nothing, and then it's the best plan, or it makes a cutoff earlier.
proof fn next_round(sections: [Section], goal: Goal, previous: Plan, plan: Plan) {
  spec old_cost = cost_of_reset(previous.expected_frames, goal)
  spec is_settled =
    plan.expected_frames.equals(previous.expected_frames.top(), previous.expected_frames.bottom())

  require has_true_figures(previous, sections, goal), is_lenient(previous, sections, goal)
  require has_true_figures(plan, sections, goal), plan.cutoffs.size == sections.size
  require follows_savings(sections, plan.cutoffs, goal.target, old_cost)

  claim is_lenient(plan, sections, goal)
  claim every i in 0..sections.size { plan.cutoffs[i] <= previous.cutoffs[i] }
  claim is_settled or plan.cutoffs != previous.cutoffs
  claim if is_settled {
    has_right_advice(plan, sections, goal) and is_quickest(plan, sections, goal)
  }

  cost = cost_of_reset(plan.expected_frames, goal)
  nothing_is_lost(sections, goal, previous, plan)
  prove every i, cutoff in plan.cutoffs {
    cutoff <= previous.cutoffs[i]
      and not is_worth_continuing(sections[i + 1..], cutoff + 1, goal.target, cost)
  } by {
    holds_at_every_time(sections, plan.cutoffs, goal.target, old_cost, i, previous.cutoffs[i] + 1)
    holds_at_every_time(sections, plan.cutoffs, goal.target, old_cost, i, cutoff + 1)
    saving_grows_with_cost(sections[i + 1..], cutoff + 1, goal.target, cost, old_cost)
  }

  if plan.cutoffs == previous.cutoffs {
    totals = strategies.totals(sections, :cutoffs(plan.cutoffs), goal.target)
    spent = totals.spent(goal.restart_delay)
    exact.compared(
      plan.expected_frames, spent, totals.wins, previous.expected_frames, spent, totals.wins,
    )
  }

  if is_settled {
    same_cost_same_cutoffs(sections, plan.cutoffs, goal.target, old_cost, cost)
    advice_is_right(sections, goal, plan)
    nothing_is_quicker(sections, goal, plan)
  }
}

// A round never makes a reset costlier.
proof fn nothing_is_lost(sections: [Section], goal: Goal, previous: Plan, plan: Plan) {
  spec old_cost = cost_of_reset(previous.expected_frames, goal)
  spec cost = cost_of_reset(plan.expected_frames, goal)

  require has_true_figures(previous, sections, goal), has_true_figures(plan, sections, goal)
  require follows_savings(sections, plan.cutoffs, goal.target, old_cost)

  claim cost.frames * old_cost.per <= old_cost.frames * cost.per

  own_cost(sections, goal, previous)
  own_cost(sections, goal, plan)
  saving_is_the_most(sections, :cutoffs(previous.cutoffs), 0, goal.target, old_cost)
  saving_is_reached(sections, plan.cutoffs, 0, goal.target, old_cost)
  totals = strategies.totals(sections, :cutoffs(plan.cutoffs), goal.target)
  all_frames = totals.played + goal.restart_delay * totals.runs
  mul_monotonic(all_frames * old_cost.per, old_cost.frames * totals.wins, cost.per)
  multiply_both_sides(all_frames * cost.per, cost.frames * totals.wins, old_cost.per)
}

proof fn same_cost_same_cutoffs(
  remaining: [Section],
  cutoffs: [Int],
  target: Int,
  a: ResetCost,
  b: ResetCost,
) {
  require a.per > 0, b.per > 0, a.frames * b.per == b.frames * a.per
  require follows_savings(remaining, cutoffs, target, a)
  claim follows_savings(remaining, cutoffs, target, b)

  if remaining.size > 0 {
    saving_grows_with_cost(remaining[1..], cutoffs[0], target, a, b)
    saving_grows_with_cost(remaining[1..], cutoffs[0] + 1, target, b, a)
    same_cost_same_cutoffs(remaining[1..], cutoffs[1..], target, a, b)
  }
}

proof fn advice_is_right(sections: [Section], goal: Goal, plan: Plan) {
  spec cost = cost_of_reset(plan.expected_frames, goal)

  require follows_savings(sections, plan.cutoffs, goal.target, cost),
    plan.cutoffs.size == sections.size

  claim has_right_advice(plan, sections, goal)

  prove every i, cutoff in plan.cutoffs {
    every elapsed: Int {
      (elapsed <= cutoff) == is_worth_continuing(sections[i + 1..], elapsed, goal.target, cost)
    }
  } by {
    holds_at_every_time(sections, plan.cutoffs, goal.target, cost, i, elapsed)
  }
}

proof fn nothing_is_quicker(sections: [Section], goal: Goal, plan: Plan) {
  spec cost = cost_of_reset(plan.expected_frames, goal)

  require has_true_figures(plan, sections, goal),
    follows_savings(sections, plan.cutoffs, goal.target, cost)

  claim is_quickest(plan, sections, goal)

  own_cost(sections, goal, plan)
  saving_is_reached(sections, plan.cutoffs, 0, goal.target, cost)
  prove every strategy: Strategy {
    other = strategies.totals(sections, strategy, goal.target)
    plan.expected_frames.top() * other.wins <= other.spent(goal.restart_delay) * cost.per
  } by {
    saving_is_the_most(sections, strategy, 0, goal.target, cost)
  }
}
