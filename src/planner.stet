// Finds the cutoffs that minimize the expected time until a run beats the target.
//
// Attempts are independent, so if each wins with chance p and lasts L frames on average, starting
// over costs X = (restart delay + L) / p. A run that has chance q left, and l more frames to play
// on average, costs l + (1 - q) X to continue, so it's worth continuing while l <= q X.
//
// The cutoffs depend on X, and X on the cutoffs. So each round works backward from the finish with
// the last round's X, which falls until it's the least possible (Dinkelbach's method).
part proofs/planner

import ./curves { Formula }
import ./exact { Exact, Fraction }
import ./faster_is_better { ResetCost, faster_is_never_worse, is_worth_continuing, saving }
import ./outlooks { Outlook }
import ./route { FinishTime, Frames, Section }
import ./strategies { Strategy, Totals, played, run_count, wins }

pub data Goal { target: Frames, restart_delay: Frames }

// How attempts go under some cutoffs, averaged over all of them.
pub data Average {
  chance: Fraction,  // that one beats the target
  frames: Fraction,  // its expected length, however it ends
}

pub spec fn Average.is_mean_of(self, totals: Totals) -> Bool {
  @chance.equals(totals.wins, totals.runs) and @frames.equals(totals.played, totals.runs)
}

// Whether it's the average of these totals, and they include a win.
pub spec fn Average.has(self, totals: Totals) -> Bool { totals.wins > 0 and @is_mean_of(totals) }

// The expected frames until an attempt wins. Every attempt but the first follows a restart.
pub fn Average.frames_to_win(self, restart_delay: Frames) -> Fraction {
  claim every totals: Totals {
    if @has(totals) { totals.takes(result, restart_delay) }
  }

  delay = Exact.ratio(restart_delay, 1)
  length = Exact.add(delay, @frames)
  reset_cost = Exact.divide(length, @chance)
  expected = Exact.subtract(reset_cost, delay)
  prove every totals: Totals {
    if @has(totals) { totals.takes(expected, restart_delay) }
  } by {
    Totals { runs, wins, played } = totals
    all_frames = restart_delay * runs + played
    exact.added(length, delay, restart_delay, 1, @frames, played, runs)
    exact.divided(reset_cost, length, all_frames, runs, @chance, wins, runs)
    exact.subtracted(expected, reset_cost, all_frames, wins, delay, restart_delay, 1)
  }

  expected
}

pub data Plan {
  bests: List<FinishTime>,
  // For each section, the latest that it can end, counted from the start of the run. The last is
  // the slowest finish that beats the target.
  cutoffs: List<Int>,
  average: Average,
  expected_frames: Fraction,
}

// How far behind best pace a run may be at the end of a section.
pub fn Plan.allowance(self, section: Int) -> Int { @cutoffs[section] - @bests[..section + 1].sum() }

// A run at best pace is never reset, and one that's continued can still beat the target.
pub spec fn has_sensible_cutoffs(plan: Plan, target: Int) -> Bool {
  plan.cutoffs.size == plan.bests.size and every i, cutoff in plan.cutoffs {
    plan.bests[..i + 1].sum() <= cutoff and cutoff + plan.bests[i + 1..].sum() < target
  }
}

// The plan's chance and frames are those of a player who keeps its cutoffs, and that player can
// win.
pub spec fn has_true_figures(plan: Plan, sections: [Section], goal: Goal) -> Bool {
  totals = strategies.totals(sections, :cutoffs(plan.cutoffs), goal.target)
  plan.average.has(totals) and totals.takes(plan.expected_frames, goal.restart_delay)
}

// Starting over costs the restart delay, and then the expected frames until a win.
pub spec fn cost_of_reset(expected_frames: Fraction, goal: Goal) -> ResetCost {
  per = expected_frames.bottom()
  ResetCost { frames: expected_frames.top() + goal.restart_delay * per, per }
}

// At every checkpoint and time, the plan says to continue exactly when that's as good as resetting.
pub spec fn has_right_advice(plan: Plan, sections: [Section], goal: Goal) -> Bool {
  cost = cost_of_reset(plan.expected_frames, goal)
  plan.cutoffs.size == sections.size and every i, cutoff in plan.cutoffs {
    every elapsed: Int {
      (elapsed <= cutoff) == is_worth_continuing(sections[i + 1..], elapsed, goal.target, cost)
    }
  }
}

// No way of resetting has fewer expected frames until a win.
pub spec fn is_quickest(plan: Plan, sections: [Section], goal: Goal) -> Bool {
  every strategy: Strategy {
    other = strategies.totals(sections, strategy, goal.target)
    other.takes_at_least(plan.expected_frames, goal.restart_delay)
  }
}

pub fn best_plan(sections: [Section], goal: Goal) -> Plan {
  claim if succeeds {
    route.is_best_run(sections, result.bests)
      and result.bests.sum() < goal.target
      and has_sensible_cutoffs(result, goal.target)
  }

  claim if succeeds and curves.are_right() { has_true_figures(result, sections, goal) }
  claim if succeeds and curves.are_right() { has_right_advice(result, sections, goal) }
  claim if succeeds and curves.are_right() { is_quickest(result, sections, goal) }
  claim if fails { route.is_unbeatable(sections, goal.target) }
  claim if fails route.Unbeatable(reason) { reason.is_true_of(sections) }

  // The search ends, whatever Go answers. `terminates` would need each call of Go to return.
  claim work_backward.calls.size <= 2 + sections.size * goal.target

  // The chance that's divided by is above 0, and only a fault in Go can stall the search.
  claim before Average.frames_to_win(average, _) {
    if curves.are_right() { average.chance.top() > 0 }
  }

  claim before stalled() { not curves.are_right() }

  var previous = work_backward(sections, goal, none)
  prove every cutoff in previous.cutoffs { 0 <= cutoff <= goal.target }
  proof sum_bounds(previous.cutoffs, cutoff => cutoff, 0, goal.target)
  proof first_round_is_lenient(sections, goal, previous)
  loop {
    invariant work_backward.calls.size + previous.cutoffs.sum() <= 1 + sections.size * goal.target
    invariant previous.cutoffs.size == sections.size
      and every cutoff in previous.cutoffs { cutoff >= 0 }
    invariant if curves.are_right() {
      has_true_figures(previous, sections, goal) and is_lenient(previous, sections, goal)
    }

    proof if curves.are_right() { own_cost(sections, goal, previous) }
    plan = work_backward(sections, goal, previous.expected_frames)
    proof if curves.are_right() { next_round(sections, goal, previous, plan) }
    if plan.expected_frames.has_value_of(previous.expected_frames) { return plan }
    if not is_stricter(plan.cutoffs, previous.cutoffs) { stalled() }
    previous = plan
  }
}

// A cheaper reset never makes a cutoff later, so each round but the last makes one earlier.
fn is_stricter(cutoffs: [Int], previous: [Int]) -> Bool {
  require cutoffs.size == previous.size
  claim result == (cutoffs != previous and every i in 0..cutoffs.size { cutoffs[i] <= previous[i] })
  claim if result { cutoffs.sum() < previous.sum() }

  cutoffs != previous and every i, cutoff in cutoffs { cutoff <= previous[i] }
}

fn stalled() -> never { panic("Go's answers contradict each other") }

// Returns the cutoffs that would be best if a fresh attempt were `expected_frames` from a win. With
// none, only hopeless runs are reset.
fn work_backward(sections: [Section], goal: Goal, expected_frames: read Fraction?) -> Plan {
  claim if succeeds {
    route.is_best_run(sections, result.bests)
      and result.bests.sum() < goal.target
      and has_sensible_cutoffs(result, goal.target)
  }

  claim if succeeds and curves.are_right() { has_true_figures(result, sections, goal) }
  claim if succeeds and expected_frames is none {
    every i, cutoff in result.cutoffs { cutoff + result.bests[i + 1..].sum() == goal.target - 1 }
  }

  claim if succeeds and curves.are_right() and expected_frames is some(frames) {
    cost = cost_of_reset(frames, goal)
    if saving(sections, 0, goal.target, cost) >= 0 {
      follows_savings(sections, result.cutoffs, goal.target, cost)
    }
  }

  claim if fails { route.is_unbeatable(sections, goal.target) }
  claim if fails route.Unbeatable(reason) { reason.is_true_of(sections) }
  claim before Average.frames_to_win(average, _) {
    if curves.are_right() { average.chance.top() > 0 }
  }

  bests = route.winning_run(sections, goal.target)
  spare = goal.target - 1 - bests.sum()  // A tie doesn't beat the target.
  reset_cost = expected_frames.map(frames => with_restart(frames, goal))

  var outlook = Outlook.at_finish()
  var cutoffs = List.filled(sections.size, 0)
  for i in reverse 0..sections.size {
    invariant cutoffs.size == sections.size
    invariant outlooks.is_outlook(
      outlook.chance.formula,
      outlook.play.formula,
      sections[i..],
      cutoffs[i..],
      bests[..i].sum(),
      spare,
      goal.target,
    )
    invariant if curves.are_right() and expected_frames is some(frames) {
      cost = cost_of_reset(frames, goal)
      if saving(sections, 0, goal.target, cost) >= 0 {
        follows_savings(sections[i..], cutoffs[i..], goal.target, cost)
      }
    }

    allowance = if reset_cost is some(cost) { outlook.allowance(spare, cost) } else { spare }
    spec later_cutoffs = cutoffs[i + 1..]
    cutoffs[i] = bests[..i + 1].sum() + allowance
    proof if curves.are_right()
        and expected_frames is some(frames)
        and reset_cost is some(fraction)
        and saving(sections, 0, goal.target, cost_of_reset(frames, goal)) >= 0 {
      bisection_finds_the_cutoff(
        sections,
        bests,
        cutoffs,
        i,
        outlook.chance.formula,
        outlook.play.formula,
        allowance,
        goal.target,
        fraction,
        cost_of_reset(frames, goal),
      )
    }

    // These steps keep the proof quick.
    prove sections[i..][1..] == sections[i + 1..] and cutoffs[i..][1..] == later_cutoffs
    prove bests[..i].sum() + bests[i] == bests[..i + 1].sum()
    proof outlooks.one_section_earlier(
      outlook.chance.formula,
      outlook.play.formula,
      sections[i..],
      cutoffs[i..],
      bests[i],
      allowance,
      bests[..i].sum(),
      spare,
      goal.target,
    )
    outlook.reset_after(allowance)
    outlook.step_back(sections[i], bests[i])
  }

  proof strategies.can_win(sections, cutoffs, bests, 0, goal.target)
  average = Average { chance: outlook.chance.at(0), frames: outlook.play.at(0) }
  prove if curves.are_right() {
    average.has(strategies.totals(sections, :cutoffs(cutoffs), goal.target))
  }

  Plan { bests, cutoffs, average, expected_frames: average.frames_to_win(goal.restart_delay) }
}

fn with_restart(expected_frames: Fraction, goal: Goal) -> Fraction {
  spec cost = cost_of_reset(expected_frames, goal)
  claim result.equals(cost.frames, cost.per)

  delay = Exact.ratio(goal.restart_delay, 1)
  sum = Exact.add(expected_frames, delay)
  proof exact.added(
    sum,
    expected_frames,
    expected_frames.top(),
    cost.per,
    delay,
    goal.restart_delay,
    1,
  )
  sum
}
