// Finds the cutoffs that minimize the expected time until a run beats the target.
//
// Attempts are independent, so if each wins with chance p and lasts L frames on average, starting
// over costs X = (restart delay + L) / p. A run that has chance q left, and l more frames to play
// on average, costs l + (1 - q) X to continue, so it's worth continuing while l <= q X.
//
// The cutoffs depend on X, and X on the cutoffs. So each round works backward from the finish with
// the last round's X, which falls until it's the least possible (Dinkelbach's method).
import ./exact { Curve, Exact, Fraction, Whole }
import ./route { FinishTime, Frames, Section }

pub data Goal { target: Frames, restart_delay: Frames }

pub data Plan {
  bests: List<FinishTime>,
  // For each section, the latest that it can end, counted from the start of the run. The last is
  // the slowest finish that beats the target.
  cutoffs: List<Int>,
  chance: Fraction,  // that one attempt beats the target
  expected_frames: Fraction,
}

// A run at best pace is never reset, and one that's continued can still beat the target.
pub spec fn has_sensible_cutoffs(plan: Plan, target: Int) -> Bool {
  plan.cutoffs.size == plan.bests.size and every i, cutoff in plan.cutoffs {
    plan.bests[..i + 1].sum() <= cutoff and cutoff + plan.bests[i + 1..].sum() < target
  }
}

pub fn best_plan(sections: [Section], goal: Goal) -> Plan {
  claim if succeeds {
    route.is_best_run(sections, result.bests)
      and result.bests.sum() < goal.target
      and has_sensible_cutoffs(result, goal.target)
  }

  claim if fails { route.is_unbeatable(sections, goal.target) }

  refine(sections, goal, work_backward(sections, goal, none))
}

// Returns the best plan if it expects fewer than `limit` frames. One round settles whether it does.
pub fn best_plan_under(sections: [Section], goal: Goal, limit: Fraction) -> Plan? {
  start = work_backward(sections, goal, limit)
  if Exact.is_less(start.expected_frames, limit) { refine(sections, goal, start) } else { none }
}

// Improves a plan until no other is quicker.
fn refine(sections: [Section], goal: Goal, start: Plan) -> Plan {
  var expected_frames = start.expected_frames
  loop {
    plan = work_backward(sections, goal, expected_frames)
    if plan.expected_frames == expected_frames { return plan }
    expected_frames = plan.expected_frames
  }
}

// Returns the cutoffs that would be best if a fresh attempt were `expected_frames` from a win. With
// none, only hopeless runs are reset.
fn work_backward(sections: [Section], goal: Goal, expected_frames: read Fraction?) -> Plan {
  claim if succeeds {
    route.is_best_run(sections, result.bests)
      and result.bests.sum() < goal.target
      and has_sensible_cutoffs(result, goal.target)
  }

  claim if fails { route.is_unbeatable(sections, goal.target) }

  bests = route.winning_run(sections, goal.target)
  spare = goal.target - 1 - bests.sum()  // A tie doesn't beat the target.
  delay = Exact.ratio(goal.restart_delay, 1)
  reset_cost = expected_frames.map(frames => Exact.add(frames, delay))

  var outlook = Outlook { chance: Curve.constant(1), play: Curve.constant(0) }
  var cutoffs = List.filled(sections.size, 0)
  for i in reverse 0..sections.size {
    allowance = if reset_cost is some(cost) { outlook.allowance(spare, cost) } else { spare }
    cutoffs[i] = bests[..i + 1].sum() + allowance
    outlook.reset_after(allowance)
    outlook.step_back(sections[i], bests[i])
  }

  chance = outlook.chance.at(0)
  new_reset_cost = Exact.divide(Exact.add(delay, outlook.play.at(0)), chance)
  Plan { bests, cutoffs, chance, expected_frames: Exact.subtract(new_reset_cost, delay) }
}

// The rest of an attempt, seen from a checkpoint, for each number of frames behind best pace.
type Outlook {
  chance: Curve,  // that it beats the target
  play: Curve,    // its expected frames, however it ends
}

fn Outlook.reset_after(edit self, allowance: Whole) {
  @chance.zero_after(allowance)
  @play.zero_after(allowance)
}

// Moves from the end of a section to its start.
fn Outlook.step_back(edit self, section: Section, best: FinishTime) {
  losses = section.finishes.map(time => Whole(time - best))
  durations = section.finishes.map(time => Whole(time)) + section.failures.map(time => Whole(time))
  @chance.average_ahead(losses, [], section.tries())
  @play.average_ahead(losses, durations, section.tries())
}

// Returns how far behind a run can be and still be worth continuing. Being further behind is never
// better, so that's found by bisection. Best pace is always continued, or no run could win.
fn Outlook.allowance(self, spare: Whole, reset_cost: Fraction) -> Whole {
  claim result <= spare

  var low = 0, high = Int(spare)
  while low < high {
    middle = high - (high - low) / 2
    if @is_worth_continuing(middle, reset_cost) { low = middle } else { high = middle - 1 }
  }

  low
}

fn Outlook.is_worth_continuing(self, behind: Whole, reset_cost: Fraction) -> Bool {
  not Exact.is_less(Exact.multiply(@chance.at(behind), reset_cost), @play.at(behind))
}
