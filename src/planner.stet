// Finds the cutoffs that minimize the expected time until a run beats the target.
//
// Attempts are independent, so if each wins with chance p and lasts L frames on average, starting
// over costs X = (restart delay + L) / p. A run that has chance q left, and l more frames to play
// on average, costs l + (1 - q) X to continue, so it's worth continuing while l <= q X.
//
// The cutoffs depend on X, and X on the cutoffs. So each round works backward from the finish with
// the last round's X, which falls until it's the least possible (Dinkelbach's method).
import ./exact { Exact, Fraction }
import ./outlooks { Outlook }
import ./route { FinishTime, Frames, Section }

pub data Goal { target: Frames, restart_delay: Frames }

pub data Attempt {
  chance: Fraction,  // that it beats the target
  frames: Fraction,  // its expected length, however it ends
}

// The expected frames until an attempt wins. Every attempt but the first follows a restart.
pub fn Attempt.frames_to_win(self, restart_delay: Frames) -> Fraction {
  delay = Exact.ratio(restart_delay, 1)
  Exact.subtract(Exact.divide(Exact.add(delay, @frames), @chance), delay)
}

pub data Plan {
  bests: List<FinishTime>,
  // For each section, the latest that it can end, counted from the start of the run. The last is
  // the slowest finish that beats the target.
  cutoffs: List<Int>,
  attempt: Attempt,
  expected_frames: Fraction,
}

// How far behind best pace a run may be at the end of a section.
pub fn Plan.allowance(self, section: Int) -> Int { @cutoffs[section] - @bests[..section + 1].sum() }

// A run at best pace is never reset, and one that's continued can still beat the target.
pub spec fn has_sensible_cutoffs(plan: Plan, target: Int) -> Bool {
  plan.cutoffs.size == plan.bests.size and every i, cutoff in plan.cutoffs {
    plan.bests[..i + 1].sum() <= cutoff and cutoff + plan.bests[i + 1..].sum() < target
  }
}

pub fn best_plan(sections: [Section], goal: Goal) -> Plan {
  claim if succeeds {
    route.is_best_run(sections, result.bests)
      and result.bests.sum() < goal.target
      and has_sensible_cutoffs(result, goal.target)
  }

  claim if fails { route.is_unbeatable(sections, goal.target) }

  var expected_frames = work_backward(sections, goal, none).expected_frames
  loop {
    plan = work_backward(sections, goal, expected_frames)
    if plan.expected_frames == expected_frames { return plan }
    expected_frames = plan.expected_frames
  }
}

// Returns the cutoffs that would be best if a fresh attempt were `expected_frames` from a win. With
// none, only hopeless runs are reset.
fn work_backward(sections: [Section], goal: Goal, expected_frames: read Fraction?) -> Plan {
  claim if succeeds {
    route.is_best_run(sections, result.bests)
      and result.bests.sum() < goal.target
      and has_sensible_cutoffs(result, goal.target)
  }

  claim if fails { route.is_unbeatable(sections, goal.target) }

  bests = route.winning_run(sections, goal.target)
  spare = goal.target - 1 - bests.sum()  // A tie doesn't beat the target.
  reset_cost = expected_frames.map(frames => Exact.add(frames, Exact.ratio(goal.restart_delay, 1)))

  var outlook = Outlook.at_finish()
  var cutoffs = List.filled(sections.size, 0)
  for i in reverse 0..sections.size {
    allowance = if reset_cost is some(cost) { outlook.allowance(spare, cost) } else { spare }
    cutoffs[i] = bests[..i + 1].sum() + allowance
    outlook.reset_after(allowance)
    outlook.step_back(sections[i], bests[i])
  }

  attempt = Attempt { chance: outlook.chance.at(0), frames: outlook.play.at(0) }
  Plan { bests, cutoffs, attempt, expected_frames: attempt.frames_to_win(goal.restart_delay) }
}
