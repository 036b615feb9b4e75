import random
import ./model { Ratio }

const coin_toss = Section { name: "Coin toss", finishes: [10, 20] }

test "a run that can only tie is reset" {
  plan = best_plan([coin_toss, coin_toss], Goal { target: 30, restart_delay: 5 })
  expect plan.cutoffs == [19, 29] and plan.average.chance == Exact.ratio(1, 4)

  // Four attempts of 22.5 frames, and three restarts.
  expect plan.expected_frames == Exact.ratio(105, 1)
}

test "a slow start is only continued if restarting takes long enough" {
  finale = Section { name: "Finale", finishes: [100, 110] }
  sections = [coin_toss, finale]

  // Resetting costs 135 frames and one restart. Continuing costs 160 and a third of one.
  quick = best_plan(sections, Goal { target: 121, restart_delay: 37 })
  expect quick.cutoffs == [10, 120] and quick.expected_frames == Exact.ratio(172, 1)

  slow = best_plan(sections, Goal { target: 121, restart_delay: 38 })
  expect slow.cutoffs == [20, 120] and slow.expected_frames == Exact.ratio(518, 3)
}

test "a run is continued when resetting is exactly as good" {
  finale = Section { name: "Finale", finishes: [101, 111] }
  expect best_plan([coin_toss, finale], Goal { target: 122, restart_delay: 38 }).cutoffs
    == [20, 121]
}

test "a failure costs the frames that it took, and a restart" {
  boss = Section { name: "Boss", finishes: [50], failures: [10, 30] }
  plan = best_plan([boss], Goal { target: 51, restart_delay: 7 })
  expect plan.average.chance == Exact.ratio(1, 3) and plan.expected_frames == Exact.ratio(104, 1)
}

fn check_against_model(sections: [Section], goal: Goal) {
  least = model.least_expected(sections, goal) else {
    expect best_plan(sections, goal) fails route.Unbeatable(_)
    return
  }

  plan = best_plan(sections, goal)
  expect least.equals(plan.expected_frames)

  // The advice is right at every frame, even those that no recorded times add up to.
  reset = Ratio { ..least, top: least.top + goal.restart_delay * least.bottom }
  for done in 1..sections.size {
    for elapsed in 0..=goal.target {
      onward = model.cost_to_continue(sections[done..], elapsed, goal.target, reset)
      expect reset.is_less(onward) == (elapsed > plan.cutoffs[done - 1])
    }
  }

  expect plan.cutoffs.last() == goal.target - 1
}

type Small = Int where 0 <= it <= 30

test "no way of resetting is quicker" (tries: model.Route, target: Small, restart_delay: Small) {
  check_against_model(model.sections(tries), Goal { target, restart_delay })
}

test "no way of resetting is quicker when the choice is close" {
  var rng = random.new(1), early_resets = 0
  for _ in 0..150 {
    (sections, goal) = model.close_call(edit rng)
    bests = route.winning_run(sections, goal.target)
    check_against_model(sections, goal)
    if best_plan(sections, goal).cutoffs[0] + bests[1..].sum() < goal.target - 1 {
      early_resets += 1
    }
  }

  expect early_resets >= 50
}
