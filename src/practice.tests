import random
import ./model

fn suggest(sections: [Section], goal: Goal) -> Suggestion? {
  most_helpful(sections, goal, planner.best_plan(sections, goal))
}

test "a late failure is worth more practice than the same one early" {
  early = Section { name: "Early", finishes: [100], failures: [50] }
  late = Section { ..early, name: "Late" }
  expect suggest([early, late], Goal { target: 201, restart_delay: 0 })?.section == "Late"
}

test "of two sections that would help equally, the earlier is suggested" {
  // Every run wins, so it doesn't matter where the frames are saved.
  early = Section { name: "Early", finishes: [80, 100] }
  late = Section { ..early, name: "Late" }
  expect suggest([early, late], Goal { target: 201, restart_delay: 9 })?.section == "Early"
}

test "a flawless player has nothing to practice" {
  steady = Section { name: "Steady", finishes: [7, 7] }
  expect suggest([steady], Goal { target: 8, restart_delay: 3 }) is none
}

test "no section helps more than the suggested one" {
  var rng = random.new(2), winners = Set<Text>()
  for _ in 0..100 {
    (sections, goal) = model.close_call(edit rng)
    plan = planner.best_plan(sections, goal)
    suggestion = most_helpful(sections, goal, plan) else panic("these routes have time to gain")
    winners.add(suggestion.section)
    for i, section in sections {
      // Each try becomes ten: nine like itself, and one at the best time.
      best = section.finishes.sorted()[0]
      var changed = copy sections
      changed[i].failures = section.failures.flat_map(time => List.filled(9, time))
      changed[i].finishes = section.finishes.flat_map(time => List.filled(9, time) + [best])
        + section.failures.map(_ => best)

      after = model.expected_with_cutoffs(changed, goal, plan.cutoffs) else panic("it's beatable")
      if section.name == suggestion.section { expect after.equals(suggestion.expected_frames) }
      expect not after.is_less(model.Ratio.from(suggestion.expected_frames))
    }
  }

  expect winners.size == 3
}
