import random
import ./model

fn suggest(sections: [Section], goal: Goal) -> Suggestion? {
  most_helpful(sections, goal, planner.best_plan(sections, goal))
}

test "a late failure is worth more practice than the same one early" {
  early = Section { name: "Early", finishes: [100], failures: [50] }
  late = Section { ..early, name: "Late" }
  expect suggest([early, late], Goal { target: 201, restart_delay: 0 })?.section == "Late"
}

test "of two sections that would help equally, the earlier is suggested" {
  // Every run wins, so it doesn't matter where the frames are saved.
  early = Section { name: "Early", finishes: [80, 100] }
  late = Section { ..early, name: "Late" }
  expect suggest([early, late], Goal { target: 201, restart_delay: 9 })?.section == "Early"
}

test "a flawless player has nothing to practice" {
  steady = Section { name: "Steady", finishes: [7, 7] }
  expect suggest([steady], Goal { target: 8, restart_delay: 3 }) is none
}

// Returns the index of the suggested section.
fn check_against_model(sections: [Section], goal: Goal) -> Int? {
  plan = planner.best_plan(sections, goal) catch _ { return none }
  var least = model.expected_with_cutoffs(sections, goal, plan.cutoffs) else panic("it's beatable")
  expect least.equals(plan.expected_frames)

  var leader: Int? = none
  for i in 0..sections.size {
    after = model.expected_with_cutoffs(model.after_practice(sections, i), goal, plan.cutoffs)
      else panic("it's beatable")
    if after.is_less(least) {
      leader = i
      least = after
    }
  }

  suggestion = most_helpful(sections, goal, plan)
  expect suggestion?.section == leader.map(i => sections[i].name)
  if suggestion is some(best) { expect least.equals(best.expected_frames) }
  leader
}

type Small = Int where 0 <= it <= 30

test "no section helps more than the suggested one" (
  tries: model.Route,
  target: Small,
  restart_delay: Small,
) {
  _ = check_against_model(model.sections(tries), Goal { target, restart_delay })
}

test "no section helps more when the choice is close" {
  var rng = random.new(2), winners = Set<Int>()
  for _ in 0..100 {
    (sections, goal) = model.close_call(edit rng)
    winners.add(check_against_model(sections, goal) else panic("these routes have time to gain"))
  }

  expect winners.size == 3
}

test "no section helps more on a long route with many frames to spare" {
  var rng = random.new(3), winners = Set<Int>()
  for _ in 0..300 {
    (sections, goal) = model.wide_route(edit rng)
    if check_against_model(sections, goal) is some(i) { winners.add(i) }
  }

  expect winners.size == 8
}

test "practice is judged under the printed cutoffs, though new ones can favor another section" {
  sections = [
    Section { name: "Cave", finishes: [2, 5] },
    Section { name: "Boss", finishes: [5, 9] },
  ]
  goal = Goal { target: 14, restart_delay: 0 }
  promised = Exact.ratio(412, 31)  // 13.29
  expect suggest(sections, goal) == Suggestion { section: "Boss", expected_frames: promised }

  // A better Cave makes it pay to reset the slow ones.
  afresh = planner.best_plan(model.after_practice(sections, 0), goal)
  expect afresh.expected_frames == Exact.ratio(144, 11)  // 13.09
}

test "planning afresh after practice never costs more than was promised" {
  var rng = random.new(4)
  for _ in 0..100 {
    (sections, goal) = model.close_call(edit rng)
    suggestion = suggest(sections, goal) else panic("these routes have time to gain")
    i = sections.find_where(section => section.name == suggestion.section) else panic("it's named")
    afresh = planner.best_plan(model.after_practice(sections, i), goal)
    expect not Exact.is_less(suggestion.expected_frames, afresh.expected_frames)
  }
}
