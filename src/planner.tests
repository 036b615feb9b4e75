const coin_toss = Section { name: "Coin toss", finishes: [10, 20] }

test "a run that can only tie is reset" {
  plan = best_plan([coin_toss, coin_toss], Goal { target: 30, restart_delay: 5 })
  expect plan.cutoffs == [19, 29] and plan.chance == Exact.ratio(1, 4)

  // Four attempts of 22.5 frames, and three restarts.
  expect plan.expected_frames == Exact.ratio(105, 1)
}

test "a slow start is only continued if restarting takes long enough" {
  finale = Section { name: "Finale", finishes: [100, 110] }
  sections = [coin_toss, finale]

  // Resetting costs 135 frames and one restart. Continuing costs 160 and a third of one.
  quick = best_plan(sections, Goal { target: 121, restart_delay: 37 })
  expect quick.cutoffs == [10, 120] and quick.expected_frames == Exact.ratio(172, 1)

  slow = best_plan(sections, Goal { target: 121, restart_delay: 38 })
  expect slow.cutoffs == [20, 120] and slow.expected_frames == Exact.ratio(518, 3)
}

test "a run is continued when resetting is exactly as good" {
  finale = Section { name: "Finale", finishes: [101, 111] }
  expect best_plan([coin_toss, finale], Goal { target: 122, restart_delay: 38 }).cutoffs
    == [20, 121]
}

test "a failure costs the frames that it took, and a restart" {
  boss = Section { name: "Boss", finishes: [50], failures: [10, 30] }
  plan = best_plan([boss], Goal { target: 51, restart_delay: 7 })
  expect plan.chance == Exact.ratio(1, 3) and plan.expected_frames == Exact.ratio(104, 1)
}
