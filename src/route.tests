const forest = Section { name: "Forest", finishes: [12, 10, 15], failures: [1] }
const castle = Section { name: "Castle", finishes: [25, 20] }

expect winning_run([forest, castle], 31) == [10, 20]

test "tying the target doesn't beat it" {
  expect winning_run([forest, castle], 30) fails :too_slow(30)
}

test "a section that was only ever failed rules out any target" {
  boss = Section { name: "Boss", finishes: [], failures: [5] }
  expect winning_run([forest, boss, castle], Int.max_value()) fails :never_finished("Boss")
}
