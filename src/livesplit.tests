// The number of sections that an attempt passed, given its time in each.
fn passed_with(times: [Readings], timing: Timing) -> Size {
  segments = times.map(readings => Segment {
    name: "S",
    personal_best: Readings {},
    times: Map.of_pairs([(Text("1"), readings)]),
  })

  count_passed(Run { segments }, "1", timing)
}

const skipped = Readings {}
const real_only = Readings { real: "00:00:30" }
const game_only = Readings { game: "00:00:20" }

test "an attempt passed the sections up to its last time, even those that it skipped" {
  timing = each(Timing.all)
  expect passed_with([skipped, skipped, skipped], timing) == 0
  expect passed_with([real_only, skipped], timing) == 1
  expect passed_with([skipped, real_only, skipped], timing) == 2
  expect passed_with([skipped, skipped, real_only], timing) == 3
}

test "a game time only shows how far an attempt got if that clock is raced" {
  expect passed_with([real_only, game_only, skipped], :real) == 1
  expect passed_with([real_only, game_only, skipped], :game) == 2
}
