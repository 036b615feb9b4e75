const ms = clock.second / 1000

fn attempt(times_in_ms: [Int?]) -> Attempt {
  Attempt { id: "1", splits: running_totals(times_in_ms.map(time => time.map(n => ms * n))) }
}

fn finishes(times_in_ms: [Int?], fps: FrameRate) -> List<List<FinishTime>> {
  names = times_in_ms.map(_ => Text("S"))
  sections(names, [attempt(times_in_ms)], fps).map(section => section.finishes)
}

test "the totals are rounded, and not each time" {
  expect finishes([10_007, 10_007, 10_011], 60) == [[600], [601], [601]]
}

test "the time after a skipped split adds to the total, but is no finish" {
  expect finishes([1000, none, none, 3400, 1400, none], 1) == [[1], [], [], [], [2], []]
  expect finishes([none, 2000, 1000], 1) == [[], [], [1]]
}

test "a difference under 1 frame is no finish, and the next one counts from it" {
  expect finishes([1000, 400, 100, -1000, 2000], 1) == [[1], [], [1], [], [2]]
  expect finishes([-1500, 2000], 1) == [[], [2]]
}

test "the frames have to fit in an Int" {
  most = Int.max_value()
  expect finishes([most - 1, 1], 1000) == [[most - 1], [1]]
  expect finishes([most, 1], 1000) fails TooManyFrames { .. }
}
