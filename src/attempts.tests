const ms = clock.second / 1000

// `times_in_ms` has an item for each section that the attempt passed.
fn attempt(times_in_ms: [Int?], stopped_after: Time? = none, offset: Offset = 0) -> Attempt {
  times: List<Time?> = times_in_ms.map(time => time.map(n => ms * n))
  stay = stopped_after.map(running => stay_after(times, offset, running))
  Attempt { id: "1", offset, splits: running_totals(times), stay }
}

fn finishes(times_in_ms: [Int?], fps: FrameRate) -> List<List<FinishTime>> {
  names = times_in_ms.map(_ => Name("S"))
  sections(names, [attempt(times_in_ms)], fps).map(section => section.finishes)
}

test "the totals are rounded, and not each time" {
  expect finishes([10_007, 10_007, 10_011], 60) == [[600], [601], [601]]
}

test "the time after a skipped split adds to the total, but is no finish" {
  expect finishes([1000, none, none, 3400, 1400, none], 1) == [[1], [], [], [], [2], []]
  expect finishes([none, 2000, 1000], 1) == [[], [], [1]]
}

test "a difference under 1 frame is no finish, and the next one counts from it" {
  // The second section takes exactly 0 frames, so it's left out.
  expect finishes([1000, 400, 100, -1000, 2000], 1) == [[1], [1], [], [2]]
  expect finishes([-1500, 2000], 1) == [[], [2]]
}

test "the frames have to fit in an Int" {
  most = Int.max_value()
  expect finishes([most - 1, 1], 1000) == [[most - 1], [1]]
  expect finishes([most, 1], 1000) fails TooManyFrames { .. }
}

// The failures in three sections, where another attempt took 20 seconds over each of the first two.
fn failures(times_in_ms: [Int?], stopped_after: Time?) -> List<List<Frames>> {
  both = [attempt([20_000, 20_000]), attempt(times_in_ms, stopped_after)]
  sections(["A", "B", "C"], both, 10).map(section => section.failures)
}

test "a stay of 5 seconds is a failure, and one that only rounds to that isn't" {
  expect failures([10_040], 15_040 * ms) == [[], [50], []]
  expect failures([10_040], 15_040 * ms - 1) == [[], [], []]
  expect failures([10_040], 0) == [[], [], []]
  expect failures([10_040], none) == [[], [], []]
}

test "an attempt stopped in the section after those that it passed" {
  expect failures([], 7050 * ms) == [[71], [], []]
  expect failures([none, 30_000], 37_000 * ms) == [[], [], [70]]
  expect failures([none, none, 30_000], 37_000 * ms) == [[], [], []]
}

test "a failure is capped at the slowest finish, if there is one" {
  expect failures([10_000], 900_000 * ms) == [[], [200], []]
  expect failures([10_000, 10_000], 900_000 * ms) == [[], [], [8800]]
}

test "a skipped split hides later failures beside it, until each section is next finished" {
  (whole, skipping) = (attempt([20_000, 20_000, 20_000]), attempt([none, 40_000, 20_000]))
  in_a = attempt([], 6000 * ms)
  in_b = attempt([20_000], 27_000 * ms)
  in_c = attempt([20_000, 20_000], 48_000 * ms)
  history = [whole, skipping, in_a, in_b, in_a, in_b, in_c, in_b]
  expect sections(["A", "B", "C"], history, 1).map(section => section.failures) == [[6], [7], [8]]
}

test "a failure before anything passed goes by the first attempt that did, and counts if none did" {
  (whole, skipping) = (attempt([20_000, 20_000]), attempt([none, 40_000]))
  failing = attempt([], 6000 * ms)
  expect sections(["A", "B"], [failing, whole, skipping], 1)[0].failures == [6]
  expect sections(["A", "B"], [failing, skipping, whole], 1)[0].failures == []
  expect sections(["A", "B"], [failing], 1)[0].failures == [6]
}

test "the first finish is the rounded total less the rounded offset, and at least 1 frame" {
  history =
    [12_500, 12_400, 2500, 2499, 1000].map(time => attempt([time], offset: Offset(2400 * ms)))
  expect sections(["A"], history, 1)[0].finishes == [11, 10, 1]
}

test "only a stay in the first section has the offset taken off, and exactly" {
  offset = Offset(2400 * ms)
  expect stay_after([], offset, 4999 * ms) == 4999 * ms
  expect stay_after([3000 * ms], offset, 5600 * ms) == 5000 * ms
}

fn kept_names(history: [Attempt]) -> Text {
  sections(["A", "B", "C"], history, 1).map(section => section.name).join("")
}

test "a section is left out if it has no finish, but took exactly 0 frames" {
  expect kept_names([attempt([1000, 400, 1000])]) == "AC"
  expect kept_names([attempt([0, 1000, 0])]) == "B"
  expect kept_names([attempt([0, 0])]) == "C"
  expect kept_names([attempt([3000, 1000, 1000], offset: Offset(3000 * ms))]) == "BC"
  expect kept_names([attempt([2000, -1000, 1000]), attempt([1000, 0])]) == "AC"
}

test "a section is kept if it has a finish, or lacks one for another reason" {
  expect kept_names([attempt([1000, 0, 1000]), attempt([1000, 1000])]) == "ABC"
  expect kept_names([attempt([2000, -1000, 1000])]) == "ABC"
  expect kept_names([attempt([none, 0, 1000])]) == "ABC"
}

test "no section is left out if none would remain" {
  expect kept_names([attempt([0, 0, 0])]) == "ABC"
}
