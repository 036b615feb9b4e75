// A slow, obvious model for small routes. It plays out every run under every way of resetting, and
// calls neither the planner nor Go.
import random
import ./exact { Fraction }
import ./planner { Goal }
import ./route { FinishTime, Frames, Section }

pub type Length = Int where 1 <= it <= 9
pub type Outcome = Int where 0 <= it <= 3  // Most tries finish, so that most routes can be won.
pub data Try { frames: Length, outcome: Outcome }
pub type Tries = List<Try> where 1 <= it.size <= 3
pub type Route = List<Tries> where 1 <= it.size <= 3

pub fn Try.is_failure(self) -> Bool { @outcome == 3 }

pub fn sections(route: Route) -> List<Section> {
  var all = List<Section>()
  for i, tries in route {
    var section = Section { name: "S{i}", finishes: [] }
    for one in tries {
      if one.is_failure() {
        section.failures.push(one.frames)
      } else {
        section.finishes.push(one.frames)
      }
    }

    all.push(section)
  }

  all
}

// Generated routes are often hopeless or certain. This one has a close target and long sections, so
// that it often pays to reset a run that could still win.
pub fn close_call(edit rng: random.Rng) -> (List<Section>, Goal) {
  var all = List<Section>()
  for i, finish_count in [3, 2, 4] {
    base = 1 + rng.below(200)
    all.push(Section {
      name: "S{i}",
      finishes: List.filled_by(finish_count, _ => FinishTime(base + rng.below(40))),
      failures: List.filled_by(rng.below(3), _ => Frames(rng.below(base))),
    })
  }

  sum_of_best = all.sum(section => Int(section.finishes.sorted()[0]))
  (all, Goal { target: sum_of_best + 1 + rng.below(60), restart_delay: rng.below(40) })
}

// Up to eight sections, whose times are spread over several of exact.go's blocks of 256 frames.
pub fn wide_route(edit rng: random.Rng) -> (List<Section>, Goal) {
  var all = List<Section>()
  for i in 0..1 + rng.below(8) {
    (base, spread) = (1 + rng.below(2000), 1 + rng.below(700))
    all.push(Section {
      name: "S{i}",
      finishes: List.filled_by(1 + rng.below(4), _ => FinishTime(base + rng.below(spread))),
      failures: List.filled_by(rng.below(3), _ => Frames(rng.below(base))),
    })
  }

  sum_of_best = all.sum(section => Int(section.finishes.sorted()[0]))
  (all, Goal { target: sum_of_best + 1 + rng.below(1500), restart_delay: rng.below(900) })
}

// Each try of one section becomes ten: nine like itself, and one at the best time.
pub fn after_practice(route: [Section], practiced: Int) -> List<Section> {
  section = route[practiced]
  best = section.finishes.sorted()[0]
  var changed = copy route
  changed[practiced].failures = section.failures.flat_map(time => List.filled(9, time))
  changed[practiced].finishes = section.finishes.flat_map(time => List.filled(9, time) + [best])
    + section.failures.map(_ => best)
  changed
}

pub data Ratio { top: Int, bottom: Int }

pub fn Ratio.is_less(self, other: Ratio) -> Bool {
  i128(@top) * other.bottom < i128(other.top) * @bottom
}

pub fn Ratio.from(fraction: Fraction) -> Ratio {
  Ratio {
    top: "{fraction.numerator}".to_int() else panic("a tiny route's numbers fit"),
    bottom: "{fraction.denominator}".to_int() else panic("a tiny route's numbers fit"),
  }
}

pub fn Ratio.equals(self, fraction: Fraction) -> Bool {
  other = Ratio.from(fraction)
  not @is_less(other) and not other.is_less(self)
}

// Every list of section times that a run can have at a checkpoint.
fn all_histories(route: [Section]) -> List<List<Int>> {
  var histories = List<List<Int>>(), latest: List<List<Int>> = [[]]
  for section in route[..route.size - 1] {
    var longer = List<List<Int>>()
    for history in latest {
      for time in section.finishes { longer.push_unique(history + [Int(time)]) }
    }

    histories.extend(longer)
    latest = longer
  }

  histories
}

// Tries every way of deciding from the sections so far, whether or not it's a cutoff. Returns none
// if no run beats the target.
pub fn least_expected(route: [Section], goal: Goal) -> Ratio? {
  histories = all_histories(route)
  var least: Ratio? = none
  for choice in 0..(1 << histories.size) {
    var resets = List<List<Int>>()
    for i, history in histories {
      if ((choice >> i) & 1) == 1 { resets.push(history) }
    }

    expected = expected_with_resets(route, goal, resets) else continue
    if least is some(known) and known.is_less(expected) { continue }
    least = expected
  }

  least
}

pub fn expected_with_cutoffs(route: [Section], goal: Goal, cutoffs: [Int]) -> Ratio? {
  var going = Map.of_pairs([(0, 1)]), frames = 0  // how many runs there are at each elapsed time
  for i, section in route {
    frames += going.values().sum() * (section.finishes.sum() + section.failures.sum())
      * run_count(route[i + 1..])

    var later = Map<Int, Int>()
    for elapsed, runs in going {
      for time in section.finishes {
        if elapsed + time <= cutoffs[i] { later.get_or_insert(elapsed + time, 0) += runs }
      }
    }

    going = later
  }

  wins = going.map((elapsed, runs) => if elapsed < goal.target { runs } else { 0 }).sum()
  frames_to_win(route, goal, frames, wins)
}

fn expected_with_resets(route: [Section], goal: Goal, resets: [List<Int>]) -> Ratio? {
  (frames, wins) = play_all(route, [], goal.target, resets)
  frames_to_win(route, goal, frames, wins)
}

// `frames` and `wins` are totals over every way that the route can go.
fn frames_to_win(route: [Section], goal: Goal, frames: Int, wins: Int) -> Ratio? {
  if wins == 0 { return none }
  Ratio { top: frames + (run_count(route) - wins) * goal.restart_delay, bottom: wins }
}

fn run_count(route: [Section]) -> Int {
  var count = 1
  for section in route { count *= section.finishes.size + section.failures.size }
  count
}

// Adds up the frames played and the wins over every way that the remaining sections can go.
fn play_all(
  remaining: [Section],
  history: List<Int>,
  target: Int,
  resets: [List<Int>],
) -> (Int, Int) {
  section = remaining.first() else return (0, if history.sum() < target { 1 } else { 0 })
  if resets.has(history) { return (0, 0) }

  var frames = (section.finishes.sum() + section.failures.sum()) * run_count(remaining[1..])
  var wins = 0
  for time in section.finishes {
    (later_frames, later_wins) = play_all(remaining[1..], history + [Int(time)], target, resets)
    frames += later_frames
    wins += later_wins
  }

  (frames, wins)
}

// The expected frames until a win for a player who goes on from here, and chooses well afterward.
pub fn cost_to_continue(remaining: [Section], elapsed: Int, target: Int, reset: Ratio) -> Ratio {
  section = remaining.first()
    else return Ratio { top: if elapsed < target { 0 } else { reset.top }, bottom: reset.bottom }

  later_runs = run_count(remaining[1..])
  var top = section.failures.sum(time => time * reset.bottom + reset.top) * later_runs
  for time in section.finishes {
    onward = cost_to_continue(remaining[1..], elapsed + time, target, reset)
    top += time * onward.bottom + min(onward.top, reset.top * later_runs)
  }

  Ratio { top, bottom: reset.bottom * run_count(remaining) }
}
