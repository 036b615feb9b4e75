// Turns whole attempts at a run, timed by a clock, into tries at each of its sections.
//
// An attempt fails a section if the file shows how long it stayed there (`livesplit.read_stay`),
// that's long enough to be a try (`Attempt.failure`), and a finish would have counted too
// (`where_failures_count`).
part proofs/attempts

import ./clock { FrameRate, Time, nearest_frame, rounded }
import ./offsets { Offset }
import ./route { FinishTime, Frames, Section }
import ./section_names { Name }

pub data Attempt {
  id: Text,
  offset: Offset,
  // For each section that it got past, what the timer showed at its end. A split that was skipped
  // has none.
  splits: List<Time?>,
  stay: Time? = none,  // how long it spent in the next section before it was reset, if that's known
}

// A shorter stay in a section is a reset at the checkpoint before it.
const shortest_try: Time = 5 * clock.second

// `times` has what was recorded for each section that an attempt passed.
pub fn running_totals(times: [Time?]) -> List<Time?> {
  claim result.size == times.size and are_totals_of(result, times)

  var splits = List<Time?>(), total: Time = 0
  for time in times {
    total += time else 0
    splits.push(if time is none { none } else { total })
  }

  splits
}

// How long an attempt went on after these times. `running` is the real time until its reset, so
// they have to be real too, or the stay would take in every load before it.
pub fn stay_after(real_times: [Time?], offset: Offset, running: Time) -> Time {
  claim result == stay_of(real_times, Time(offset), running)

  has_time = real_times.any(time => time is not none)
  checkpoint = if has_time { real_times.sum(time => time else 0) } else { offset.start_of_play() }
  offset.timer_after(running) - checkpoint
}

// How many sections it got past, which is also the index of the one that it stopped in.
fn Attempt.passed(self) -> Size { @splits.size }

// The total as a section began. It's none after a skipped split, or past the end of the attempt.
fn Attempt.start(self, section: Size) -> Time? {
  if section == 0 { @offset.start_of_play() } else { try @splits.get(section - 1) }
}

// Rounding the totals, and not each time, keeps the errors from adding up over a run.
fn Attempt.frames(self, section: Size, fps: FrameRate) -> i128? {
  claim result == @frames_in(section, fps)

  (start, end) = (try @start(section), try @start(section + 1))
  nearest_frame(end, fps) - nearest_frame(start, fps)
}

fn Attempt.finish(self, section: Size, fps: FrameRate) -> i128? {
  claim @finishes_in(section, fps) == if result is some(frames) { [frames] } else { [] }

  frames = try @frames(section, fps)
  if frames >= 1 { frames } else { none }
}

// How long the attempt lasted in this section, if it failed there.
fn Attempt.failure(self, section: Size, fps: FrameRate) -> i128? {
  claim @stays_in(section, fps) == if result is some(frames) { [frames] } else { [] }

  if section != @passed() { return none }
  stay = try @stay
  if stay >= shortest_try { nearest_frame(stay, fps) } else { none }
}

pub data TooManyFrames { section: Text, attempt: Text }

pub TooManyFrames is Shown {
  fn text(self) -> LogLine {
    "section {@section}, attempt {@attempt}: the times add up to more than {Int.max_value()} frames"
  }
}

pub fn sections(names: [Name], attempts: [Attempt], fps: FrameRate) -> List<Section> {
  claim if succeeds { are_tries_of(result, names, attempts, fps) }

  // After one whole run, no section can be called never finished.
  claim if succeeds and attempts.any(attempt => attempt.is_whole_run(names.size, fps)) {
    every section in result { section.finishes.size > 0 }
  }

  indexes = sections_to_keep(names.size, attempts, fps)
  var all = List<Section>(), total_frames: Frames = 0
  for index in indexes {
    all.push(count_tries(names[index], index, attempts, fps, edit total_frames))
  }

  all
}

// A section that takes no time, such as a split around a load, can have no finish. It's left out,
// since it would make every target unbeatable, unless there would be no route without it.
fn sections_to_keep(count: Size, attempts: [Attempt], fps: FrameRate) -> List<Size> {
  claim result == kept_of(count, attempts, fps)

  var indexes = List<Size>()
  for index in 0..count {
    invariant indexes == with_play(index, attempts, fps)

    if not takes_no_time(index, attempts, fps) { indexes.push(index) }
  }

  if indexes.is_empty() { List.filled_by(count, index => Size(index)) } else { indexes }
}

fn takes_no_time(section: Size, attempts: [Attempt], fps: FrameRate) -> Bool {
  claim result == is_instant(section, attempts, fps)

  attempts.all(attempt => attempt.finish(section, fps) is none)
    and attempts.any(attempt => attempt.frames(section, fps) == 0)
}

fn count_tries(
  name: Name,
  index: Size,
  attempts: [Attempt],
  fps: FrameRate,
  edit total_frames: Frames,
) -> Section {
  claim if succeeds {
    result.name == name and has_tries_of(result, index, attempts, fps)
  }

  finishes = gather_finishes(name, index, attempts, fps, edit total_frames)
  failures = gather_failures(name, index, attempts, finishes, fps, edit total_frames)
  Section { name, finishes, failures }
}

fn gather_finishes(
  name: Str,
  index: Size,
  attempts: [Attempt],
  fps: FrameRate,
  edit total_frames: Frames,
) -> List<FinishTime> {
  claim if succeeds {
    result == attempts.flat_map(attempt => attempt.finishes_in(index, fps))
  }

  var finishes = List<FinishTime>()
  for attempt in attempts {
    frames = attempt.finish(index, fps) else continue
    add_up(edit total_frames, frames, name, attempt)
    finishes.push(FinishTime(frames))
  }

  finishes
}

fn gather_failures(
  name: Str,
  index: Size,
  attempts: [Attempt],
  finishes: [FinishTime],
  fps: FrameRate,
  edit total_frames: Frames,
) -> List<Frames> {
  claim if succeeds {
    result == counted_stays(attempts, attempts.size, index, fps).map(stay => capped(stay, finishes))
  }

  counts = where_failures_count(index, attempts, fps)
  slowest = finishes.max()
  var failures = List<Frames>()
  for done, attempt in attempts {
    if counts[done] and attempt.failure(index, fps) is some(stay) {
      frames = cap_stay(stay, slowest)
      add_up(edit total_frames, frames, name, attempt)
      failures.push(Frames(frames))
    }
  }

  failures
}

// Returns, for each attempt, whether a failure of this section would count. It only does where a
// finish would have, or the section would look deadly. The nearest earlier attempt that passed it
// shows that, and until there is one, the first that did.
fn where_failures_count(section: Size, attempts: [Attempt], fps: FrameRate) -> List<Bool> {
  claim result.size == attempts.size
  claim every at, counts in result { counts == is_counted(attempts, at, section, fps) }

  var nearest_finished = attempts.find_where(each => each.passed() > section) is not some(first)
    or attempts[first].finish(section, fps) is not none
  var counts = List<Bool>()
  for done, attempt in attempts {
    invariant nearest_finished == is_counted(attempts, done, section, fps)

    counts.push(nearest_finished)
    if attempt.passed() > section { nearest_finished = attempt.finish(section, fps) is not none }
  }

  counts
}

// Timers get left running, so no failure is taken to last longer than the slowest finish.
fn cap_stay(stay: i128, slowest_finish: FinishTime?) -> i128 {
  if slowest_finish is some(cap) { min(stay, cap) } else { stay }
}

// As in a plain file, all the frames have to fit in an Int, so that no later sum can overflow.
fn add_up(edit total: Frames, frames: i128, section: Str, attempt: Attempt) {
  total = Frames.of(frames + total) else fail TooManyFrames { section, attempt: attempt.id }
}
