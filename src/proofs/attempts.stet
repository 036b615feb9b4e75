// What's counted from an attempt, and the rules that follow from that.
part of attempts

spec fn total_of(times: [Time?]) -> Int { times.sum(time => time else 0) }

spec fn is_split(split: Time?, times: [Time?], section: Int) -> Bool {
  0 <= section < times.size and match split {
    some(total) => times[section] is not none and total == total_of(times[..section + 1])
    none => times[section] is none
  }
}

// Whether `splits` has the exact total wherever there's a time.
pub spec fn are_totals_of(splits: [Time?], times: [Time?]) -> Bool {
  splits.size <= times.size
    and (every i in 0..splits.size { is_split(splits[i], times, i) })
    and every i in splits.size..times.size { times[i] is none }
}

// The part of each total that isn't play, which is the Offset if that's positive.
spec fn Attempt.unplayed(self) -> Time { max(Time(@offset), 0) }

// What the timer showed at the last time, or as the play started if there's none.
spec fn last_checkpoint(times: [Time?], offset: Int) -> Int {
  if times.all(time => time is none) { max(offset, 0) } else { total_of(times) }
}

// A stay is the rest of the timer's time, after the last checkpoint.
pub spec fn stay_of(times: [Time?], offset: Int, running: Int) -> Int {
  offset + running - last_checkpoint(times, offset)
}

// The sections that an attempt never reached make no difference to its stay.
pub proof fn later_gaps_change_no_stay(times: [Time?], passed: [Time?]) {
  require passed.size <= times.size, passed == times[..passed.size]
  require every i in passed.size..times.size { times[i] is none }
  claim every offset: Int {
    last_checkpoint(passed, offset) == last_checkpoint(times, offset)
  }
}

spec fn Attempt.total_before(self, section: Int) -> Time? {
  if section == 0 {
    @unplayed()
  } else if 0 < section <= @splits.size {
    @splits[section - 1]
  } else {
    none
  }
}

// The frames between the rounded totals on each side of a section, if it has both.
spec fn Attempt.frames_in(self, section: Int, fps: FrameRate) -> Int? {
  if not 0 <= section < @splits.size { return none }
  end = @splits[section] else return none
  start = @total_before(section) else return none
  rounded(end, fps) - rounded(start, fps)
}

// The attempt's finish in a section, if it has one.
spec fn Attempt.finishes_in(self, section: Int, fps: FrameRate) -> [Int] {
  frames = @frames_in(section, fps) else return []
  if frames < 1 { [] } else { [frames] }
}

// Whether it was timed at every split, by a timer that went forward at some and back at none.
spec fn Attempt.is_whole_run(self, count: Int, fps: FrameRate) -> Bool {
  (every i in 0..count { @frames_in(i, fps) is some(frames) and frames >= 0 })
    and any i in 0..count { @finishes_in(i, fps).size > 0 }
}

// Its failure there, if it has one, before that's capped.
spec fn Attempt.stays_in(self, section: Int, fps: FrameRate) -> [Int] {
  stay = @stay else return []
  if section != @splits.size or stay < 5 * clock.second { return [] }
  [rounded(stay, fps)]
}

spec fn Attempt.got_past(self, section: Int) -> Bool { section < @splits.size }

// Whether a failure of the attempt at `at` counts. That goes by the nearest earlier attempt that
// passed the section, or else the first that did.
spec fn is_counted(attempts: [Attempt], at: Int, section: Int, fps: FrameRate) -> Bool {
  if not 0 <= at <= attempts.size { return false }
  earlier = attempts[..at].find_last_where(each => each.got_past(section))
  nearest = (earlier else attempts.find_where(each => each.got_past(section))) else return true
  attempts[nearest].finishes_in(section, fps).size > 0
}

// The failures that count, of the first `count` attempts.
spec fn counted_stays(attempts: [Attempt], count: Int, section: Int, fps: FrameRate) -> [Int] {
  if not 0 < count <= attempts.size { return [] }
  earlier = counted_stays(attempts, count - 1, section, fps)
  if not is_counted(attempts, count - 1, section, fps) { return earlier }
  earlier + attempts[count - 1].stays_in(section, fps)
}

spec fn capped(stay: Int, finishes: [FinishTime]) -> Int {
  if finishes.max() is some(slowest) and slowest < stay { slowest } else { stay }
}

spec fn has_tries_of(section: Section, index: Int, attempts: [Attempt], fps: FrameRate) -> Bool {
  section.finishes == attempts.flat_map(attempt => attempt.finishes_in(index, fps))
    and section.failures == counted_stays(attempts, attempts.size, index, fps)
      .map(stay => capped(stay, section.finishes))
}

// Whether the section has no finish, but one went uncounted only for being exactly 0 frames.
spec fn is_instant(section: Int, attempts: [Attempt], fps: FrameRate) -> Bool {
  (every attempt in attempts { attempt.finishes_in(section, fps).size == 0 })
    and any attempt in attempts { attempt.frames_in(section, fps) == 0 }
}

// The indexes of the other sections, among the first `count`.
spec fn with_play(count: Int, attempts: [Attempt], fps: FrameRate) -> [Int] {
  claim every index in result { 0 <= index < count and not is_instant(index, attempts, fps) }
  claim result.size > 0 or every index in 0..count { is_instant(index, attempts, fps) }
  claim result == range_list(0, count) or any index in 0..count { is_instant(index, attempts, fps) }

  if count <= 0 { return [] }
  earlier = with_play(count - 1, attempts, fps)
  if is_instant(count - 1, attempts, fps) { earlier } else { earlier + [count - 1] }
}

spec fn kept_of(count: Int, attempts: [Attempt], fps: FrameRate) -> [Int] {
  indexes = with_play(count, attempts, fps)
  if indexes.size == 0 { range_list(0, count) } else { indexes }
}

spec fn are_tries_of(
  sections: [Section],
  names: [Name],
  attempts: [Attempt],
  fps: FrameRate,
) -> Bool {
  kept = kept_of(names.size, attempts, fps)
  sections.size == kept.size and every i, section in sections {
    section.name == names[kept[i]] and has_tries_of(section, kept[i], attempts, fps)
  }
}

// The two rules below follow from this. Sections that are left out took 0 frames, so the finishes
// in the others still add up to the attempt's total after `count` sections.
proof fn kept_add_up(attempt: Attempt, times: [Time?], fps: FrameRate, run: [Int], count: Int) {
  spec kept = with_play(count, [attempt], fps)

  require are_totals_of(attempt.splits, times), 0 < count <= times.size, run.size == kept.size
  require every i, frames in run { attempt.finishes_in(kept[i], fps) == [frames] }

  decreases count

  claim rounded(attempt.unplayed(), fps) + run.sum() == rounded(total_of(times[..count]), fps)

  spec earlier = run[..with_play(count - 1, [attempt], fps).size]
  if count > 1 { kept_add_up(attempt, times, fps, earlier, count - 1) }
}

// An attempt's finishes, if all are counted, and its rounded offset add up to its own rounded time.
pub proof fn finishes_add_up(attempt: Attempt, times: [Time?], fps: FrameRate, finishes: [Int]) {
  require are_totals_of(attempt.splits, times), 0 < finishes.size == times.size
  require every i, frames in finishes { attempt.finishes_in(i, fps) == [frames] }
  claim rounded(attempt.unplayed(), fps) + finishes.sum() == rounded(total_of(times), fps)

  kept_add_up(attempt, times, fps, finishes, times.size)
}

// With only one attempt to draw on, no run beats that attempt's time, at any frame rate, even if
// sections are left out.
pub proof fn repeating_never_wins(
  attempt: Attempt,
  times: [Time?],
  fps: FrameRate,
  names: [Name],
  sections: [Section],
) {
  require are_totals_of(attempt.splits, times), 0 < names.size == times.size
  require are_tries_of(sections, names, [attempt], fps)

  spec play = rounded(total_of(times), fps) - rounded(attempt.unplayed(), fps)
  claim route.is_unbeatable(sections, play)

  prove every run: List<FinishTime> {
    if route.is_possible_run(sections, run) { run.sum() == play }
  } by {
    if route.is_possible_run(sections, run) { kept_add_up(attempt, times, fps, run, times.size) }
  }
}

// Time that spans a skipped split is never a finish. Each finish is within a frame of the time that
// was recorded for its own section, less any offset in the first, and the split before that section
// wasn't skipped.
pub proof fn skips_are_left_out(attempt: Attempt, times: [Time?], fps: FrameRate, section: Int) {
  require are_totals_of(attempt.splits, times), 0 <= section < times.size

  spec unplayed = if section == 0 { rounded(attempt.unplayed(), fps) } else { 0 }
  claim every frames in attempt.finishes_in(section, fps) {
    (section == 0 or times[section - 1] is not none)
      and times[section] is some(time)
      and rounded(time, fps) - 1 <= unplayed + frames <= rounded(time, fps) + 1
  }
}

// An attempt that's reset within 5 seconds of its last real time, or of its start, fails no
// section, whatever clock its splits are on.
pub proof fn resetting_is_no_failure(
  attempt: Attempt,
  real_times: [Time?],
  running: Time,
  fps: FrameRate,
) {
  spec offset = Time(attempt.offset)

  require attempt.stay is not some(stay) or stay == stay_of(real_times, offset, running)
  require offset + running < last_checkpoint(real_times, offset) + 5 * clock.second

  claim every section: Int { attempt.stays_in(section, fps).size == 0 }
}

// The attempts from before game time was set up, or a split was added, add no failures to a section
// that some of them passed and none has a finish in, whatever the later attempts did.
pub proof fn lost_finishes_add_no_failures(
  attempts: [Attempt],
  older: Int,
  section: Int,
  fps: FrameRate,
) {
  require 0 <= older <= attempts.size
  require any i in 0..older { attempts[i].got_past(section) }
  require every i in 0..older { attempts[i].finishes_in(section, fps).size == 0 }
  claim every i in 0..older { not is_counted(attempts, i, section, fps) }
}

// The same play has the same finishes on a timer that starts whole frames later.
pub proof fn later_timer_changes_no_finish(
  attempt: Attempt,
  later: Attempt,
  frames: Int,
  section: Int,
  fps: FrameRate,
) {
  spec ahead = later.unplayed() - attempt.unplayed()

  require clock.is_exactly(ahead, frames, fps), later.splits.size == attempt.splits.size
  require every i, split in attempt.splits {
    match split {
      some(total) => later.splits[i] is some(shown) and shown == total + ahead
      none => later.splits[i] is none
    }
  }

  claim later.finishes_in(section, fps) == attempt.finishes_in(section, fps)
}
