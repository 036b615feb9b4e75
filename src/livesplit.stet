// Reads a route and its target from a LiveSplit file.
part proofs/livesplit

import ./attempts { Attempt }
import ./clock { FrameRate, Time, Timing }
import ./offsets { HeadStart, Offset, TimerFrames }
import ./route { Frames, Section }
import ./splits_file { Entry, Readings, Run, Segment }

pub data History { attempt_count: Size, sections: List<Section>, head_start: HeadStart }

pub type Place =
  | time(section: Text, attempt: Text)
  | personal_best(section: Text)
  | pause(attempt: Text)
  | offset

pub type Invalid =
  | bad_time(Place, written: Text)
  | bad_date(attempt: Text, written: Text)
  | no_game_times
  | no_target(Timing)
  | bad_target(section: Text)
  | offset_too_large

pub Invalid is Shown {
  fn text(self) -> LogLine {
    match self {
      :bad_time(place, written) => "{place.words()}: expected a time such as 00:01:30.5, of at most 29,000 years, but found {written}"
      :bad_date(attempt, written) =>
        "attempt {attempt}: expected a date such as 12/31/2026 23:56:00, but found {written}"
      :no_game_times => "no kept attempt has a game time, so leave out --game-time"
      :no_target(:real) => "the last section has no Personal Best, so give a --target"
      :no_target(:game) => "the last section's Personal Best has no game time, so give a --target"
      :bad_target(section) =>
        "section {section}: the Personal Best is negative or too large, so give a --target"
      :offset_too_large => "the run's Offset is more than {Int.max_value()} frames"
    }
  }
}

fn Place.words(self) -> LogLine {
  match self {
    :time(section, attempt) => "section {section}, attempt {attempt}"
    :personal_best(section) => "section {section}, Personal Best"
    :pause(attempt) => "attempt {attempt}, PauseTime"
    :offset => "the run's Offset"
  }
}

// Keeps only the last `most` attempts, if that's given.
pub fn history(run: Run, most: Int?, timing: Timing, fps: FrameRate) -> History {
  claim if succeeds { attempts.sections returned result.sections }
  claim if succeeds {
    Int(result.head_start) == clock.rounded(max(offset_of(run), 0), fps)
  }

  claim before attempts.sections(_, counted, rate) {
    rate == fps
      and counted.size == min(most else run.entries.size, run.entries.size)
      and every i, attempt in counted {
        is_read_from(attempt, run, run.entries[run.entries.size - counted.size + i], timing)
      }
  }

  entries = run.entries.last_items(most else run.entries.size)
  if timing is :game and not entries.any(entry => has_game_time(run, entry.id)) {
    fail Invalid.no_game_times
  }

  offset = Offset(read_time(run.offset, () => :offset) else 0)
  head_start = offset.head_start(fps) else fail Invalid.offset_too_large

  var kept = List<Attempt>()
  for done, entry in entries {
    // This keeps the proof quick.
    invariant kept.size == done
      and every i, attempt in kept { is_read_from(attempt, run, entries[i], timing) }

    kept.push(read_attempt(run, entry, offset, timing))
  }

  names = run.segments.map(segment => segment.name)
  sections = attempts.sections(names, kept, fps)
  History { attempt_count: kept.size, sections, head_start }
}

pub fn personal_best(run: Run, timing: Timing, fps: FrameRate) -> TimerFrames {
  claim if succeeds {
    run.segments.last() is some(segment)
      and time_of(reading(segment.personal_best, timing)) is some(best)
      and i128(result) == clock.rounded(best, fps)
  }

  last = run.segments.last() else fail Invalid.no_target(timing)
  time = read_time(last.personal_best.on(timing), () => :personal_best(last.name))
    else fail Invalid.no_target(timing)
  frames = Frames.of(clock.nearest_frame(time, fps)) else fail Invalid.bad_target(last.name)
  TimerFrames(frames)
}

fn has_game_time(run: Run, id: Str) -> Bool {
  run.segments.any(segment => segment.is_timed(id, :game))
}

fn read_attempt(run: Run, entry: Entry, offset: Offset, timing: Timing) -> Attempt {
  proved require Time(offset) == offset_of(run)
  claim if succeeds { is_read_from(result, run, entry, timing) }

  passed = count_passed(run, entry.id, timing)
  splits = attempts.running_totals(read_times(run.segments[..passed], entry.id, timing))
  Attempt { id: entry.id, offset, splits, stay: read_stay(run, entry, offset, passed) }
}

// An attempt passed every section up to its last time, whether real or on the clock that's raced.
fn count_passed(run: Run, id: Str, timing: Timing) -> Size {
  claim is_passed_in(result, run, id, timing)

  last = run.segments.find_last_where(segment => {
    segment.is_timed(id, :real) or (timing is :game and segment.is_timed(id, :game))
  })

  (last else return 0) + 1
}

// A reset is only dated by the real clock, so it goes by the real times, whichever clock is raced.
fn read_stay(run: Run, entry: Entry, offset: Offset, passed: Size) -> Time? {
  proved require Time(offset) == offset_of(run), passed <= run.segments.size
  proved require every i in passed..run.segments.size {
    written_in(run.segments[i], entry.id, :real).size == 0
  }

  claim if succeeds { is_stay_in(result, run, entry, passed) }

  segments = run.segments[..passed]
  if is_finished(run, entry, passed)
      or lacks_last_real_time(segments, entry.id)
      or has_time_deleted(segments, entry.id) {
    return none
  }

  running = try time_running(entry)
  real_times = read_times(segments, entry.id, :real)
  proof attempts.later_gaps_change_no_stay(times_of(run.segments, entry.id, :real), real_times)
  attempts.stay_after(real_times, offset, running)
}

// An attempt has a time of its own if it finished, even if its last split has since been deleted.
fn is_finished(run: Run, entry: Entry, passed: Size) -> Bool {
  passed == run.segments.size or not entry.real_time.is_empty()
}

// If the last split has only a game time, the file doesn't say when the stay began.
fn lacks_last_real_time(passed: [Segment], id: Str) -> Bool {
  passed.last() is some(segment) and not segment.is_timed(id, :real)
}

// A skipped split leaves an empty time, so a missing one was deleted. It's in no total, and would
// be taken for part of the stay.
fn has_time_deleted(passed: [Segment], id: Str) -> Bool {
  passed.any(segment => not segment.times.has(id))
}

fn read_times(segments: [Segment], id: Str, timing: Timing) -> List<Time?> {
  claim if succeeds { result == times_of(segments, id, timing) }
  claim if succeeds {
    every i, segment in segments {
      (result[i] is none) == (written_in(segment, id, timing).size == 0)
    }
  }

  var times = List<Time?>()
  for segment in segments {
    times.push(read_time(segment.time(id, timing), () => :time(segment.name, id)))
  }

  times
}

// How long the timer ran for, by the real clock.
fn time_running(entry: Entry) -> Time? {
  claim if succeeds { result == running_of(entry) }

  if entry.started.is_empty() or entry.ended.is_empty() { return none }
  started = clock.parse_date(entry.started) else fail Invalid.bad_date(entry.id, entry.started)
  ended = clock.parse_date(entry.ended) else fail Invalid.bad_date(entry.id, entry.ended)
  pause = read_time(entry.pause, () => :pause(entry.id)) else 0
  ended - started - pause
}

fn read_time(written: Str, place: fn() -> Place) -> Time? {
  if written.is_empty() { return none }
  clock.parse_span(written) else fail Invalid.bad_time(place(), written)
}
