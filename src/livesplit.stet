// Reads a route and its target from a LiveSplit file.
part proofs/livesplit

import ./attempts { Attempt, Stop }
import ./clock { FrameRate, Time, Timing }
import ./offsets { HeadStart, Offset, TimerFrames }
import ./route { Frames, Section }
import ./splits_file { Entry, Readings, Run, Segment }

pub data History { attempt_count: Size, sections: List<Section>, head_start: HeadStart }

pub type Place =
  | time(section: Text, attempt: Text)
  | personal_best(section: Text)
  | pause(attempt: Text)
  | offset

pub type Invalid =
  | bad_time(Place, written: Text)
  | bad_date(attempt: Text, written: Text)
  | no_game_times
  | no_target(Timing)
  | bad_target(section: Text)
  | offset_too_large

pub Invalid is Shown {
  fn text(self) -> LogLine {
    match self {
      :bad_time(place, written) => "{place.words()}: expected a time such as 00:01:30.5, of at most 29,000 years, but found {written}"
      :bad_date(attempt, written) =>
        "attempt {attempt}: expected a date such as 12/31/2026 23:56:00, but found {written}"
      :no_game_times => "no kept attempt has a game time, so leave out --game-time"
      :no_target(:real) => "the last section has no Personal Best, so give a --target"
      :no_target(:game) => "the last section's Personal Best has no game time, so give a --target"
      :bad_target(section) =>
        "section {section}: the Personal Best is negative or too large, so give a --target"
      :offset_too_large => "the run's Offset is more than {Int.max_value()} frames"
    }
  }
}

fn Place.words(self) -> LogLine {
  match self {
    :time(section, attempt) => "section {section}, attempt {attempt}"
    :personal_best(section) => "section {section}, Personal Best"
    :pause(attempt) => "attempt {attempt}, PauseTime"
    :offset => "the run's Offset"
  }
}

// Keeps only the last `most` attempts, if that's given.
pub fn history(run: Run, most: Int?, timing: Timing, fps: FrameRate) -> History {
  claim if succeeds { attempts.sections returned result.sections }
  claim if succeeds {
    Int(result.head_start) == clock.rounded(max(offset_of(run), 0), fps)
  }

  claim before attempts.sections(_, counted, rate) {
    rate == fps
      and counted.size == min(most else run.entries.size, run.entries.size)
      and every i, attempt in counted {
        is_read_from(attempt, run, run.entries[run.entries.size - counted.size + i], timing)
      }
  }

  entries = run.entries.last_items(most else run.entries.size)
  if timing is :game and entries.all(entry => sections_timed(run, entry.id, :game) == 0) {
    fail Invalid.no_game_times
  }

  offset = Offset(read_time(run.offset, () => :offset) else 0)
  head_start = offset.head_start(fps) else fail Invalid.offset_too_large

  var kept = List<Attempt>()
  for entry in entries { kept.push(read_attempt(run, entry, offset, timing)) }

  names = run.segments.map(segment => segment.name)
  sections = attempts.sections(names, kept, fps)
  History { attempt_count: kept.size, sections, head_start }
}

pub fn personal_best(run: Run, timing: Timing, fps: FrameRate) -> TimerFrames {
  claim if succeeds {
    run.segments.last() is some(segment)
      and time_of(reading(segment.personal_best, timing)) is some(best)
      and i128(result) == clock.rounded(best, fps)
  }

  last = run.segments.last() else fail Invalid.no_target(timing)
  time = read_time(last.personal_best.on(timing), () => :personal_best(last.name))
    else fail Invalid.no_target(timing)
  frames = Frames.of(clock.nearest_frame(time, fps)) else fail Invalid.bad_target(last.name)
  TimerFrames(frames)
}

fn read_attempt(run: Run, entry: Entry, offset: Offset, timing: Timing) -> Attempt {
  proved require Time(offset) == offset_of(run)
  claim if succeeds { is_read_from(result, run, entry, timing) }

  splits = attempts.running_totals(read_times(run, entry.id, timing))
  passed = max(splits.size, sections_timed(run, entry.id, :real))
  stop = read_stop(run, entry, offset, splits.size)
  Attempt { id: entry.id, offset, splits, passed, stop }
}

// A reset is only dated by the real clock, so it goes by the real times, whichever clock is raced.
fn read_stop(run: Run, entry: Entry, offset: Offset, split_count: Size) -> Stop? {
  proved require Time(offset) == offset_of(run)
  claim if succeeds { is_stop_in(result, run, entry, split_count) }

  reached = sections_timed(run, entry.id, :real)
  if reached == run.segments.size or not entry.real_time.is_empty() { return none }
  if reached < split_count { return none }  // It got further, but the file doesn't say when.

  // A time that was deleted is in no total, so it would be taken for part of the stay.
  if run.segments[..reached].any(segment => not segment.times.has(entry.id)) { return none }

  running = try time_running(entry)
  attempts.find_stop(read_times(run, entry.id, :real), offset, running)
}

// How many sections there are up to the attempt's last time on this clock.
fn sections_timed(run: Run, id: Str, timing: Timing) -> Size {
  claim result <= run.segments.size
  claim result == 0 or written_in(run.segments[result - 1], id, timing).size > 0
  claim every i in result..run.segments.size { written_in(run.segments[i], id, timing).size == 0 }

  last =
    run.segments.find_last_where(segment => not segment.time(id, timing).is_empty()) else return 0
  last + 1
}

fn read_times(run: Run, id: Str, timing: Timing) -> List<Time?> {
  claim if succeeds { result == times_of(run, id, timing) }
  claim if succeeds {
    every i, segment in run.segments {
      (result[i] is none) == (written_in(segment, id, timing).size == 0)
    }
  }

  var times = List<Time?>()
  for segment in run.segments {
    times.push(read_time(segment.time(id, timing), () => :time(segment.name, id)))
  }

  times
}

// How long the timer ran for, by the real clock.
fn time_running(entry: Entry) -> Time? {
  claim if succeeds { result == running_of(entry) }

  if entry.started.is_empty() or entry.ended.is_empty() { return none }
  started = clock.parse_date(entry.started) else fail Invalid.bad_date(entry.id, entry.started)
  ended = clock.parse_date(entry.ended) else fail Invalid.bad_date(entry.id, entry.ended)
  pause = read_time(entry.pause, () => :pause(entry.id)) else 0
  ended - started - pause
}

fn read_time(written: Str, place: fn() -> Place) -> Time? {
  if written.is_empty() { return none }
  clock.parse_span(written) else fail Invalid.bad_time(place(), written)
}
