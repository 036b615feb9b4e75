// Reads a route and its target from a LiveSplit file.
import ./attempts { Attempt }
import ./clock { FrameRate, Time }
import ./route { Frames, Section }
import ./splits_file { Run }

pub data History { attempt_count: Size, sections: List<Section> }

pub type Place =
  | time(section: Text, attempt: Text)
  | personal_best(section: Text)
  | pause(attempt: Text)
  | offset

pub type Invalid =
  | bad_time(Place, written: Text)
  | bad_date(attempt: Text, written: Text)
  | no_target
  | bad_target(section: Text)

pub Invalid is Shown {
  fn text(self) -> LogLine {
    match self {
      :bad_time(place, written) => "{place.words()}: expected a time such as 00:01:30.5, of at most 29,000 years, but found {written}"
      :bad_date(attempt, written) =>
        "attempt {attempt}: expected a date such as 12/31/2026 23:56:00, but found {written}"
      :no_target => "the last section has no Personal Best, so give a --target"
      :bad_target(section) =>
        "section {section}: the Personal Best is negative or too large, so give a --target"
    }
  }
}

fn Place.words(self) -> LogLine {
  match self {
    :time(section, attempt) => "section {section}, attempt {attempt}"
    :personal_best(section) => "section {section}, Personal Best"
    :pause(attempt) => "attempt {attempt}, PauseTime"
    :offset => "the run's Offset"
  }
}

// Keeps only the last `most` attempts, if that's given.
pub fn history(run: Run, most: Int?, fps: FrameRate) -> History {
  var kept = List<Attempt>()
  for entry in run.attempts.last_items(most else run.attempts.size) {
    kept.push(read_attempt(run, entry))
  }

  names = run.segments.map(segment => segment.name)
  History { attempt_count: kept.size, sections: attempts.sections(names, kept, fps) }
}

pub fn personal_best(run: Run, fps: FrameRate) -> Frames {
  last = run.segments.last() else fail Invalid.no_target
  time =
    read_time(last.personal_best.real, () => :personal_best(last.name)) else fail Invalid.no_target
  Frames.of(clock.nearest_frame(time, fps)) else fail Invalid.bad_target(last.name)
}

fn read_attempt(run: Run, entry: splits_file.Attempt) -> Attempt {
  var times = List<Time?>()
  for segment in run.segments {
    times.push(match segment.times.get(entry.id) {
      some(written) => read_time(written.real, () => :time(segment.name, entry.id))
      none => none
    })
  }

  splits = attempts.running_totals(times)
  is_finished = splits.size == run.segments.size
  timer = if is_finished { none } else { timer_at_end(run, entry) }
  Attempt { id: entry.id, splits, stop: timer.map(end => attempts.find_stop(times, end)) }
}

fn timer_at_end(run: Run, entry: splits_file.Attempt) -> Time? {
  if entry.started.is_empty() or entry.ended.is_empty() { return none }
  started = clock.parse_date(entry.started) else fail Invalid.bad_date(entry.id, entry.started)
  ended = clock.parse_date(entry.ended) else fail Invalid.bad_date(entry.id, entry.ended)
  offset = read_time(run.offset, () => :offset) else 0
  pause = read_time(entry.pause, () => :pause(entry.id)) else 0
  ended - started + offset - pause
}

fn read_time(written: Str, place: fn() -> Place) -> Time? {
  if written.is_empty() { return none }
  clock.parse_span(written) else fail Invalid.bad_time(place(), written)
}
