// What's taken from each of a file's two clocks.
part of livesplit

spec fn reading(readings: Readings, timing: Timing) -> Str {
  if timing == :game { readings.game } else { readings.real }
}

spec fn time_of(written: Str) -> Time? {
  if written.size == 0 { none } else { clock.parse_span(written) }
}

// An attempt's time in a segment, on one clock. The other clock plays no part.
spec fn written_in(segment: Segment, id: Str, timing: Timing) -> Str {
  if segment.times.get(id) is some(readings) { reading(readings, timing) } else { "" }
}

spec fn times_of(segments: [Segment], id: Str, timing: Timing) -> [Time?] {
  segments.map(segment => time_of(written_in(segment, id, timing)))
}

spec fn offset_of(run: Run) -> Time { time_of(run.offset) else 0 }

// The real time that the attempt took, without its pauses, if it has both dates.
spec fn running_of(entry: Entry) -> Int? {
  if entry.started.size == 0 or entry.ended.size == 0 { return none }
  started = clock.parse_date(entry.started) else return none
  ended = clock.parse_date(entry.ended) else return none
  ended - started - (time_of(entry.pause) else 0)
}

// Whether the splits are on the clock that's raced, and the stay is by the real clock.
spec fn is_read_from(attempt: Attempt, run: Run, entry: Entry, timing: Timing) -> Bool {
  attempts.are_totals_of(attempt.splits, times_of(run.segments, entry.id, timing))
    and Time(attempt.offset) == offset_of(run)
    and is_passed_in(attempt.splits.size, run, entry.id, timing)
    and is_stay_in(attempt.stay, run, entry, attempt.splits.size)
}

// Whether the attempt's last time, real or on the clock that's raced, ends that many sections.
spec fn is_passed_in(passed: Int, run: Run, id: Str, timing: Timing) -> Bool {
  0 <= passed <= run.segments.size
    and (passed == 0 or has_time(run.segments[passed - 1], id, timing))
    and every i in passed..run.segments.size { not has_time(run.segments[i], id, timing) }
}

spec fn has_time(segment: Segment, id: Str, timing: Timing) -> Bool {
  written_in(segment, id, :real).size > 0 or written_in(segment, id, timing).size > 0
}

// A stay is in the section after the last real time, and after all the splits, so no attempt both
// finishes and fails a section. The file has to account for every section before it, so that no
// deleted time is taken for a stay. There's none only if a date or such a time is missing, the run
// was finished or its last split has no real time.
spec fn is_stay_in(stay: Time?, run: Run, entry: Entry, passed: Int) -> Bool {
  if not 0 <= passed <= run.segments.size { return false }
  ends_on_real_time = passed == 0 or written_in(run.segments[passed - 1], entry.id, :real).size > 0
  match stay {
    some(found) => passed < run.segments.size
      and ends_on_real_time
      and entry.real_time.size == 0
      and (every i in 0..passed { run.segments[i].times.has(entry.id) })
      and running_of(entry) is some(running)
      and found
        == attempts.stay_of(times_of(run.segments, entry.id, :real), offset_of(run), running)
    none => running_of(entry) is none
      or passed == run.segments.size
      or entry.real_time.size > 0
      or has_deleted_time(run, entry.id)
      or not ends_on_real_time
  }
}

spec fn has_deleted_time(run: Run, id: Str) -> Bool {
  any later, segment in run.segments {
    written_in(segment, id, :real).size > 0
      and any i in 0..later { not run.segments[i].times.has(id) }
  }
}
