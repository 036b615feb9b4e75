// Picks out the parts of a LiveSplit file that may be needed. Times and dates stay as text, since a
// bad one only matters if it's used. That text is empty if the file has none.
import scan
import system
import ./clock { Timing }
import ./section_names { Name }
import ./xml_reader { Reader }

pub data Run { offset: Text = "", entries: List<Entry> = [], segments: List<Segment> = [] }

// What the file's history says of an attempt. Its times are in the segments, under its id.
pub data Entry {
  id: Text,
  started: Text,
  ended: Text,
  pause: Text = "",
  real_time: Text = "",  // for the whole run, if it was finished
}

pub data Segment {
  name: Name,  // with its position, as in `2. Mines`
  personal_best: Readings,
  times: Map<Text, Readings>,  // by the id of their attempt
}

// One time, as each of LiveSplit's clocks showed it.
pub data Readings { real: Text = "", game: Text = "" }

pub fn Readings.on(self, timing: Timing) -> Str {
  match timing {
    :real => @real
    :game => @game
  }
}

// Returns the attempt's time in this segment, as it's written.
pub fn Segment.time(self, id: Str, timing: Timing) -> Str {
  readings = @times.get(id) else return ""
  readings.on(timing)
}

pub fn Segment.is_timed(self, id: Str, timing: Timing) -> Bool { not @time(id, timing).is_empty() }

pub type Invalid =
  | malformed(scan.ParseError)
  | no_segments
  | repeated_attempt(id: Text)
  | repeated_time(section: Text, id: Text)

pub Invalid is Shown {
  fn text(self) -> LogLine {
    match self {
      :malformed(error) => "the XML is malformed: {system.unquoted_line(error.text())}"
      :no_segments => "there are no segments"
      :repeated_attempt(id) => "two attempts have the id {id}"
      :repeated_time(section, id) => "section {section}: two times have the id {id}"
    }
  }
}

pub fn parse(text: Str) -> Run {
  run = read_document(text) catch scan.ParseError(error) { fail Invalid.malformed(error) }
  if run.segments.is_empty() { fail Invalid.no_segments }

  var ids = Set<Text>()
  for entry in run.entries {
    if not entry.id.is_empty() and not ids.add(entry.id) { fail Invalid.repeated_attempt(entry.id) }
  }

  run
}

fn read_document(text: Str) -> Run {
  var reader = Reader(text), run = Run {}
  while next_child(edit reader, 0, "Run") {
    while reader.next_child(1) {
      match reader.name() {
        "Offset" => run.offset = trimmed_text(edit reader)
        "AttemptHistory" => while next_child(edit reader, 2, "Attempt") {
          run.entries.push(read_entry(edit reader))
        }
        "Segments" => while next_child(edit reader, 2, "Segment") {
          run.segments.push(read_segment(edit reader, run.segments.size + 1))
        }
        else => {}
      }
    }
  }

  run
}

fn read_entry(edit reader: Reader) -> Entry {
  var entry = Entry {
    id: attribute(reader, "id"),
    started: attribute(reader, "started"),
    ended: attribute(reader, "ended"),
  }

  depth = reader.depth()
  while reader.next_child(depth) {
    match reader.name() {
      "PauseTime" => entry.pause = trimmed_text(edit reader)
      "RealTime" => entry.real_time = trimmed_text(edit reader)
      else => {}
    }
  }

  entry
}

fn read_segment(edit reader: Reader, position: Int) -> Segment {
  var name = "", personal_best = Readings {}, times = Map<Text, Readings>()
  var repeated_id: Text? = none  // It's reported at the end, since the name may come last.
  depth = reader.depth()
  while reader.next_child(depth) {
    match reader.name() {
      "Name" => name = reader.inner_text()
      "SplitTimes" => while next_child(edit reader, depth + 1, "SplitTime") {
        if attribute(reader, "name") == "Personal Best" {
          personal_best = read_readings(edit reader)
        }
      }
      "SegmentHistory" => while next_child(edit reader, depth + 1, "Time") {
        id = attribute(reader, "id")
        if id.is_empty() { continue }
        if times.has(id) { repeated_id = repeated_id else id }
        times[id] = read_readings(edit reader)
      }
      else => {}
    }
  }

  section = "{position}. {section_names.clean(name)}"
  if repeated_id is some(id) { fail Invalid.repeated_time(section, id) }
  Segment { name: section, personal_best, times }
}

fn read_readings(edit reader: Reader) -> Readings {
  var readings = Readings {}
  depth = reader.depth()
  while reader.next_child(depth) {
    match reader.name() {
      "RealTime" => readings.real = trimmed_text(edit reader)
      "GameTime" => readings.game = trimmed_text(edit reader)
      else => {}
    }
  }

  readings
}

// Moves to the next child with this name, of the element that's open at `depth`. If there's none,
// it moves past that element's end, and returns false.
fn next_child(edit reader: Reader, depth: Size, name: Str) -> Bool {
  while reader.next_child(depth) {
    if reader.name() == name { return true }
  }

  false
}

fn trimmed_text(edit reader: Reader) -> Text { reader.inner_text().trim() }

fn attribute(reader: Reader, name: Str) -> Text { (reader.attribute(name) else "").trim() }
