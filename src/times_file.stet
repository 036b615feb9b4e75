// Reads a player's practice times. Each section has a line, such as `Forest: 1200 1260 x400`.
import ./route { FinishTime, Frames, Section }
import ./section_names

pub type Problem =
  | no_name
  | repeated_name
  | garbled_name
  | no_tries
  | not_frames(word: Text)
  | instant_finish
  | too_many_frames

pub type Invalid = no_sections | at_line(number: Int, Problem)

pub Invalid is Shown {
  fn text(self) -> LogLine {
    match self {
      :no_sections => "there are no sections"
      :at_line(number, problem) => "line {number}: {problem.message()}"
    }
  }
}

fn Problem.message(self) -> LogLine {
  match self {
    :no_name => "expected a name, a colon and a space, as in `Forest: 1200 x400`"
    :repeated_name => "an earlier section has the same name"
    :garbled_name =>
      "this name would be shown like an earlier one, so use UTF-8 with no control characters"
    :no_tries => "a section needs at least one time or failure"
    :not_frames(word) => "expected whole frames, such as 1200 or x400, but found {word}"
    :instant_finish => "a section can't be finished in 0 frames"
    :too_many_frames => "the times add up to more than {Int.max_value()} frames"
  }
}

pub fn parse(text: Str) -> List<Section> {
  var sections = List<Section>(), names = Set<Text>(), total_frames = 0
  for index, written in text.lines() {
    // A byte-order mark can begin any line, once files have been joined.
    line = section_names.skip_unseen(written)
    if line.is_empty() or line.starts_with("#") { continue }
    section = parse_section(line, edit total_frames) catch problem {
      fail Invalid.at_line(index + 1, problem)
    }

    if not names.add(section_names.as_seen(section.name)) {
      is_garbled = section_names.is_garbled(section.name)
      fail Invalid.at_line(index + 1, if is_garbled { :garbled_name } else { :repeated_name })
    }

    sections.push(section)
  }

  if sections.is_empty() { fail Invalid.no_sections }
  sections
}

// The whole file's frames have to fit in an Int, so that no later sum of them can overflow.
fn parse_section(line: Str, edit total_frames: Int) -> Section {
  (name, some(tries)) = line.cut(':') else fail Problem.no_name

  // Without the space, `Forest 1:20` would pass for 20 frames in "Forest 1".
  if name.is_blank() or (tries.get(0) is some(next) and not next.is_space()) {
    fail Problem.no_name
  }

  if tries.is_blank() { fail Problem.no_tries }

  var section = Section { name: section_names.clean(name), finishes: [] }
  for word in tries.words() {
    frames = parse_frames(word)
    total_frames = total_frames.checked_add(frames) else fail Problem.too_many_frames
    if word.starts_with("x") {
      section.failures.push(frames)
    } else {
      section.finishes.push(FinishTime.of(frames) else fail Problem.instant_finish)
    }
  }

  section
}

fn parse_frames(word: Str) -> Frames {
  digits = word.trim_prefix("x")
  if digits.is_empty() or not digits.bytes.all(byte => byte.is_digit()) {
    fail Problem.not_frames(word)
  }

  Frames(digits.to_int() else fail Problem.too_many_frames)
}
