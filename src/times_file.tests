import ./model

test "comments, blank lines, tabs and Windows' habits are accepted" {
  expect parse("\u{feff}# Any%\r\n\r\n  Boss #2 :\t12  x0 10\r\n")
    == [Section { name: "Boss #2", finishes: [12, 10], failures: [0] }]
}

test "what's written is read back" (tries: model.Route) {
  var text = ""
  for i, section in tries {
    words = section.map(one => if one.is_failure() { "x{one.frames}" } else { "{one.frames}" })
    text.add("S{i}: {words.join(" ")}\n")
  }

  expect parse(text) == model.sections(tries)
}

expect parse("# nothing yet\n") fails :no_sections
expect parse("A: 1\n\nA : 2") fails :at_line(3, :repeated_name)
expect parse("A: 1\nA\u{a0}: 2") fails :at_line(2, :repeated_name)
expect parse("A:") fails :at_line(1, :no_tries)
expect parse("A: 5 0") fails :at_line(1, :instant_finish)
expect parse("A: 9223372036854775808") fails :at_line(1, :too_many_frames)
expect parse("A: 9223372036854775807\nB: x1") fails :at_line(2, :too_many_frames)

test "a line needs a name" {
  expect parse(each("10 20", ": 10", "Forest 1:20")) fails :at_line(1, :no_name)
}

test "only whole frames are times" {
  word = each("1.5", "1:20", "-3", "+3", "1,200", "x", "xx3", "3x", "x-1")
  expect parse("A: 10 {word}") fails :at_line(1, :not_frames(_))
}

test "any text is either refused, or has a try in each section" (name: Text, tries: Text) {
  sections = parse("{name}: {tries}") catch _ { return }
  expect not sections.is_empty() and sections.all(section => section.tries() > 0)
}

// What an editor, a keyboard or a paste can leave in a file without its writer seeing it.
const unseen = " \t\u{a0}\u{ad}\u{2003}\u{200b}\u{200e}\u{200f}\u{202a}\u{2060}\u{3000}\u{feff}"

fn indent(picks: [u8]) -> Text {
  chars = unseen.char_list()
  picks.map(pick => "{chars[Int(pick) % chars.size]}").join("")
}

test "a line means the same, whatever can't be seen at its start" (picks: List<u8>) {
  start = "Cave: 1\n{indent(picks)}"
  expect parse(start) == parse("Cave: 1")
  expect parse("{start}# Attempts: 2") == parse("Cave: 1")
  expect parse("{start}Boss: 2") == parse("Cave: 1\nBoss: 2")
  expect parse("{start}Cave: 2") fails :at_line(2, :repeated_name)
  expect parse("{start}: 2") fails :at_line(2, :no_name)
}
