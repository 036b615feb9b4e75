// Walks through an XML document's elements, and checks that all it passes is well formed. It
// doesn't recurse, so they may be nested to any depth. A prefix is just part of a name, and a
// DOCTYPE is skipped, so the only entities are XML's own five.
import scan { Scanner }

pub type Reader {
  input: Scanner,
  open: List<Str> = [],  // the elements that haven't ended, outermost first
  attributes: Map<Str, Text> = Map(),
  is_empty_tag: Bool = false,  // whether the innermost was written as `<a />`
  has_root: Bool = false,
}

const spaces = ascii_set(" \t\r\n")
const text_ends = ascii_set("<&")
const doctype_marks = ascii_set("<>[]\"'")

pub fn Reader.new(document: Str) -> Reader {
  text = document.trim_prefix("\u{feff}")
  var reader = Reader { input: scan.new(text) }
  if find_forbidden(text) is some(at) {
    fail reader.input.error_at(at, "XML doesn't allow this character")
  }

  if text.starts_with("<?xml") and text.get(5) is some(next) and spaces.has(next) {
    reader.require_text("<?xml")
    reader.read_attributes()
    if reader.attribute("version") is none { fail reader.input.error("expected a version") }
    reader.require_text("?>")
  }

  reader
}

// The root element is at 1.
pub fn Reader.depth(self) -> Size { @open.size }

// The name and attributes are those of the element that `next_child` has just moved to.
pub fn Reader.name(self) -> Str { @open.last() else panic("no element is open") }

pub fn Reader.attribute(self, name: Str) -> Str? { try @attributes.get(name) }

// Moves to the next child of the element that's open at `depth`, or with 0, to the root. If there's
// none, it moves past the end of that element or of the document, and returns false.
pub fn Reader.next_child(edit self, depth: Size) -> Bool {
  var ignored = ""
  while @open.size >= depth {
    if @open.is_empty() { return @open_root() }
    if @next_tag(edit ignored) and @open.size == depth + 1 { return true }
    ignored.clear()
  }

  false
}

// Returns all the text in the innermost element, and moves past its end.
pub fn Reader.inner_text(edit self) -> Text {
  require @depth() > 0

  var text = ""
  depth = @open.size
  while @open.size >= depth { _ = @next_tag(edit text) }
  text
}

// Returns false at the end of the document, if it has had its root.
fn Reader.open_root(edit self) -> Bool {
  @skip_between_elements()
  if @has_root {
    if not @input.is_at_end() { fail @input.error("expected nothing after the root element") }
    return false
  }

  if @input.eat("<!DOCTYPE") {
    @skip_doctype()
    @skip_between_elements()
  }

  @has_root = true
  @open_element()
  true
}

fn Reader.skip_between_elements(edit self) {
  loop {
    @input.skip_while(spaces)
    if not @skip_remark() { return }
  }
}

// Moves past the next tag, and adds what comes before it to `text`. Returns whether it's a start
// tag.
fn Reader.next_tag(edit self, edit text: Text) -> Bool {
  if replace(edit @is_empty_tag, false) {
    _ = @open.pop()
    return false
  }

  loop {
    plain = @input.eat_until_one_of(text_ends)
    if plain.contains("]]>") { fail @input.error("this text has a ]]> outside CDATA") }
    add_lines(edit text, plain)

    if @input.is_at_end() {
      fail @input.error("the file ends before </{@name()}>")
    } else if @input.eat("&") {
      text.push_char(@read_reference())
    } else if @input.eat("</") {
      if @read_name() != @name() { fail @input.error("expected </{@name()}>") }
      @input.skip_while(spaces)
      @require_text(">")
      _ = @open.pop()
      return false
    } else if @input.eat("<![CDATA[") {
      add_lines(edit text, @input.eat_until_text("]]>"))
      @require_text("]]>")
    } else if not @skip_remark() {
      @open_element()
      return true
    }
  }
}

fn Reader.open_element(edit self) {
  @require_text("<")
  name = @read_name()
  @open.push(name)
  @read_attributes()
  @is_empty_tag = @input.eat("/")
  @require_text(">")
}

fn Reader.read_attributes(edit self) {
  if not @attributes.is_empty() { @attributes = Map() }
  while not @input.eat_while(spaces).is_empty()
      and @input.peek() is some(next)
      and starts_name(next) {
    name = @read_name()
    if @attributes.has(name) { fail @input.error("the attribute {name} is repeated") }
    @input.skip_while(spaces)
    @require_text("=")
    @input.skip_while(spaces)
    value = @read_quoted()
    @attributes[name] = value
  }
}

fn Reader.read_quoted(edit self) -> Text {
  quote: Str = if @input.peek_byte() == '\'' { "'" } else { "\"" }
  @require_text(quote)
  var value = ""
  loop {
    value.add(@input.eat_chars_while(char => char is not '<' | '&' and char != Char(quote[0])))
    if not @input.eat("&") { break }
    value.push_char(@read_reference())
  }

  @require_text(quote)
  value
}

// Reads what follows an `&`.
fn Reader.read_reference(edit self) -> Char {
  start = @input.offset()
  char = referent(@input.eat_until(';'))
    else fail @input.error_at(start, "expected a character's name or number after &")
  @require_text(";")
  char
}

fn referent(name: Str) -> Char? {
  match name {
    "lt" => '<'
    "gt" => '>'
    "amp" => '&'
    "apos" => '\''
    "quot" => '"'
    else => {
      number = try name.strip_prefix("#")
      code = try if number.strip_prefix("x") is some(hex) {
        hex.parse_digits(16)
      } else {
        number.parse_digits(10)
      }

      char = try Char.of(try u32.of(code))
      if is_forbidden(char) { none } else { char }
    }
  }
}

// Skips a comment or a processing instruction, and returns whether there was one.
fn Reader.skip_remark(edit self) -> Bool {
  if @input.eat("<!--") {
    _ = @input.eat_until_text("--")
    @require_text("-->")
  } else if @input.eat("<?") {
    if @read_name().equals_no_case_ascii("xml") { fail @input.error("<?xml has to begin the file") }
    if not @input.eat_while(spaces).is_empty() { _ = @input.eat_until_text("?>") }
    @require_text("?>")
  } else {
    return false
  }

  true
}

fn Reader.skip_doctype(edit self) {
  var is_in_brackets = false
  loop {
    _ = @input.eat_until_one_of(doctype_marks)
    if @skip_remark() { continue }
    match @input.next() else fail @input.error("the file ends in its DOCTYPE") {
      '[' => is_in_brackets = true
      ']' => is_in_brackets = false
      '"' => {
        _ = @input.eat_until('"')
        @require_text("\"")
      }
      '\'' => {
        _ = @input.eat_until('\'')
        @require_text("'")
      }
      '>' if not is_in_brackets => return
      else => {}
    }
  }
}

fn Reader.read_name(edit self) -> Str {
  if not (@input.peek() is some(first) and starts_name(first)) {
    fail @input.error("expected a name")
  }

  @input.eat_chars_while(continues_name)
}

fn Reader.require_text(edit self, wanted: Str) {
  if not @input.eat(wanted) { fail @input.error("expected {wanted}") }
}

fn add_lines(edit text: Text, lines: Str) {
  if lines.has('\r') {
    text.add(lines.replace("\r\n", "\n").replace("\r", "\n"))
  } else {
    text.add(lines)
  }
}

fn find_forbidden(text: Str) -> Int? {
  var at = 0
  for char in text.chars {
    if is_forbidden(char) { return at }
    at += char.utf8_size()
  }

  none
}

// These three are from XML 1.0, sections 2.2 and 2.3.
fn is_forbidden(char: Char) -> Bool {
  Int(char) is 0..=8 | 0xb | 0xc | 0xe..=0x1f | 0xfffe | 0xffff
}

fn starts_name(char: Char) -> Bool {
  char is 'a'..='z' | 'A'..='Z' | '_' | ':'
    or Int(char) is 0xc0..=0xd6 | 0xd8..=0xf6 | 0xf8..=0x2ff | 0x370..=0x37d | 0x37f..=0x1fff
    or Int(char) is 0x200c | 0x200d | 0x2070..=0x218f | 0x2c00..=0x2fef | 0x3001..=0xd7ff
    or Int(char) is 0xf900..=0xfdcf | 0xfdf0..=0xfffd | 0x10000..=0xeffff
}

fn continues_name(char: Char) -> Bool {
  starts_name(char)
    or char is '0'..='9' | '-' | '.'
    or Int(char) is 0xb7 | 0x300..=0x36f | 0x203f | 0x2040
}
