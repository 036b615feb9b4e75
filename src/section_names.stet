// A section's name is cleaned once, as it's read from either kind of file. After that its type says
// that it's safe to print as it is.
import printf
import unicode

pub type Name = Text where not it.chars.any(char => char.is_unsafe_to_print())

// A table leaves out direction marks, so the rest of the advice has to as well.
pub fn clean(written: Str) -> Name {
  name = without(skip_unseen(written), char => char is '\u{200e}' | '\u{200f}' | '\u{61c}')
  printf.replace_control_chars(name)
}

// Two names look the same if this gives the same for both.
pub fn as_seen(name: Name) -> Text { without(name, unicode.is_default_ignorable) }

// Whether it has lost a control character, or bytes that weren't UTF-8.
pub fn is_garbled(name: Name) -> Bool { name.contains("\u{fffd}") }

// Skips spaces and invisible characters at the start, such as a byte-order mark.
pub fn skip_unseen(text: Str) -> Str {
  unicode.split_prefix_where(text, char => char.is_space() or unicode.is_default_ignorable(char)).1
}

fn without(name: Str, is_left_out: fn(Char) -> Bool) -> Text {
  unicode.trim(unicode.split_where(name, is_left_out).join(""))
}
