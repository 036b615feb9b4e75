test clean {
  " Cave\u{a0}"          => "Cave"
  "\u{feff}\u{200b}Cave" => "Cave"
  "Ca\u{200f}ve"         => "Cave"
  "Ca\tve\u{202e}"       => "Ca\u{fffd}ve\u{fffd}"
  "\u{1b}[2J"            => "\u{fffd}[2J"
}

test "text that could send escapes to the terminal isn't a name" {
  expect Name.of(Text(each("\u{1b}[2J", "C\u{9b}2J", "A\rB", "A\u{202e}"))) is none
}

test "any text can be cleaned, and then has no escapes" (written: Text) {
  expect not clean(written).has(0x1b)
}
