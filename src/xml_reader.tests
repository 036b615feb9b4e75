fn root_text(document: Str) -> Text {
  var reader = Reader(document)
  var text = ""
  while reader.next_child(0) { text += reader.inner_text() }
  text
}

const everything = """
  <?xml version="1.0" encoding='UTF-8' ?><!-- a - b --><?style x?>
  <!DOCTYPE a SYSTEM "a>[" [<!-- ' ] --><!ELEMENT a ANY>]>
  <a x:é-1 = '">&lt;'>1&amp;&#65;&#x1F600;<![CDATA[<&]]]><b/><!----><?c?><d >2]]</d ></a>
  """

test "text is decoded, and all other markup is left out" {
  expect root_text("\u{feff}{everything}\n<!-- end -->") == "1&A😀<&]2]]"
  expect root_text("<a>1\r\n2\r3&#13;&lt;&gt;&apos;&quot;</a>") == "1\n2\n3\r<>'\""
}

test "children are visited in order, and what's inside them is passed over" {
  var reader = Reader(`<a><b id="1"><x id="2"><y /></x></b>text<c /><d id='&lt;3' /></a>`)
  var seen = List<Text>()
  expect reader.next_child(0)
  while reader.next_child(1) {
    seen.push("{reader.name()} {reader.attribute("id") else "-"}")
  }

  expect seen == ["b 1", "c -", "d <3"] and reader.depth() == 0
}

test "a document that's cut short anywhere is refused" {
  expect root_text(everything.first_chars(each(0..everything.char_count()))) fails scan.ParseError {
    ..,
  }
}

test "each kind of malformed XML is refused" {
  document = each(
    "<a></b>",
    "<a><b></a></b>",
    "</a>",
    "<a/><a/>",
    "<a/>x",
    "x<a/>",
    "<1/>",
    "< a/>",
    "<a/ >",
    "<a×/>",
    "<a b/>",
    "<a b=1/>",
    "<a b='1'c='2'/>",
    "<a b='1' b='2'/>",
    "<a b='<'/>",
    "<a b='&'/>",
    `<a b='1"/>`,
    "<a>&</a>",
    "<a>&nbsp;</a>",
    "<a>&#0;</a>",
    "<a>&#xd800;</a>",
    "<a>&#x110000;</a>",
    "<a>&#X41;</a>",
    "<a>&#;</a>",
    "<a>]]></a>",
    "<a>\u{1b}</a>",
    "<a>\u{ffff}</a>",
    "<a><!-- -- --></a>",
    "<![CDATA[]]><a/>",
    "<a><!DOCTYPE a></a>",
    "<?xml?><a/>",
    "<?xml ?><a/>",
    " <?xml version='1.0'?><a/>",
    "<a><?b'?></a>",
  )

  expect root_text(document) fails scan.ParseError { .. }
}

test "a refusal says where the fault is" {
  expect root_text("<a>\n  <b>\n</a>") fails scan.ParseError {
    message: "expected </b>",
    line: 3,
    ..,
  }
}
