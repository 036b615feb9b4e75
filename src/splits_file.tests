import ./times_file

fn with_segment(inside: Str) -> Text {
  "<Run><Segments><Segment>{inside}</Segment></Segments></Run>"
}

test "only the parts that may be needed are picked out, in any order" {
  text = """
    \u{feff}<?xml version="1.0" encoding="UTF-8"?>
    <Run version="1.7.0">
      <Metadata><Run id="" /><Offset>00:00:09</Offset></Metadata>
      <Segments>
        <Segment>
          <SegmentHistory>
            <Time id="1"><GameTime>00:00:08</GameTime><RealTime> 00:00:10 </RealTime></Time>
            <Time id="2"><GameTime>00:00:08</GameTime></Time>
            <Time id="3" /><Time /><Time><RealTime>00:00:01</RealTime></Time>
          </SegmentHistory>
          <SplitTimes>
            <SplitTime name="Personal Best"><RealTime>soon</RealTime><GameTime> sooner </GameTime></SplitTime>
            <SplitTime name="World record"><RealTime>00:00:01</RealTime></SplitTime>
          </SplitTimes>
          <Name>#1: Mines &amp; <![CDATA[<Tower>]]></Name>
        </Segment>
        <!-- <Segment /> -->
        <Segment />
      </Segments>
      <AttemptHistory>
        <Attempt id="1" started="then" ended="now">
          <PauseTime>00:00:03</PauseTime><RealTime> long </RealTime><GameTime>short</GameTime>
        </Attempt>
        <Attempt /><Attempt />
      </AttemptHistory>
      <Offset>-00:00:02</Offset>
      <AutoSplitterSettings><Segments><Segment /></Segments></AutoSplitterSettings>
    </Run>
    """

  first = Entry { id: "1", started: "then", ended: "now", pause: "00:00:03", real_time: "long" }
  blank = Entry { id: "", started: "", ended: "", pause: "" }
  times = Map<Text, Readings>.of_pairs([
    ("1", Readings { real: "00:00:10", game: "00:00:08" }),
    ("2", Readings { game: "00:00:08" }),
    ("3", Readings {}),
  ])
  personal_best = Readings { real: "soon", game: "sooner" }
  expect parse(text) == Run {
    offset: "-00:00:02",
    entries: [first, blank, blank],
    segments: [
      Segment { name: "1. #1: Mines & <Tower>", personal_best, times },
      Segment { name: "2. ", personal_best: Readings {}, times: Map() },
    ],
  }
}

test "a name is cleaned as it is in a plain file" {
  name = each(" Cave\u{a0}", "\u{feff}\u{200b}Cave", "Ca\u{200f}ve", "Ca\tve\u{202e}", "C\u{9b}2J")
  expect parse(with_segment("<Name>{name}</Name>")).segments[0].name
    == "1. {times_file.parse("{name}: 1")[0].name}"
}

test "a file that's cut short anywhere is malformed" {
  text = with_segment(`<Name>Cave</Name><SegmentHistory><Time id="1" /></SegmentHistory>`)
  expect parse(text[..each(0..text.size)]) fails :malformed(_)
}

test "XML is checked even where it's ignored" {
  good = with_segment("")
  text = each(
    good + good,
    good + "x",
    "Cave: 1",
    with_segment("<Icon><a></b></Icon>"),
    with_segment("<Icon>&</Icon>"),
  )
  expect parse(text) fails :malformed(_)
}

test "what's ignored may be nested to any depth" {
  expect parse(with_segment("<a>".repeat(2000) + "</a>".repeat(2000))).segments.size == 1
}

expect parse("<Run />") fails :no_segments
expect parse("<Run><Segments /></Run>") fails :no_segments

test "an id can't be repeated, even by an empty time or one with no attempt" {
  attempts =
    `<AttemptHistory><Attempt id="4" /><Attempt id="5" /><Attempt id="4" /></AttemptHistory>`
  expect parse("<Run>{attempts}<Segments><Segment /></Segments></Run>") fails :repeated_attempt("4")

  history = `<SegmentHistory><Time id="-1" /><Time id="-1" /></SegmentHistory>`
  expect parse(with_segment("{history}<Name>Cave</Name>")) fails :repeated_time("1. Cave", "-1")
}
