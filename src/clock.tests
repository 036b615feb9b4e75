fn frames(text: Str, fps: FrameRate) -> Frames? { (try Given.read(text)).in_frames(fps) }

test frames {
  "33000", 30               => 33000
  "9:10", 60                => 33000
  "90:00", 60               => 324_000
  "1:02:03.5", 60           => 223_410
  "0:04:05.5", 59.94        => 14715
  "0:00.025", 60            => 2
  "0:00.0249999", 60        => 1
  "0:00.0000001", 5_000_000 => 1
}

test "a clock time has to be laid out exactly" {
  text = each(
    "",
    "1.5",
    ":10",
    "1:",
    "1:5",
    "1:005",
    "1:60",
    "1:60:00",
    "1:5:00",
    "1:00:00:00",
    "-1:00",
    "+1:00",
    "1:+1",
    "1:00.",
    "1:00.12345678",
    "1:00.00000000",
    "1:00.-1",
    "1:00.1.1",
    "1.00:00:00",
    " 1:00",
    "1:00.é",
  )

  expect Given.read(text) is none
}

test "a time that's too large has no frames" {
  expect frames("256204778:48:05.4775807", 60) == 55_340_232_221_129
  expect frames("256204778:48:05.4775808", 60) is none
  expect frames("{Int.max_value()}:00:00", 60) is none
  expect frames("1000:00:00", 9_000_000_000_000) is none
}

test "halves go up on both sides of 0" {
  half = second / 100
  expect nearest_frame(half, 50) == 1 and nearest_frame(half - 1, 50) == 0
  expect nearest_frame(-half, 50) == 0 and nearest_frame(-half - 1, 50) == -1
}

test "a clock time is read back as it's printed" (ticks: u32, hours: u8) {
  given = Given.on_clock(second / 10_000_000 * ticks + second * 3600 * hours)
  expect Given.read("{given}") == given
}

test "a time in a file may have a sign, days and a fraction" {
  expect parse_span("00:01:30") == 90 * second
  expect parse_span("-00:00:02.5") == -5 * second / 2
  expect parse_span("1.03:46:40") == 100_000 * second
  expect parse_span("-1.03:46:40.0040000") == -100_000 * second - second / 250
  expect parse_span("27:46:40") == 100_000 * second
  expect parse_span("00:00:00.000000000000000001000") == 1
  expect parse_span("10675199.02:48:05.4775807") == longest
}

test "a time in a file has to be laid out exactly, and fit" {
  text = each(
    "",
    "30",
    "01:30",
    "0:01:30",
    "100:01:30",
    "00:60:00",
    "00:00:60",
    "00:00:3x",
    "00:00:30.",
    "00:00:30,5",
    "+00:00:30",
    "--00:00:30",
    "-",
    ".00:00:30",
    "1.1.00:00:30",
    "1.-1:00:30",
    "1:00:00:30",
    "1.00:30",
    "é0:00:30",
    "00:00.1:30",
    "00:00:00.0000000000000000001",
    "10675199.02:48:05.4775808",
    "-10675200.00:00:00",
    "{Int.max_value()}.00:00:00",
    "99999999999999999999.00:00:00",
  )
  expect parse_span(text) is none
}

test "a date has its month first, and counts leap days" {
  expect parse_date("01/02/1970 03:04:05") == (86_400 + 3 * 3600 + 4 * 60 + 5) * second
  expect parse_date("03/01/2028 00:00:00") == 1_835_481_600 * second
  expect parse_date("02/29/2028 23:59:59") == 1_835_481_599 * second
}

test "a date has to be laid out exactly, and exist" {
  text = each(
    "31/12/2026 00:00:00",
    "02/29/2027 00:00:00",
    "00/01/2027 00:00:00",
    "01/01/2027 24:00:00",
    "01/01/2027 00:00:60",
    "01/01/27 00:00:00",
    "01/01/20270 00:00:00",
    "01/01/2027",
    "2027-01-01 00:00:00",
    "01/01/2027 01:00:00 PM",
    "+1/01/2027 00:00:00",
  )
  expect parse_date(text) is none
}
