import ./section_names

test "a timer shows the nearest millisecond" {
  expect timer(1, 60) == "0:00.017" and timer(2, 60) == "0:00.033"
  expect timer(215_999, 60) == "59:59.983" and timer(216_000, 60) == "1:00:00.000"
  expect timer(5994, 59.94) == "1:40.000"
  expect timer(3600, 60.0001) == "1:00.000"
}

test "rounding carries into the whole part" {
  expect decimal(Exact.ratio(1995, 1000), 2) == "2.00"
  expect decimal(Exact.ratio(1, 20), 2) == "0.05"
}

test "an hour is 3600 seconds at the game's rate" {
  expect play_time(Exact.ratio(162_000, 1), 30) == "1.50 hours (162000.0 frames)"
}

test "a name can't send escapes to the terminal" {
  expect not unbeatable(:never_finished(section_names.clean("\u{1b}[2J")), 9).has(0x1b)
}
