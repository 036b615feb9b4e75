import server/scenarios { CommandResult, run_command }
import ./end_to_end/helpers {
  expected_date, expected_time, refusal, run_livesplit, unbeatable, with_tool,
}
import ./end_to_end/samples {
  added_split, bad_game_time, bad_time, credits, deleted_times, late_game_time, late_timer,
  load_split, loads, loads_one_run, loads_skips, no_best, no_game_best, no_game_times,
  offset_too_slow, one_run, patchy_game_time, resets, skips, slump, whole_file,
}

test "a file is read as LiveSplit writes it" with scenarios {
  stdout = """
    Attempts: 7. Finishes: 16. Failures: 2. Target: 25800 (7:10.000).

    Continue if the run's total frames are at or under the cutoff. Otherwise reset.

    Checkpoint          Cutoff     Timer  Behind best
    1. Forest             5669  1:34.483         +269
    2. Mines & Tower     14999  4:09.983         +599
    3. Dragon (finish)   25799  7:09.983         +599

    Expected play: 0.74 hours (160507.1 frames), over 9.5 attempts.
    Practice: 3. Dragon. If 1 try in 10 there became your best time,
    expected play would fall to 0.57 hours (122403.8 frames).

    """

  with_tool(() => {
    expect run_livesplit("\u{feff}{whole_file}", "--restart 0:15") == CommandResult { stdout }
  })
}

test "a stay allows for the offset, pauses and timers left running" with scenarios {
  stdout = """
    Attempts: 11. Finishes: 11. Failures: 4. Target: 2880 (0:48.000).

    Continue if the run's total frames are at or under the cutoff. Otherwise reset.

    Checkpoint        Cutoff     Timer  Behind best
    1. Cave             1319  0:21.983         +179
    2. Boss (finish)    2879  0:47.983         +179

    Expected play: 0.08 hours (17597.5 frames), over 8.3 attempts.
    Practice: 2. Boss. If 1 try in 10 there became your best time,
    expected play would fall to 0.06 hours (12637.1 frames).

    """

  with_tool(() => {
    expect run_livesplit(resets, "--restart 0:03") == CommandResult { stdout }
  })
}

test "a LiveSplit file may have skipped splits, stray times and any names" with scenarios {
  stdout = """
    Attempts: 6. Finishes: 15. Failures: 0. Target: 5880 (1:38.000).

    Continue if the run's total frames are at or under the cutoff. Otherwise reset.

    Checkpoint        Cutoff     Timer  Behind best
    1. #1 Boss           659  0:10.983         +119
    2. Act 2: Boss      1799  0:29.983         +179
    3. Boss             3599  0:59.983         +239
    4. Boss (finish)    5879  1:37.983         +239

    Expected play: 0.10 hours (21870.0 frames), over 7.5 attempts.
    Practice: 4. Boss. If 1 try in 10 there became your best time,
    expected play would fall to 0.09 hours (19849.1 frames).

    """

  with_tool(() => {
    expect run_command("- --livesplit --restart 120 --target 1:38", input: skips)
      == CommandResult { stdout }
  })
}

test "repeating a personal best only ties it" with scenarios {
  with_tool(() => {
    expect run_livesplit(one_run, "--restart 0") == CommandResult {
      exit_code: 1,
      stdout: "Attempts: 1. Finishes: 3. Failures: 0. Target: 1802 (0:30.033).\n\n"
        + unbeatable("1802: the best times only tie it").stdout,
    }

    fps = each("0.5", "24", "29.97", "59.94", "60.0988", "1000", "12345.678901")
    expect run_livesplit(one_run, "--restart 0 --fps {fps}").stdout.ends_with("only tie it.\n")
  })
}

test "the Personal Best is only needed if there's no --target" with scenarios {
  (best, message) = each(
    ("", "the last section has no Personal Best, so give a --target"),
    ("-00:00:01", `section "3. C": the Personal Best is negative or too large, so give a --target`),
    ("soon", `section "3. C", Personal Best: ` + "{expected_time} soon"),
  )

  with_tool(() => {
    file = one_run.replace("00:00:30.0250000", best)
    expect run_livesplit(file, "--restart 0") == refusal(message)
    expect run_livesplit(file, "--restart 0 --target 1803").exit_code == 0
  })
}

test "a bad LiveSplit file is refused, with the place that's at fault" with scenarios {
  (file, message) = each<(Text, Text)>(
    (no_best, "the last section has no Personal Best, so give a --target"),
    (bad_time, `section "2. Boss", attempt 2: ` + "{expected_time} 00:00:3x"),
    (
      bad_time.replace("00:00:3x", "10675200.00:00:00"),
      `section "2. Boss", attempt 2: ` + "{expected_time} 10675200.00:00:00",
    ),
    (bad_time.replace(`Attempt id="2"`, `Attempt id="1"`), "two attempts have the id 1"),
    (bad_time.replace(`Time id="2"`, `Time id="1"`), `section "1. Cave": two times have the id 1`),
    (resets.replace("-00:00:02", "2"), "the run's Offset: {expected_time} 2"),
    (one_run.replace("<Offset>00:00:00", "<Offset>x"), "the run's Offset: {expected_time} x"),
    (resets.replace("00:05:00<", "5<"), "attempt 5, PauseTime: {expected_time} 5"),
    (resets.replace("12/31/2026 23:58:40", "later"), "attempt 3: {expected_date} later"),
    (resets.replace("12/31/2026 23:58:55", "soon"), "attempt 4: {expected_date} soon"),
    ("<Run />", "there are no segments"),
    ("<Run>", "the XML is malformed: the file ends before </Run>, on line 1, column 6"),
  )

  with_tool(() => {
    expect run_livesplit(file, "--restart 0:10") == refusal(message)
  })
}

test "times are refused if their frames don't fit" with scenarios {
  with_tool(() => {
    file = one_run.replace("00:00:10.0110000", "20.00:00:00")
    expect run_livesplit(file, "--restart 0 --fps 9000000000000") == refusal(
      `section "3. C", attempt 1: ` + "the times add up to more than {Int.max_value()} frames"
    )
  })
}

test "a time or date that isn't needed may be anything" with scenarios {
  (file, before, after) = each<(Str, Str, Str)>(
    (resets, "12/31/2026 23:56:52", "a finished attempt's date"),
    (resets, "00:00:50", "an attempt's own time"),
    (
      resets,
      `<Attempt id="8" />`,
      `<Attempt id="8" started="x"><PauseTime>x</PauseTime></Attempt>`,
    ),
    (resets, `<Attempt id="8" />`, `<Attempt id="8" started="" ended="01/02/2027 12:12:50" />`),
    (one_run, "00:00:20.0140000", "an earlier section's Personal Best"),
    (skips, "00:00:04", "no attempt's time"),
    (whole_file, "00:01:23.7000000", "game time"),
  )

  with_tool(() => {
    expect file.contains(before)
    expect run_livesplit(file.replace(before, after), "--restart 0")
      == run_livesplit(file, "--restart 0")
  })
}

test "--last drops the earlier attempts, but not the Personal Best" with scenarios {
  expected = CommandResult {
    exit_code: 1,
    stdout: "Attempts: 2. Finishes: 3. Failures: 1. Target: 2700 (1:30.000).\n\n"
      + unbeatable("2700: 3. Boss has never been finished").stdout,
  }

  with_tool(() => {
    options = "--restart 0:10 --fps 30 --last 2"
    expect run_livesplit(slump, options) == expected
    expect run_livesplit(slump.replace("00:00:42", "dropped"), options) == expected
    expect run_livesplit(slump.replace(`Attempt id="2"`, `Attempt id="1"`), options)
      == refusal("two attempts have the id 1")
  })
}

test "--last goes by the file's order, and keeps all if there are fewer" with scenarios {
  with_tool(() => {
    renumbered = slump.replace(`id="1"`, `id="9"`)
    expect run_livesplit(renumbered, "--restart 0 --last 3")
      == run_livesplit(slump, "--restart 0 --last 3")
    expect run_livesplit(slump, "--restart 0 --last {each(4, 5, Int.max_value())}")
      == run_livesplit(slump, "--restart 0")
  })
}

test "--game-time takes the finishes and the Personal Best from the game's clock" with scenarios {
  stdout = """
    Attempts: 6. Finishes: 12. Failures: 2. Target: 21810 (6:03.500, game time).

    Continue if the run's total frames are at or under the cutoff. Otherwise reset.

    Checkpoint          Cutoff     Timer  Behind best
    1. Forest             5534  1:32.233         +134
    2. Mines             14519  4:01.983         +164
    3. Dragon (finish)   21809  6:03.483         +164

    Expected play: 0.44 hours (95805.0 frames), over 6.9 attempts.
    Practice: 2. Mines. If 1 try in 10 there became your best time,
    expected play would fall to 0.39 hours (84252.8 frames).

    """

  with_tool(() => {
    expect run_livesplit(loads, "--game-time --restart 0:15") == CommandResult { stdout }
  })
}

test "without --game-time, the game times make no difference" with scenarios {
  stdout = """
    Attempts: 6. Finishes: 12. Failures: 2. Target: 23430 (6:30.500).

    Continue if the run's total frames are at or under the cutoff. Otherwise reset.

    Checkpoint          Cutoff     Timer  Behind best
    1. Forest             5999  1:39.983         +269
    2. Mines             15839  4:23.983         +629
    3. Dragon (finish)   23429  6:30.483         +629

    Expected play: 0.18 hours (38856.3 frames), over 2.2 attempts.
    Practice: 3. Dragon. If 1 try in 10 there became your best time,
    expected play would fall to 0.17 hours (36980.6 frames).

    """

  file = each<Text>(
    loads,
    loads.replace("<GameTime>", "<GameTime>x"),
    loads.replace("GameTime", "Other"),
  )
  with_tool(() => {
    expect run_livesplit(file, "--restart 0:15") == CommandResult { stdout }
  })
}

test "repeating a personal best only ties it in game time" with scenarios {
  with_tool(() => {
    expect run_livesplit(loads_one_run, "--game-time --restart 0:10 --fps 59.94") == CommandResult {
      exit_code: 1,
      stdout: "Attempts: 1. Finishes: 3. Failures: 0. Target: 10789 (2:59.997, game time).\n\n"
        + unbeatable("10789: the best times only tie it").stdout,
    }
  })
}

test "a time with no game time is a skipped split" with scenarios {
  stdout = """
    Attempts: 4. Finishes: 8. Failures: 0. Target: 13560 (3:46.000, game time).

    Continue if the run's total frames are at or under the cutoff. Otherwise reset.

    Checkpoint          Cutoff     Timer  Behind best
    1. Forest             3689  1:01.483          +89
    2. Mines              9209  2:33.483         +179
    3. Dragon (finish)   13559  3:45.983         +179

    Expected play: 0.15 hours (32090.0 frames), over 3.0 attempts.
    Practice: 3. Dragon. If 1 try in 10 there became your best time,
    expected play would fall to 0.13 hours (29100.0 frames).

    """

  with_tool(() => {
    expect run_livesplit(loads_skips, "--game-time --restart 600 --target 3:46 --last 4")
      == CommandResult { stdout }
  })
}

test "--game-time is refused if a game time that it needs is missing or bad" with scenarios {
  no_times = "no kept attempt has a game time, so leave out --game-time"
  in_mines = `section "2. Mines", attempt 2: ` + expected_time
  (file, options, message) = each<(Text, Text, Text)>(
    (no_game_best, "", "the last section's Personal Best has no game time, so give a --target"),
    (no_game_times, "--target 2:40", no_times),
    (no_game_times, "", no_times),
    (loads.replace(`Attempt id="6"`, `Attempt id="7"`), "--last 1", no_times),
    (loads.replace("AttemptHistory", "Other"), "", no_times),
    (bad_game_time, "", "{in_mines} 1m34s"),
    (bad_game_time.replace("1m34s", "10675200.00:00:00"), "", "{in_mines} 10675200.00:00:00"),
    (
      loads.replace("00:06:03.5000000", "soon"),
      "",
      `section "3. Dragon", Personal Best: ` + "{expected_time} soon",
    ),
  )

  with_tool(() => {
    expect run_livesplit(file, "--game-time --restart 0:15 {options}") == refusal(message)
  })
}

// Attempt 1 finishes. Attempt 2 has the given times, and ends when the timer shows `timer`.
fn with_attempt(cave: Str, boss: Str, timer: Str) -> Text {
  """
    <Run>
      <AttemptHistory>
        <Attempt id="1" /><Attempt id="2" started="01/05/2027 00:00:00" ended="01/05/2027 {timer}" />
      </AttemptHistory>
      <Segments>{segment("Cave", cave)}{segment("Boss", boss)}</Segments>
    </Run>
    """
}

fn segment(name: Str, second_time: Str) -> Text {
  """
    <Segment><Name>{name}</Name><SegmentHistory>
      <Time id="1">{both_clocks("00:00:30", "00:00:20")}</Time><Time id="2">{second_time}</Time>
    </SegmentHistory></Segment>
    """
}

fn real_only(time: Str) -> Text { "<RealTime>{time}</RealTime>" }
fn game_only(time: Str) -> Text { "<GameTime>{time}</GameTime>" }
fn both_clocks(real: Str, game: Str) -> Text { real_only(real) + game_only(game) }

test "with --game-time, resets still go by the real clock" with scenarios {
  split = both_clocks("00:00:40", "00:00:25")
  (file, cave_tries, boss_tries) = each<(Text, Str, Str)>(
    // Cave's 15 seconds of loading are no part of the stay in Boss.
    (with_attempt(split, "", "00:00:44"), "20 25", "20"),
    (with_attempt(split, "", "00:00:45"), "20 25", "20 x5"),
    // The cap is the slowest finish in game time.
    (with_attempt(split, "", "00:01:05"), "20 25", "20 x20"),
    // A split with no game time still shows how far the attempt got.
    (with_attempt(real_only("00:00:40"), "", "00:00:44"), "20", "20"),
    (with_attempt(real_only("00:00:40"), "", "00:00:47"), "20", "20 x7"),
    (with_attempt(split, real_only("00:00:40"), "00:09:00"), "20 25", "20"),
    // If its last split has no real time, the stay isn't known.
    (with_attempt(game_only("00:00:25"), "", "00:00:47"), "20 25", "20"),
    (with_attempt(split, game_only("00:00:22"), "00:01:20"), "20 25", "20 22"),
  )

  with_tool(() => {
    options = "--target 50 --restart 3 --fps 1"
    advice = run_livesplit(file, "--game-time {options}").stdout.cut_text("\n\n").1
    plain = run_command("- {options}", input: "1. Cave: {cave_tries}\n2. Boss: {boss_tries}")
    expect plain.exit_code == 0 and advice == plain.stdout
  })
}

test "with --game-time, a real time is only needed for a stay" with scenarios {
  options = "--game-time --restart 0:15"
  with_tool(() => {
    // These are from a finished attempt, one with no dates, and the Personal Best.
    unneeded = each("00:02:40", "00:02:09", "00:01:41.2500000", "00:06:30.5000000")
    expect loads.contains(real_only(unneeded))
    expect run_livesplit(loads.replace(real_only(unneeded), real_only("x")), options)
      == run_livesplit(loads, options)
    expect run_livesplit(loads.replace("00:02:38", "x"), options)
      == refusal(`section "2. Mines", attempt 4: ` + "{expected_time} x")
  })
}

test "a game time that isn't needed may be anything" with scenarios {
  (time, options) = each(
    ("00:01:30.5000000", "--last 5"),
    ("00:06:03.5000000", "--target 6:04"),
    ("00:04:01.5000000", ""),
  )
  with_tool(() => {
    all = "--game-time --restart 0:15 {options}"
    result = run_livesplit(loads.replace(game_only(time), game_only("x")), all)
    expect loads.contains(game_only(time)) and result.exit_code == 0
    expect result == run_livesplit(loads, all)
  })
}

const readme: Str = embed "../README.md"
const castle: Str = embed "../examples/castle.lss"

test "README's example of giving up runs as it says" with scenarios {
  with_tool(() => {
    printed = run_livesplit(castle, "--restart 0:15").stdout
    shown = readme.replace("\n    ", "\n")
    expect shown.contains("examples/castle.lss --livesplit --restart 0:15\n{printed}\n")

    sooner = run_livesplit(castle.replace("20:14:08", "20:13:40"), "--restart 0:15").stdout
    expect sooner.contains("Failures: 0.") and sooner.contains("Expected play: 0.33 hours")
  })
}

test "README's example of game time runs as it says" with scenarios {
  with_tool(() => {
    options = "--game-time --restart 0:15"
    printed = run_livesplit(castle, options).stdout
    shown = readme.replace("\n    ", "\n")
    expect shown.contains("examples/castle.lss --livesplit {options}\n{printed}\n")
  })
}

test "skipping a split and then resetting fails the skipped section" with scenarios {
  // Attempt 2 skips Cave's split, which leaves an empty time, and is reset after 9 seconds.
  file = with_attempt("", "", "00:00:09")
  options = "--target 99 --restart 3 --fps 1"
  (flag, finish) = each(("", 30), ("--game-time", 20))
  with_tool(() => {
    advice = run_livesplit(file, "{options} {flag}").stdout.cut_text("\n\n").1
    plain = run_command("- {options}", input: "1. Cave: {finish} x9\n2. Boss: {finish}")
    expect plain.exit_code == 0 and advice == plain.stdout
  })
}

test "attempts from before game time was set up add no failures" with scenarios {
  stdout = """
    Attempts: 13. Finishes: 5. Failures: 2. Target: 7260 (2:01.000, game time).

    Continue if the run's total frames are at or under the cutoff. Otherwise reset.

    Checkpoint         Cutoff     Timer  Behind best
    1. Forest            3659  1:00.983          +59
    2. Mines (finish)    7259  2:00.983          +59

    Expected play: 0.05 hours (10800.0 frames), over 2.0 attempts.
    Practice: 2. Mines. If 1 try in 10 there became your best time,
    expected play would fall to 0.05 hours (10371.4 frames).

    """

  with_tool(() => {
    expect run_livesplit(late_game_time, "--game-time --restart 0 --target 2:01")
      == CommandResult { stdout }
  })
}

test "attempts from before a split was added add no failures beside it" with scenarios {
  stdout = """
    Attempts: 11. Finishes: 12. Failures: 4. Target: 10860 (3:01.000).

    Continue if the run's total frames are at or under the cutoff. Otherwise reset.

    Checkpoint         Cutoff     Timer  Behind best
    1. Forest            3659  1:00.983          +59
    2. Mines             7259  2:00.983          +59
    3. Tower (finish)   10859  3:00.983          +59

    Expected play: 0.08 hours (17900.0 frames), over 2.5 attempts.
    Practice: 2. Mines. If 1 try in 10 there became your best time,
    expected play would fall to 0.08 hours (17189.1 frames).

    """

  with_tool(() => {
    expect run_livesplit(added_split, "--restart 0 --target 3:01") == CommandResult { stdout }
  })
}

test "a failure goes by the nearest kept attempt that passed its section" with scenarios {
  stdout = """
    Attempts: 9. Finishes: 5. Failures: 4. Target: 7200 (2:00.000, game time).

    Continue if the run's total frames are at or under the cutoff. Otherwise reset.

    Checkpoint         Cutoff     Timer  Behind best
    1. Forest            3599  0:59.983          +59
    2. Mines (finish)    7199  1:59.983          +59

    Expected play: 0.36 hours (77760.0 frames), over 20.0 attempts.
    Practice: 1. Forest. If 1 try in 10 there became your best time,
    expected play would fall to 0.27 hours (59245.7 frames).

    """

  with_tool(() => {
    expect run_livesplit(patchy_game_time, "--game-time --restart 0:10 --target 2:00 --last 9")
      == CommandResult { stdout }
  })
}

test "deleting a time adds no failure" with scenarios {
  stdout = """
    Attempts: 4. Finishes: 8. Failures: 0. Target: 10860 (3:01.000).

    Continue if the run's total frames are at or under the cutoff. Otherwise reset.

    Checkpoint         Cutoff     Timer  Behind best
    1. Forest            3659  1:00.983          +59
    2. Mines             7259  2:00.983          +59
    3. Tower (finish)   10859  3:00.983          +59

    Expected play: 0.05 hours (10800.0 frames), over 1.0 attempts.
    Practice: no section would save any time.

    """

  with_tool(() => {
    expect run_livesplit(deleted_times, "--restart 0 --target 3:01") == CommandResult { stdout }
  })
}

test "an empty Time or RealTime doesn't spare an attempt its failure" with scenarios {
  (forest, some(rest)) = deleted_times.cut_text("</SegmentHistory>") else panic("it has times")
  file = each<Text>(
    // Attempt 3 skipped Forest's split, and then stayed a minute in Tower.
    forest + `<Time id="3" /></SegmentHistory>` + rest,
    // Attempt 4 didn't finish the run, so its deleted last time looks like failing Tower.
    deleted_times.replace(real_only("00:02:00"), real_only(" ")),
    deleted_times.replace(real_only("00:02:00"), game_only("00:02:00")),
  )

  with_tool(() => {
    expect run_livesplit(file, "--restart 0 --target 3:01").stdout
      .starts_with("Attempts: 4. Finishes: 8. Failures: 1.")
  })
}

test "the dates aren't needed of an attempt that finished, or has a deleted time" with scenarios {
  date = each("01/01/2027 00:04:31", "01/01/2027 00:07:46")
  with_tool(() => {
    options = "--restart 0 --target 3:01"
    expect deleted_times.contains(date)
    expect run_livesplit(deleted_times.replace(date, "x"), options)
      == run_livesplit(deleted_times, options)
  })
}

test "a positive Offset isn't play, but the cutoffs have it in" with scenarios {
  stdout = """
    Attempts: 5. Finishes: 8. Failures: 0. Target: 14460 (4:01.000).

    Continue if the run's total frames are at or under the cutoff. Otherwise reset.

    Checkpoint         Cutoff     Timer  Behind best
    1. Forest           10859  3:00.983          +59
    2. Mines (finish)   14459  4:00.983         +659

    Expected play: 0.04 hours (8450.0 frames), over 1.3 attempts.
    Practice: 1. Forest. If 1 try in 10 there became your best time,
    expected play would fall to 0.04 hours (8269.4 frames).

    """

  with_tool(() => {
    expect run_livesplit(late_timer, "--restart 0 --target 4:01") == CommandResult { stdout }
  })
}

test "the sum of best that's reported has the Offset in" with scenarios {
  stdout = """
    Attempts: 3. Finishes: 4. Failures: 0. Target: 8400 (2:20.000).

    The recorded sections can't beat the target of 8400: the best times add up to 8940.

    """

  with_tool(() => {
    expect run_livesplit(offset_too_slow, "--restart 0 --target 2:20")
      == CommandResult { exit_code: 1, stdout }
  })
}

test "with an Offset, a tie is on the timer, and a target that it starts past is unbeatable"
    with scenarios {
  (target, why) = each(
    (8940, "only tie it"),
    (7140, "add up to 8940"),
    (1800, "add up to 8940"),
    (0, "add up to 8940"),
  )

  with_tool(() => {
    result = run_livesplit(offset_too_slow, "--restart 0 --target {target}")
    expect result.exit_code == 1
    expect result.stdout.ends_with(unbeatable("{target}: the best times {why}").stdout)
    expect run_livesplit(offset_too_slow, "--restart 0 --target 8941").exit_code == 0
  })
}

test "an Offset is refused only if its own frames don't fit" with scenarios {
  options = "--restart 0 --target 0 --fps 9000000000000"
  with_tool(() => {
    // The Offset fits, and so does the play, but their sum doesn't.
    file = offset_too_slow.replace("00:00:30", "11.20:40:00").replace("00:01:3", "11.20:41:0")
    expect run_livesplit(file, options).stdout.ends_with("add up to 9224271000000000000.\n")
    expect run_livesplit(file.replace("11.20:40:00", "11.20:40:30"), options)
      == refusal("the run's Offset is more than {Int.max_value()} frames")
  })
}

test "a split around a load is left out, and doesn't make the target unbeatable" with scenarios {
  stdout = """
    Attempts: 3. Finishes: 5. Failures: 0. Target: 7200 (2:00.000, game time).

    Continue if the run's total frames are at or under the cutoff. Otherwise reset.

    Checkpoint         Cutoff     Timer  Behind best
    1. Forest            3599  0:59.983         +299
    3. Tower (finish)    7199  1:59.983         +299

    Expected play: 0.13 hours (29040.0 frames), over 6.0 attempts.
    Practice: 1. Forest. If 1 try in 10 there became your best time,
    expected play would fall to 0.12 hours (25380.0 frames).

    """

  with_tool(() => {
    expect run_livesplit(load_split, "--game-time --restart 0") == CommandResult { stdout }
  })
}

test "if the last section is left out, the one before it is the finish" with scenarios {
  stdout = """
    Attempts: 7. Finishes: 7. Failures: 4. Target: 12600 (3:30.000, game time).

    Continue if the run's total frames are at or under the cutoff. Otherwise reset.

    Checkpoint         Cutoff     Timer  Behind best
    1. Forest            5459  1:30.983         +119
    2. Mines             9059  2:30.983         +119
    3. Tower (finish)   12599  3:29.983         +119

    Expected play: 0.37 hours (79630.7 frames), over 15.0 attempts.
    Practice: 2. Mines. If 1 try in 10 there became your best time,
    expected play would fall to 0.31 hours (67482.2 frames).

    """

  with_tool(() => {
    expect run_livesplit(credits, "--game-time --restart 0:15") == CommandResult { stdout }
  })
}
