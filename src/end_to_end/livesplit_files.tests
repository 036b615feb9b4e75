// Reading a LiveSplit file: its Personal Best, which attempts are kept, and what's refused.
import server/scenarios { CommandResult, run_command }
import ./helpers { expected_date, expected_time, refusal, run_livesplit, unbeatable, with_tool }
import ./samples { bad_time, no_best, one_run, resets, skips, slump, whole_file }

test "a file is read as LiveSplit writes it" with scenarios {
  stdout = """
    Attempts: 7. Finishes: 16. Failures: 2. Target: 25800 (7:10.000).

    Continue if the run's total frames are at or under the cutoff. Otherwise reset.

    Checkpoint          Cutoff     Timer  Behind best
    1. Forest             5669  1:34.483         +269
    2. Mines & Tower     14999  4:09.983         +599
    3. Dragon (finish)   25799  7:09.983         +599

    Expected play: 0.74 hours (160507.1 frames), over 9.5 attempts.
    Practice: 3. Dragon. If 1 try in 10 there became your best time,
    expected play would fall to 0.57 hours (122403.8 frames).

    """

  with_tool(() => {
    expect run_livesplit("\u{feff}{whole_file}", "--restart 0:15") == CommandResult { stdout }
  })
}

test "a LiveSplit file may have skipped splits, stray times and any names" with scenarios {
  stdout = """
    Attempts: 6. Finishes: 15. Failures: 0. Target: 5880 (1:38.000).

    Continue if the run's total frames are at or under the cutoff. Otherwise reset.

    Checkpoint        Cutoff     Timer  Behind best
    1. #1 Boss           659  0:10.983         +119
    2. Act 2: Boss      1799  0:29.983         +179
    3. Boss             3599  0:59.983         +239
    4. Boss (finish)    5879  1:37.983         +239

    Expected play: 0.10 hours (21870.0 frames), over 7.5 attempts.
    Practice: 4. Boss. If 1 try in 10 there became your best time,
    expected play would fall to 0.09 hours (19849.1 frames).

    """

  with_tool(() => {
    expect run_command("- --livesplit --restart 120 --target 1:38", input: skips)
      == CommandResult { stdout }
  })
}

test "repeating a personal best only ties it" with scenarios {
  with_tool(() => {
    expect run_livesplit(one_run, "--restart 0") == CommandResult {
      exit_code: 1,
      stdout: "Attempts: 1. Finishes: 3. Failures: 0. Target: 1802 (0:30.033).\n\n"
        + unbeatable("1802: the best times only tie it").stdout,
    }

    fps = each("0.5", "24", "29.97", "59.94", "60.0988", "1000", "12345.678901")
    expect run_livesplit(one_run, "--restart 0 --fps {fps}").stdout.ends_with("only tie it.\n")
  })
}

test "the Personal Best is only needed if there's no --target" with scenarios {
  (best, message) = each(
    ("", "the last section has no Personal Best, so give a --target"),
    ("-00:00:01", `section "3. C": the Personal Best is negative or too large, so give a --target`),
    ("soon", `section "3. C", Personal Best: ` + "{expected_time} soon"),
  )

  with_tool(() => {
    file = one_run.replace("00:00:30.0250000", best)
    expect run_livesplit(file, "--restart 0") == refusal(message)
    expect run_livesplit(file, "--restart 0 --target 1803").exit_code == 0
  })
}

test "--last drops the earlier attempts, but not the Personal Best" with scenarios {
  expected = CommandResult {
    exit_code: 1,
    stdout: "Attempts: 2. Finishes: 3. Failures: 1. Target: 2700 (1:30.000).\n\n"
      + unbeatable("2700: 3. Boss has never been finished").stdout,
  }

  with_tool(() => {
    options = "--restart 0:10 --fps 30 --last 2"
    expect run_livesplit(slump, options) == expected
    expect run_livesplit(slump.replace("00:00:42", "dropped"), options) == expected
    expect run_livesplit(slump.replace(`Attempt id="2"`, `Attempt id="1"`), options)
      == refusal("two attempts have the id 1")
  })
}

test "--last goes by the file's order, and keeps all if there are fewer" with scenarios {
  with_tool(() => {
    renumbered = slump.replace(`id="1"`, `id="9"`)
    expect run_livesplit(renumbered, "--restart 0 --last 3")
      == run_livesplit(slump, "--restart 0 --last 3")
    expect run_livesplit(slump, "--restart 0 --last {each(4, 5, Int.max_value())}")
      == run_livesplit(slump, "--restart 0")
  })
}

test "a bad LiveSplit file is refused, with the place that's at fault" with scenarios {
  (file, message) = each<(Text, Text)>(
    (no_best, "the last section has no Personal Best, so give a --target"),
    (bad_time, `section "2. Boss", attempt 2: ` + "{expected_time} 00:00:3x"),
    (
      bad_time.replace("00:00:3x", "10675200.00:00:00"),
      `section "2. Boss", attempt 2: ` + "{expected_time} 10675200.00:00:00",
    ),
    (bad_time.replace(`Attempt id="2"`, `Attempt id="1"`), "two attempts have the id 1"),
    (bad_time.replace(`Time id="2"`, `Time id="1"`), `section "1. Cave": two times have the id 1`),
    (resets.replace("-00:00:02", "2"), "the run's Offset: {expected_time} 2"),
    (one_run.replace("<Offset>00:00:00", "<Offset>x"), "the run's Offset: {expected_time} x"),
    (resets.replace("00:05:00<", "5<"), "attempt 5, PauseTime: {expected_time} 5"),
    (resets.replace("12/31/2026 23:58:40", "later"), "attempt 3: {expected_date} later"),
    (resets.replace("12/31/2026 23:58:55", "soon"), "attempt 4: {expected_date} soon"),
    ("<Run />", "there are no segments"),
    ("<Run>", "the XML is malformed: the file ends before </Run>, on line 1, column 6"),
  )

  with_tool(() => {
    expect run_livesplit(file, "--restart 0:10") == refusal(message)
  })
}

test "times are refused if their frames don't fit" with scenarios {
  with_tool(() => {
    file = one_run.replace("00:00:10.0110000", "20.00:00:00")
    expect run_livesplit(file, "--restart 0 --fps 9000000000000") == refusal(
      `section "3. C", attempt 1: ` + "the times add up to more than {Int.max_value()} frames"
    )
  })
}

test "a time or date that isn't needed may be anything" with scenarios {
  (file, before, after) = each<(Str, Str, Str)>(
    (resets, "12/31/2026 23:56:52", "a finished attempt's date"),
    (resets, "00:00:50", "an attempt's own time"),
    (
      resets,
      `<Attempt id="8" />`,
      `<Attempt id="8" started="x"><PauseTime>x</PauseTime></Attempt>`,
    ),
    (resets, `<Attempt id="8" />`, `<Attempt id="8" started="" ended="01/02/2027 12:12:50" />`),
    (one_run, "00:00:20.0140000", "an earlier section's Personal Best"),
    (skips, "00:00:04", "no attempt's time"),
    (whole_file, "00:01:23.7000000", "game time"),
  )

  with_tool(() => {
    expect file.contains(before)
    expect run_livesplit(file.replace(before, after), "--restart 0")
      == run_livesplit(file, "--restart 0")
  })
}
