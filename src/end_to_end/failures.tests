// Which of a LiveSplit file's attempts count as failures. src/attempts.tests has the edge cases.
import server/scenarios { CommandResult, run_command }
import ./helpers { run_livesplit, with_tool }
import ./samples {
  added_split, both_clocks, deleted_times, game_only, late_game_time, one_skip, patchy_game_time,
  real_only, resets,
}

// Attempt 1 finishes. Attempt 2 has the given times, and ends when the timer shows `timer`.
fn with_attempt(cave: Str, boss: Str, timer: Str) -> Text {
  """
    <Run>
      <AttemptHistory>
        <Attempt id="1" /><Attempt id="2" started="01/05/2027 00:00:00" ended="01/05/2027 {timer}" />
      </AttemptHistory>
      <Segments>{segment("Cave", cave)}{segment("Boss", boss)}</Segments>
    </Run>
    """
}

fn segment(name: Str, second_time: Str) -> Text {
  """
    <Segment><Name>{name}</Name><SegmentHistory>
      <Time id="1">{both_clocks("00:00:30", "00:00:20")}</Time><Time id="2">{second_time}</Time>
    </SegmentHistory></Segment>
    """
}

// Where an attempt stopped, and how long it stayed.

test "a stay allows for the offset, pauses and timers left running" with scenarios {
  stdout = """
    Attempts: 11. Finishes: 11. Failures: 4. Target: 2880 (0:48.000).

    Continue if the run's total frames are at or under the cutoff. Otherwise reset.

    Checkpoint        Cutoff     Timer  Behind best
    1. Cave             1319  0:21.983         +179
    2. Boss (finish)    2879  0:47.983         +179

    Expected play: 0.08 hours (17597.5 frames), over 8.3 attempts.
    Practice: 2. Boss. If 1 try in 10 there became your best time,
    expected play would fall to 0.06 hours (12637.1 frames).

    """

  with_tool(() => {
    expect run_livesplit(resets, "--restart 0:03") == CommandResult { stdout }
  })
}

test "skipping a split and then resetting fails the skipped section" with scenarios {
  // Attempt 2 skips Cave's split, which leaves an empty time, and is reset after 9 seconds.
  file = with_attempt("", "", "00:00:09")
  options = "--target 99 --restart 3 --fps 1"
  (flag, finish) = each(("", 30), ("--game-time", 20))
  with_tool(() => {
    advice = run_livesplit(file, "{options} {flag}").stdout.cut_text("\n\n").1
    plain = run_command("- {options}", input: "1. Cave: {finish} x9\n2. Boss: {finish}")
    expect plain.exit_code == 0 and advice == plain.stdout
  })
}

test "with --game-time, resets still go by the real clock" with scenarios {
  split = both_clocks("00:00:40", "00:00:25")
  (file, cave_tries, boss_tries) = each<(Text, Str, Str)>(
    // Cave's 15 seconds of loading are no part of the stay in Boss.
    (with_attempt(split, "", "00:00:44"), "20 25", "20"),
    (with_attempt(split, "", "00:00:45"), "20 25", "20 x5"),
    // The cap is the slowest finish in game time.
    (with_attempt(split, "", "00:01:05"), "20 25", "20 x20"),
    // A split with no game time still shows how far the attempt got.
    (with_attempt(real_only("00:00:40"), "", "00:00:44"), "20", "20"),
    (with_attempt(real_only("00:00:40"), "", "00:00:47"), "20", "20 x7"),
    (with_attempt(split, real_only("00:00:40"), "00:09:00"), "20 25", "20"),
    // If its last split has no real time, the stay isn't known.
    (with_attempt(game_only("00:00:25"), "", "00:00:47"), "20 25", "20"),
    (with_attempt(split, game_only("00:00:22"), "00:01:20"), "20 25", "20 22"),
  )

  with_tool(() => {
    options = "--target 50 --restart 3 --fps 1"
    advice = run_livesplit(file, "--game-time {options}").stdout.cut_text("\n\n").1
    plain = run_command("- {options}", input: "1. Cave: {cave_tries}\n2. Boss: {boss_tries}")
    expect plain.exit_code == 0 and advice == plain.stdout
  })
}

// Attempts that finished, or have a deleted time.

test "deleting a time adds no failure" with scenarios {
  stdout = """
    Attempts: 4. Finishes: 8. Failures: 0. Target: 10860 (3:01.000).

    Continue if the run's total frames are at or under the cutoff. Otherwise reset.

    Checkpoint         Cutoff     Timer  Behind best
    1. Forest            3659  1:00.983          +59
    2. Mines             7259  2:00.983          +59
    3. Tower (finish)   10859  3:00.983          +59

    Expected play: 0.05 hours (10800.0 frames), over 1.0 attempts.
    Practice: no section would save any time.

    """

  with_tool(() => {
    expect run_livesplit(deleted_times, "--restart 0 --target 3:01") == CommandResult { stdout }
  })
}

test "an empty Time or RealTime doesn't spare an attempt its failure" with scenarios {
  (forest, some(rest)) = deleted_times.cut_text("</SegmentHistory>") else panic("it has times")
  file = each<Text>(
    // Attempt 3 skipped Forest's split, and then stayed a minute in Tower.
    forest + `<Time id="3" /></SegmentHistory>` + rest,
    // Attempt 4 didn't finish the run, so its deleted last time looks like failing Tower.
    deleted_times.replace(real_only("00:02:00"), real_only(" ")),
    deleted_times.replace(real_only("00:02:00"), game_only("00:02:00")),
  )

  with_tool(() => {
    expect run_livesplit(file, "--restart 0 --target 3:01").stdout
      .starts_with("Attempts: 4. Finishes: 8. Failures: 1.")
  })
}

test "the dates aren't needed of an attempt that finished, or has a deleted time" with scenarios {
  date = each("01/01/2027 00:04:31", "01/01/2027 00:07:46")
  with_tool(() => {
    options = "--restart 0 --target 3:01"
    expect deleted_times.contains(date)
    expect run_livesplit(deleted_times.replace(date, "x"), options)
      == run_livesplit(deleted_times, options)
  })
}

// A failure only counts where a finish would have.

test "attempts from before game time was set up add no failures" with scenarios {
  stdout = """
    Attempts: 13. Finishes: 5. Failures: 2. Target: 7260 (2:01.000, game time).

    Continue if the run's total frames are at or under the cutoff. Otherwise reset.

    Checkpoint         Cutoff     Timer  Behind best
    1. Forest            3659  1:00.983          +59
    2. Mines (finish)    7259  2:00.983          +59

    Expected play: 0.05 hours (10800.0 frames), over 2.0 attempts.
    Practice: 2. Mines. If 1 try in 10 there became your best time,
    expected play would fall to 0.05 hours (10371.4 frames).

    """

  with_tool(() => {
    expect run_livesplit(late_game_time, "--game-time --restart 0 --target 2:01")
      == CommandResult { stdout }
  })
}

test "attempts from before a split was added add no failures beside it" with scenarios {
  stdout = """
    Attempts: 11. Finishes: 12. Failures: 4. Target: 10860 (3:01.000).

    Continue if the run's total frames are at or under the cutoff. Otherwise reset.

    Checkpoint         Cutoff     Timer  Behind best
    1. Forest            3659  1:00.983          +59
    2. Mines             7259  2:00.983          +59
    3. Tower (finish)   10859  3:00.983          +59

    Expected play: 0.08 hours (17900.0 frames), over 2.5 attempts.
    Practice: 2. Mines. If 1 try in 10 there became your best time,
    expected play would fall to 0.08 hours (17189.1 frames).

    """

  with_tool(() => {
    expect run_livesplit(added_split, "--restart 0 --target 3:01") == CommandResult { stdout }
  })
}

test "a failure goes by the nearest kept attempt that passed its section" with scenarios {
  stdout = """
    Attempts: 9. Finishes: 5. Failures: 4. Target: 7200 (2:00.000, game time).

    Continue if the run's total frames are at or under the cutoff. Otherwise reset.

    Checkpoint         Cutoff     Timer  Behind best
    1. Forest            3599  0:59.983          +59
    2. Mines (finish)    7199  1:59.983          +59

    Expected play: 0.36 hours (77760.0 frames), over 20.0 attempts.
    Practice: 1. Forest. If 1 try in 10 there became your best time,
    expected play would fall to 0.27 hours (59245.7 frames).

    """

  with_tool(() => {
    expect run_livesplit(patchy_game_time, "--game-time --restart 0:10 --target 2:00 --last 9")
      == CommandResult { stdout }
  })
}

test "a skipped split hides the failures beside it, until each section is next finished"
    with scenarios {
  stdout = """
    Attempts: 7. Finishes: 8. Failures: 3. Target: 10800 (3:00.000).

    Continue if the run's total frames are at or under the cutoff. Otherwise reset.

    Checkpoint         Cutoff     Timer  Behind best
    1. Forest            3659  1:00.983         +119
    2. Mines             7259  2:00.983         +119
    3. Tower (finish)   10799  2:59.983         +119

    Expected play: 0.24 hours (52800.0 frames), over 9.0 attempts.
    Practice: 1. Forest. If 1 try in 10 there became your best time,
    expected play would fall to 0.21 hours (45960.0 frames).

    """

  with_tool(() => {
    expect run_livesplit(one_skip, "--restart 0:05") == CommandResult { stdout }
  })
}
