// Which times `--game-time` uses and needs. failures.tests has its effect on failures.
import server/scenarios { CommandResult }
import ./helpers { expected_time, refusal, run_livesplit, unbeatable, with_tool }
import ./samples {
  bad_game_time, game_only, loads, loads_one_run, loads_skips, no_game_best, no_game_times,
  real_only,
}

test "--game-time takes the finishes and the Personal Best from the game's clock" with scenarios {
  stdout = """
    Attempts: 6. Finishes: 12. Failures: 2. Target: 21810 (6:03.500, game time).

    Continue if the run's total frames are at or under the cutoff. Otherwise reset.

    Checkpoint          Cutoff     Timer  Behind best
    1. Forest             5534  1:32.233         +134
    2. Mines             14519  4:01.983         +164
    3. Dragon (finish)   21809  6:03.483         +164

    Expected play: 0.44 hours (95805.0 frames), over 6.9 attempts.
    Practice: 2. Mines. If 1 try in 10 there became your best time,
    expected play would fall to 0.39 hours (84252.8 frames).

    """

  with_tool(() => {
    expect run_livesplit(loads, "--game-time --restart 0:15") == CommandResult { stdout }
  })
}

test "without --game-time, the game times make no difference" with scenarios {
  stdout = """
    Attempts: 6. Finishes: 12. Failures: 2. Target: 23430 (6:30.500).

    Continue if the run's total frames are at or under the cutoff. Otherwise reset.

    Checkpoint          Cutoff     Timer  Behind best
    1. Forest             5999  1:39.983         +269
    2. Mines             15839  4:23.983         +629
    3. Dragon (finish)   23429  6:30.483         +629

    Expected play: 0.18 hours (38856.3 frames), over 2.2 attempts.
    Practice: 3. Dragon. If 1 try in 10 there became your best time,
    expected play would fall to 0.17 hours (36980.6 frames).

    """

  file = each<Text>(
    loads,
    loads.replace("<GameTime>", "<GameTime>x"),
    loads.replace("GameTime", "Other"),
  )
  with_tool(() => {
    expect run_livesplit(file, "--restart 0:15") == CommandResult { stdout }
  })
}

test "repeating a personal best only ties it in game time" with scenarios {
  with_tool(() => {
    expect run_livesplit(loads_one_run, "--game-time --restart 0:10 --fps 59.94") == CommandResult {
      exit_code: 1,
      stdout: "Attempts: 1. Finishes: 3. Failures: 0. Target: 10789 (2:59.997, game time).\n\n"
        + unbeatable("10789: the best times only tie it").stdout,
    }
  })
}

test "a time with no game time is a skipped split" with scenarios {
  stdout = """
    Attempts: 4. Finishes: 8. Failures: 0. Target: 13560 (3:46.000, game time).

    Continue if the run's total frames are at or under the cutoff. Otherwise reset.

    Checkpoint          Cutoff     Timer  Behind best
    1. Forest             3689  1:01.483          +89
    2. Mines              9209  2:33.483         +179
    3. Dragon (finish)   13559  3:45.983         +179

    Expected play: 0.15 hours (32090.0 frames), over 3.0 attempts.
    Practice: 3. Dragon. If 1 try in 10 there became your best time,
    expected play would fall to 0.13 hours (29100.0 frames).

    """

  with_tool(() => {
    expect run_livesplit(loads_skips, "--game-time --restart 600 --target 3:46 --last 4")
      == CommandResult { stdout }
  })
}

test "--game-time is refused if a game time that it needs is missing or bad" with scenarios {
  no_times = "no kept attempt has a game time, so leave out --game-time"
  in_mines = `section "2. Mines", attempt 2: ` + expected_time
  (file, options, message) = each<(Text, Text, Text)>(
    (no_game_best, "", "the last section's Personal Best has no game time, so give a --target"),
    (no_game_times, "--target 2:40", no_times),
    (no_game_times, "", no_times),
    (loads.replace(`Attempt id="6"`, `Attempt id="7"`), "--last 1", no_times),
    (loads.replace("AttemptHistory", "Other"), "", no_times),
    (bad_game_time, "", "{in_mines} 1m34s"),
    (bad_game_time.replace("1m34s", "10675200.00:00:00"), "", "{in_mines} 10675200.00:00:00"),
    (
      loads.replace("00:06:03.5000000", "soon"),
      "",
      `section "3. Dragon", Personal Best: ` + "{expected_time} soon",
    ),
  )

  with_tool(() => {
    expect run_livesplit(file, "--game-time --restart 0:15 {options}") == refusal(message)
  })
}

test "with --game-time, a real time is only needed for a stay" with scenarios {
  options = "--game-time --restart 0:15"
  with_tool(() => {
    // These are from a finished attempt, one with no dates, and the Personal Best.
    unneeded = each("00:02:40", "00:02:09", "00:01:41.2500000", "00:06:30.5000000")
    expect loads.contains(real_only(unneeded))
    expect run_livesplit(loads.replace(real_only(unneeded), real_only("x")), options)
      == run_livesplit(loads, options)
    expect run_livesplit(loads.replace("00:02:38", "x"), options)
      == refusal(`section "2. Mines", attempt 4: ` + "{expected_time} x")
  })
}

test "a game time that isn't needed may be anything" with scenarios {
  (time, options) = each(
    ("00:01:30.5000000", "--last 5"),
    ("00:06:03.5000000", "--target 6:04"),
    ("00:04:01.5000000", ""),
  )
  with_tool(() => {
    all = "--game-time --restart 0:15 {options}"
    result = run_livesplit(loads.replace(game_only(time), game_only("x")), all)
    expect loads.contains(game_only(time)) and result.exit_code == 0
    expect result == run_livesplit(loads, all)
  })
}
