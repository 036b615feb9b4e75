// Sections that take no time, such as a split around a load.
import server/scenarios { CommandResult }
import ./helpers { run_livesplit, with_tool }
import ./samples { credits, load_split, no_play }

test "a split around a load is left out, and doesn't make the target unbeatable" with scenarios {
  stdout = """
    Attempts: 3. Finishes: 5. Failures: 0. Target: 7200 (2:00.000, game time).

    Continue if the run's total frames are at or under the cutoff. Otherwise reset.

    Checkpoint         Cutoff     Timer  Behind best
    1. Forest            3599  0:59.983         +299
    3. Tower (finish)    7199  1:59.983         +299

    Expected play: 0.13 hours (29040.0 frames), over 6.0 attempts.
    Practice: 1. Forest. If 1 try in 10 there became your best time,
    expected play would fall to 0.12 hours (25380.0 frames).

    """

  with_tool(() => {
    expect run_livesplit(load_split, "--game-time --restart 0") == CommandResult { stdout }
  })
}

test "if the last section is left out, the one before it is the finish" with scenarios {
  stdout = """
    Attempts: 7. Finishes: 7. Failures: 4. Target: 12600 (3:30.000, game time).

    Continue if the run's total frames are at or under the cutoff. Otherwise reset.

    Checkpoint         Cutoff     Timer  Behind best
    1. Forest            5459  1:30.983         +119
    2. Mines             9059  2:30.983         +119
    3. Tower (finish)   12599  3:29.983         +119

    Expected play: 0.37 hours (79630.7 frames), over 15.0 attempts.
    Practice: 2. Mines. If 1 try in 10 there became your best time,
    expected play would fall to 0.31 hours (67482.2 frames).

    """

  with_tool(() => {
    expect run_livesplit(credits, "--game-time --restart 0:15") == CommandResult { stdout }
  })
}

test "no section is left out if none takes any time" with scenarios {
  stdout = """
    Attempts: 1. Finishes: 0. Failures: 0. Target: 300 (0:05.000).

    The recorded sections can't beat the target of 300: 1. Logo has never been finished.

    """

  with_tool(() => {
    expect run_livesplit(no_play, "--restart 0 --target 0:05")
      == CommandResult { exit_code: 1, stdout }
  })
}
