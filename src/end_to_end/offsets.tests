// A timer that starts above zero.
import server/scenarios { CommandResult }
import ./helpers { refusal, run_livesplit, unbeatable, with_tool }
import ./samples { late_timer, offset_and_loads, offset_past_target, offset_too_slow }

test "a positive Offset isn't play, but the cutoffs have it in" with scenarios {
  stdout = """
    Attempts: 5. Finishes: 8. Failures: 0. Target: 14460 (4:01.000).

    Continue if the run's total frames are at or under the cutoff. Otherwise reset.

    Checkpoint         Cutoff     Timer  Behind best
    1. Forest           10859  3:00.983          +59
    2. Mines (finish)   14459  4:00.983         +659

    Expected play: 0.04 hours (8450.0 frames), over 1.3 attempts.
    Practice: 1. Forest. If 1 try in 10 there became your best time,
    expected play would fall to 0.04 hours (8269.4 frames).

    """

  with_tool(() => {
    expect run_livesplit(late_timer, "--restart 0 --target 4:01") == CommandResult { stdout }
  })
}

test "with --game-time, the Offset is left out of the finishes and the stays" with scenarios {
  stdout = """
    Attempts: 5. Finishes: 5. Failures: 2. Target: 9000 (2:30.000, game time).

    Continue if the run's total frames are at or under the cutoff. Otherwise reset.

    Checkpoint         Cutoff     Timer  Behind best
    1. Forest            5399  1:29.983          +59
    2. Mines (finish)    8999  2:29.983          +59

    Expected play: 0.22 hours (48120.0 frames), over 12.0 attempts.
    Practice: 1. Forest. If 1 try in 10 there became your best time,
    expected play would fall to 0.18 hours (39369.2 frames).

    """

  with_tool(() => {
    expect run_livesplit(offset_and_loads, "--game-time --restart 0:10") == CommandResult { stdout }
  })
}

test "the sum of best that's reported has the Offset in" with scenarios {
  stdout = """
    Attempts: 3. Finishes: 4. Failures: 0. Target: 8400 (2:20.000).

    The recorded sections can't beat the target of 8400: the best times add up to 8940.

    """

  with_tool(() => {
    expect run_livesplit(offset_too_slow, "--restart 0 --target 2:20")
      == CommandResult { exit_code: 1, stdout }
  })
}

test "with an Offset, a tie is on the timer, and a target that it starts past is unbeatable"
    with scenarios {
  (target, why) = each(
    (8940, "only tie it"),
    (7140, "add up to 8940"),
    (1800, "add up to 8940"),
    (0, "add up to 8940"),
  )

  with_tool(() => {
    result = run_livesplit(offset_too_slow, "--restart 0 --target {target}")
    expect result.exit_code == 1
    expect result.stdout.ends_with(unbeatable("{target}: the best times {why}").stdout)
    expect run_livesplit(offset_too_slow, "--restart 0 --target 8941").exit_code == 0
  })
}

test "a target under the Offset is reported as it was given" with scenarios {
  stdout = """
    Attempts: 2. Finishes: 4. Failures: 0. Target: 1200 (0:20.000).

    The recorded sections can't beat the target of 1200: the best times add up to 8940.

    """

  with_tool(() => {
    expect run_livesplit(offset_past_target, "--restart 0 --target 0:20")
      == CommandResult { exit_code: 1, stdout }
  })
}

test "an Offset is refused only if its own frames don't fit" with scenarios {
  options = "--restart 0 --target 0 --fps 9000000000000"
  with_tool(() => {
    // The Offset fits, and so does the play, but their sum doesn't.
    file = offset_too_slow.replace("00:00:30", "11.20:40:00").replace("00:01:3", "11.20:41:0")
    expect run_livesplit(file, options).stdout.ends_with("add up to 9224271000000000000.\n")
    expect run_livesplit(file.replace("11.20:40:00", "11.20:40:30"), options)
      == refusal("the run's Offset is more than {Int.max_value()} frames")
  })
}
