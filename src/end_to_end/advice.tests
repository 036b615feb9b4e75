// What's printed for a route: the cutoffs, or why the target can't be beaten.
import server/scenarios { CommandResult, run_command }
import ./helpers { run_plain, unbeatable, with_tool }
import ./samples { close_call, cave_and_boss }

test "it prints a cutoff for each checkpoint, and a section to practice" with scenarios {
  stdout = """
    Continue if the run's total frames are at or under the cutoff. Otherwise reset.

    Checkpoint     Cutoff      Timer  Behind best
    Cave               10   1:40.000           +0
    Boss (finish)     120  20:00.000          +10

    Expected play: 0.48 hours (172.0 frames), over 2.0 attempts.
    Practice: Cave. If 1 try in 10 there became your best time,
    expected play would fall to 0.45 hours (161.6 frames).

    """

  with_tool(() => {
    expect run_plain(cave_and_boss, "--target 121 --restart 37 --fps 0.1")
      == CommandResult { stdout }
  })
}

test "a run is continued when resetting is exactly as good" with scenarios {
  stdout = """
    Continue if the run's total frames are at or under the cutoff. Otherwise reset.

    Checkpoint     Cutoff     Timer  Behind best
    Cave             1200  0:20.000         +600
    Boss (finish)    7260  2:01.000         +600

    Expected play: 0.05 hours (10440.0 frames), over 1.3 attempts.
    Practice: Cave. If 1 try in 10 there became your best time,
    expected play would fall to 0.05 hours (9991.0 frames).

    """

  with_tool(() => {
    expect run_plain(close_call, "--target 7261 --restart 2280") == CommandResult { stdout }
  })
}

test "that run is reset if restarting is one frame quicker" with scenarios {
  stdout = """
    Continue if the run's total frames are at or under the cutoff. Otherwise reset.

    Checkpoint     Cutoff     Timer  Behind best
    Cave              600  0:10.000           +0
    Boss (finish)    7260  2:01.000         +600

    Expected play: 0.05 hours (10439.0 frames), over 2.0 attempts.
    Practice: Cave. If 1 try in 10 there became your best time,
    expected play would fall to 0.05 hours (9806.5 frames).

    """

  with_tool(() => {
    expect run_plain(close_call, "--target 7261 --restart 2279") == CommandResult { stdout }
  })
}

test "a target that's out of reach is reported, with the reason" with scenarios {
  with_tool(() => {
    expect run_plain(cave_and_boss, "--target 110 --restart 0")
      == unbeatable("110: the best times only tie it")
    expect run_plain(cave_and_boss, "--target 0 --restart 0")
      == unbeatable("0: the best times add up to 110")
    expect run_command("- --target 99 --restart 0", input: "Cave: 1\nBoss: x5")
      == unbeatable("99: Boss has never been finished")
  })
}

test "the largest target is planned for, though there's nothing to practice" with scenarios {
  with_tool(() => {
    most = Int.max_value()
    result = run_command("- --target {most} --restart {most}", input: "A: 1\nB: {most - 2}")
    expect result.exit_code == 0 and result.stdout.contains("B (finish)  {most - 1}")
    expect result.stdout.ends_with("1.0 attempts.\nPractice: no section would save any time.\n")
  })
}

test "times that fill an Int are planned for exactly" with scenarios {
  with_tool(() => {
    (most, third) = (Int.max_value(), Int.max_value() / 3)
    input = "A: 1 {third} x{third}\nB: {third - 1} 1"
    result = run_command("- --target {third + 1} --restart {most}", input)

    // Two of the six runs start fast, and win. The two that start slowly can only tie, at best.
    expect result.exit_code == 0 and result.stdout.contains(" {third - 1} ")
    expect result.stdout.contains(
      "({i128(most) * 2 + i128(third) * 5 / 2 + 1}.0 frames), over 3.0 attempts"
    )
  })
}
