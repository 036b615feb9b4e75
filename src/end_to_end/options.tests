// The command line. livesplit_files.tests has `--last`, and game_time.tests has `--game-time`.
import server/scenarios { CommandResult, run_command }
import ./helpers { run_plain, with_tool }
import ./samples { cave_and_boss }

test "the target and the delay can be clock times" with scenarios {
  stdout = """
    Continue if the run's total frames are at or under the cutoff. Otherwise reset.

    Checkpoint      Cutoff     Timer  Behind best
    Forest            5714  1:35.329         +314
    Mines (finish)   14714  4:05.479         +314

    Expected play: 0.15 hours (33274.6 frames), over 2.4 attempts.
    Practice: Mines. If 1 try in 10 there became your best time,
    expected play would fall to 0.14 hours (29326.3 frames).

    """

  with_tool(() => {
    input = "Forest: 5400 5460 5700\nMines: 9000 9180 9600 x2100\n"
    expect run_command("- --target 0:04:05.5 --restart 0:25 --fps 59.94", input)
      == CommandResult { stdout }
  })
}

test "a bad option is refused by its name" with scenarios {
  (options, name) = each(
    ("--restart 0", "--target"),
    ("--target 120.5 --restart 0", "--target"),
    ("--target 121 --restart -1", "--restart"),
    ("--target 121 --restart 0 --fps 0", "--fps"),
    ("--target 121 --restart 0 --last 1", "--last"),
    ("--target 2:40 --restart 0:15 --game-time", "--livesplit"),
    ("--restart 0:15 --game-time", "--livesplit"),
    ("--livesplit --restart 0 --last 0", "--last"),
    ("--livesplit --restart 0 --last -1", "--last"),
    ("--target 1:60 --restart 0", "--target"),
    ("--target 121 --restart 0:5", "--restart"),
    ("--target 1000:00:00 --restart 0 --fps 9000000000000", "--target"),
    ("--target 121 --restart 1000:00:00 --fps 9000000000000", "--restart"),
  )

  with_tool(() => {
    result = run_plain(cave_and_boss, "{options}")
    expect result.exit_code == 2 and result.stdout == "" and result.stderr.lines()[0].contains(name)
  })
}
