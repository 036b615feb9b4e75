// Reading a plain file of times.
import server/scenarios { run_command }
import ./helpers { refusal, run_plain, with_tool }
import ./samples { cave_and_boss }

test "bad times are refused" with scenarios {
  with_tool(() => {
    expect run_command("lost --target 9 --restart 0") == refusal(`"lost": no such file or folder`)
    expect run_command("- --target 9 --restart 0") == refusal("there are no sections")
    expect run_command("- --target 9 --restart 0", input: "\nCave: 1.5")
      == refusal("line 2: expected whole frames, such as 1200 or x400, but found 1.5")
  })
}

test "each kind of bad line is explained" with scenarios {
  (input, message) = each(
    ("Cave 10", "line 1: expected a name, a colon and a space, as in `Forest: 1200 x400`"),
    ("Cave: 1\nCave: 2", "line 2: an earlier section has the same name"),
    ("Cave:", "line 1: a section needs at least one time or failure"),
    ("Cave: 0", "line 1: a section can't be finished in 0 frames"),
    ("Cave: 1 {Int.max_value()}", "line 1: the times add up to more than {Int.max_value()} frames"),
  )

  with_tool(() => {
    expect run_command("- --target 9 --restart 0", input) == refusal(message)
  })
}

test "files that are joined give one route, though each has a byte-order mark" with scenarios {
  with_tool(() => {
    input = "\u{feff}# Attempts: 9\nCave: 10 20\n" + "\u{feff}# Attempts: 8\nBoss: 100 110\n"
    expect run_command("- --target 121 --restart 37", input)
      == run_plain(cave_and_boss, "--target 121 --restart 37")
  })
}
