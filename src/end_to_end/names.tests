// How sections' names are shown, and told apart.
import unicode
import server/scenarios { CommandResult, run_command }
import ./helpers { refusal, run_livesplit, run_plain, unbeatable, with_tool }
import ./samples { odd_names }

fn as_seen(text: Str) -> Text {
  unicode.trim(unicode.split_where(text, unicode.is_default_ignorable).join(""))
}

// How a name may end, and how that should look in the advice.
const odd_endings: List<(List<u8>, Text)> = [
  ([], ""),
  (copy " \u{200b}".bytes, ""),
  (copy "\u{200f}".bytes, ""),
  (copy "é".bytes, "é"),
  (copy "\u{202e}".bytes, "\u{fffd}"),
  ([0x01], "\u{fffd}"),
  ([0x1b], "\u{fffd}"),
  ([0xe8], "\u{fffd}"),
  ([0xe9], "\u{fffd}"),
]

test "a name in the advice can't send escapes to the terminal" with scenarios {
  with_tool(() => {
    result = run_command("- --target 3 --restart 0", input: "A\u{1b}[2J: 1 2")
    expect result.exit_code == 0 and not result.stdout.has(0x1b)
    expect result.stdout.count("A\u{fffd}[2J") == 2  // in the table, and as the one to practice
  })
}

test "the name of a section that was never finished can't send escapes" with scenarios {
  with_tool(() => {
    expect run_plain("A\u{1b}[2J: x1", "--target 3 --restart 0")
      == unbeatable("3: A\u{fffd}[2J has never been finished")

    // XML can't hold an ESC, but U+009B starts an escape too.
    file = "<Run><Segments><Segment><Name>A&#x9b;2J</Name></Segment></Segments></Run>"
    expect run_livesplit(file, "--target 3 --restart 0").stdout
      .ends_with(unbeatable("3: 1. A\u{fffd}2J has never been finished").stdout)
  })
}

test "a LiveSplit file's names are shown without invisible or control characters" with scenarios {
  stdout = """
    Attempts: 3. Finishes: 5. Failures: 1. Target: 7200 (2:00.000).

    Continue if the run's total frames are at or under the cutoff. Otherwise reset.

    Checkpoint         Cutoff     Timer  Behind best
    1. Cave              3599  0:59.983          +59
    2. Bo\u{fffd}ss (finish)    7199  1:59.983          +59

    Expected play: 0.19 hours (41340.0 frames), over 9.0 attempts.
    Practice: 2. Bo\u{fffd}ss. If 1 try in 10 there became your best time,
    expected play would fall to 0.16 hours (34590.0 frames).

    """

  with_tool(() => {
    expect run_livesplit(odd_names, "--restart 0") == CommandResult { stdout }
  })
}

test "a repeated name is refused by its line, counting comments and blank lines" with scenarios {
  with_tool(() => {
    file = "# Any%\nCave: 600 1200\n\n\u{200b}Cave: 6060\n"
    expect run_plain(file, "--target 7261 --restart 0")
      == refusal("line 4: an earlier section has the same name")
  })
}

test "names that are lost to their encoding aren't called the same" with scenarios {
  with_tool(() => {
    // These are Лес and Дом in Windows-1251.
    forest: [u8] = [0xcb, 0xe5, 0xf1]
    house: [u8] = [0xc4, 0xee, 0xec]
    file = concat([forest, ": 10 20\n", house, ": 100 110\n"])
    expect run_plain(file, "--target 121 --restart 37") == refusal(
      "line 2: this name would be shown like an earlier one,"
        + " so use UTF-8 with no control characters"
    )
  })
}

test "names are refused just when the advice couldn't tell them apart" with scenarios {
  (first, first_seen) = each(odd_endings)
  (second, second_seen) = each(odd_endings)
  with_tool(() => {
    result = run_plain(concat(["A", first, ": 1 2\nA", second, ": 1"]), "--target 9 --restart 0")
    if first_seen == second_seen {
      expect result.exit_code == 2
      expect result.stderr.contains(if first_seen == "\u{fffd}" { "UTF-8" } else { "same name" })
    } else {
      lines = result.stdout.lines()
      expect as_seen(lines[3].cut_text("  ").0) == "A{first_seen}"
      expect as_seen(lines[4].cut_text("(finish)").0) == "A{second_seen}"
      expect as_seen(lines[7].cut('.').0) == "Practice: A{first_seen}"
    }
  })
}
