// README.md's examples have to run as they're shown.
import server/scenarios { run_command }
import ./helpers { run_livesplit, run_plain, with_tool }

const readme: Str = embed "../../README.md"
const castle_times: Str = embed "../../examples/castle.txt"
const castle_splits: Str = embed "../../examples/castle.lss"

// Whether README.md has this text at the end of an indented block.
fn is_shown(text: Str) -> Bool { readme.replace("\n    ", "\n").contains("{text}\n") }

test "README's first example runs as it says" with scenarios {
  with_tool(() => {
    options = "--target 33000 --restart 900"
    printed = run_plain(castle_times, options).stdout
    expect is_shown(castle_times)
    expect is_shown("examples/castle.txt {options}\n{printed}")
  })
}

test "README's examples of a LiveSplit file run as they say, on each clock" with scenarios {
  options = each("--restart 0:15", "--game-time --restart 0:15")
  with_tool(() => {
    printed = run_livesplit(castle_splits, options).stdout
    expect is_shown("examples/castle.lss --livesplit {options}\n{printed}")
  })
}

test "README's example of giving up sooner runs as it says" with scenarios {
  (late, soon, arguments) = ("20:14:08", "20:13:40", "- --livesplit --restart 0:15")
  with_tool(() => {
    printed = run_command(arguments, input: castle_splits.replace(late, soon)).stdout
    expect is_shown("sed 's/{late}/{soon}/' examples/castle.lss | tmp/when-to-reset {arguments}\n")
    expect printed.contains("Failures: 0.") and printed.contains("Expected play: 0.33 hours")
  })
}
