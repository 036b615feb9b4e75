// README.md's examples have to run as they're shown.
import server/scenarios
import ./helpers { run_livesplit, with_tool }

const readme: Str = embed "../../README.md"
const castle: Str = embed "../../examples/castle.lss"

test "README's example of giving up runs as it says" with scenarios {
  with_tool(() => {
    printed = run_livesplit(castle, "--restart 0:15").stdout
    shown = readme.replace("\n    ", "\n")
    expect shown.contains("examples/castle.lss --livesplit --restart 0:15\n{printed}\n")

    sooner = run_livesplit(castle.replace("20:14:08", "20:13:40"), "--restart 0:15").stdout
    expect sooner.contains("Failures: 0.") and sooner.contains("Expected play: 0.33 hours")
  })
}

test "README's example of game time runs as it says" with scenarios {
  with_tool(() => {
    options = "--game-time --restart 0:15"
    printed = run_livesplit(castle, options).stdout
    shown = readme.replace("\n    ", "\n")
    expect shown.contains("examples/castle.lss --livesplit {options}\n{printed}\n")
  })
}
