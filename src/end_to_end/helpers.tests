// What the tests in this folder share. They run the whole command, on a simulated machine.
import server/scenarios { CommandResult, run_command, write_file }
import ../main

pub fn with_tool(scene: fn()) { scenarios.run(main.main, autostart: false, scene) }

pub fn run_plain(file: [u8], options: Str) -> CommandResult {
  write_file("times", file)
  run_command("times {options}")
}

pub fn run_livesplit(file: Str, options: Str) -> CommandResult {
  write_file("run.lss", file)
  run_command("run.lss --livesplit {options}")
}

pub fn unbeatable(ending: Str) -> CommandResult {
  CommandResult {
    exit_code: 1,
    stdout: "The recorded sections can't beat the target of {ending}.\n",
  }
}

pub fn refusal(message: Str) -> CommandResult {
  CommandResult { exit_code: 2, stderr: "when-to-reset: {message}\n" }
}

pub const expected_time = "expected a time such as 00:01:30.5, of at most 29,000 years, but found"
pub const expected_date = "expected a date such as 12/31/2026 23:56:00, but found"
