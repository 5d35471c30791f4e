// Helps tests to compare a whole run of the command with what it should print.
import server/scenarios { CommandResult, run_command }
import ../main

// Runs `scene` on a simulated machine that has the command, and the `files` with their contents.
pub fn with_tool(files: [(Str, [u8])] = [], scene: fn()) {
  scenarios.run(main.main, autostart: false, files: files, scene)
}

pub fn expect_run(arguments: Str, plan: Str, expected: CommandResult) {
  with_tool(() => { expect run_command(arguments, input: plan) == expected })
}

// A full stop in `map` stands for a blank cell.
pub fn printed(key: Str, map: Str) -> CommandResult {
  cells = map.replace(".", "\u{2800}")
  CommandResult { exit_code: 0, stdout: "{key}\n\u{c}{cells}\n" }
}
