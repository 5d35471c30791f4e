// Helps tests to compare a whole run of the command with what it should print.
import server/scenarios { CommandResult, run_command }
import ./main

pub fn expect_run(arguments: Str, plan: Str, expected: CommandResult) {
  scenarios.run(main.main, autostart: false, () => {
    expect run_command(arguments, input: plan) == expected
  })
}

// A full stop in `map` stands for a blank cell.
pub fn printed(key: Str, map: Str) -> CommandResult {
  cells = map.replace(".", "\u{2800}")
  CommandResult { exit_code: 0, stdout: "{key}\n\u{c}{cells}\n" }
}
