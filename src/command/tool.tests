// Runs the real main on a simulated machine. Each other file here tests one subject that way.
import server/scenarios { CommandResult, run_command, write_file }
import ../main

pub fn with_tool(scene: fn()) { scenarios.run(main.main, autostart: false, scene) }

pub fn run_on(old_text: Str, new_text: Str, options: Str = "") -> CommandResult {
  write_file("old", old_text)
  write_file("new", new_text)
  run_command("old new {options}")
}

pub fn expect_line(result: CommandResult, exit_code: u8, line: Str) {
  expect result.stdout.lines().has(line)
  expect result.exit_code == exit_code
}

pub fn refusal(message: Str) -> CommandResult {
  CommandResult { exit_code: 2, stderr: "how-old: {message}\n" }
}
