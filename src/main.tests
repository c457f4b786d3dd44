// Helpers for the tests in commands/, which run the real main on a simulated machine.
import server/scenarios { CommandResult, run_command, write_file }
import ./model

pub fn with_tool(scene: fn()) { scenarios.run(main, autostart: false, scene) }

pub fn printed(lines: Str) -> CommandResult { CommandResult { stdout: "{lines}\n" } }

pub fn refused(message: Str) -> CommandResult {
  CommandResult { exit_code: 2, stderr: "cancellation: {message}\n" }
}

// What a command should do, given a model's report or its refusal.
pub fn as_modeled(report: fn() -> Text fails model.Refusal) -> CommandResult {
  printed(report()) catch refusal { refused(refusal.message) }
}

pub fn run_trip(rooms: [u8], options: Str) -> CommandResult {
  write_file("trip.txt", rooms)
  run_command("trip trip.txt {options}")
}
