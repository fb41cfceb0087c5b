// Helpers for tests that run the real main on a simulated machine.
import server/scenarios { CommandResult, run_command }

// Runs a command that has to succeed, and returns what it printed.
pub fn output_of(command: Str, input: Str = "") -> Text {
  outcome = run_command(command, input: input)
  expect outcome.stderr == "" and outcome.exit_code == 0
  outcome.stdout
}

// Runs commands that have to succeed and print nothing.
pub fn run_all(commands: [Text]) {
  for command in commands { expect output_of(command) == "" }
}

pub fn failure(exit_code: Int, message: Str) -> CommandResult {
  CommandResult { exit_code, stderr: "cube: {message}\n" }
}

pub fn was_forgotten(id: Str) -> CommandResult {
  failure(
    1,
    "\"{id}\" was loaded with these rows and then forgotten; use a new ID to add them again",
  )
}

// The same command for the cube in another folder. Every command's first operand is its cube.
pub fn in_folder(folder: Str, command: Str) -> Text {
  var words = command.words().list()
  words[1] = folder
  words.join(" ")
}
