// Helpers for tests that run the real main on a simulated machine.
import server/scenarios { CommandResult, run_command }

// Runs a command that has to succeed, and returns what it printed.
pub fn output_of(command: Str, input: Str = "") -> Text {
  outcome = run_command(command, input: input)
  expect outcome.stderr == "" and outcome.exit_code == 0
  outcome.stdout
}

// Runs commands that have to succeed and print nothing.
pub fn run_all(commands: [Text]) {
  for command in commands { expect output_of(command) == "" }
}

pub fn failure(exit_code: Int, message: Str) -> CommandResult {
  CommandResult { exit_code, stderr: "cube: {message}\n" }
}

pub fn was_forgotten(id: Str) -> CommandResult {
  failure(
    1,
    "\"{id}\" was loaded with these rows and then forgotten; use a new ID to add them again",
  )
}

// Whether a command reported a failing disk, or got SIGKILL or SIGTERM.
pub fn was_cut_off(outcome: CommandResult) -> Bool { outcome.exit_code is 3 | 137 | 143 }

// Checks that a change's exit code tells the truth about the state that's seen once it has ended.
pub fn check_exit_code<T: Equal>(outcome: CommandResult, seen: T, before: T, after: T) {
  match outcome.exit_code {
    0 => expect seen == after
    3 => expect seen == before
    // The last step failed, or the command got SIGKILL or SIGTERM.
    5 | 137 | 143 => expect seen == before or seen == after
    else => panic("unexpected exit code")
  }
}

// The same command for the cube in another folder. Every command's first operand is its cube.
pub fn in_folder(folder: Str, command: Str) -> Text {
  var words = command.words().list()
  words[1] = folder
  words.join(" ")
}
