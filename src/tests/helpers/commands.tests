// Helpers for tests that run the real main on a simulated machine.
import server/scenarios { CommandResult, run_command }

// Runs a command that has to succeed, and returns what it printed.
pub fn output_of(command: Str, input: Str = "") -> Text {
  outcome = run_command(command, input: input)
  expect outcome.stderr == "" and outcome.exit_code == 0
  outcome.stdout
}

// Runs commands that have to succeed and print nothing.
pub fn run_all(commands: [Text]) {
  for command in commands { expect output_of(command) == "" }
}

pub fn failure(exit_code: Int, message: Str) -> CommandResult {
  CommandResult { exit_code, stderr: "cube: {message}\n" }
}

pub fn was_forgotten(id: Str) -> CommandResult {
  failure(
    1,
    "\"{id}\" was loaded with these rows and then forgotten; use a new ID to add them again",
  )
}

pub const header = "week,region,count\n"

// Makes the cube `c`, which has three slabs of one page each, and a count in each slab.
pub fn make_sample() {
  run_all([
    "create c week region",
    "grow c week w1 w2",
    "grow c region north south",
    "grow c week w3",
    "grow c region east",
  ])
  expect output_of("add c", header + "w1,north,5\nw3,south,20\nw2,east,300\n") == ""
}
