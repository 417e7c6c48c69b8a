// What the tests in end_to_end/ share. They run the real main on a simulated machine, and each file
// there has one subject.
import server/scenarios { CommandResult, HostProcess, read_file_bytes, start_command }
import ./checkpoint

pub fn with_tool(scene: fn()) { scenarios.run(main, autostart: false, scene) }

pub fn refusal(message: Str) -> CommandResult {
  CommandResult { exit_code: 1, stderr: "marathon: {message}\n" }
}

// In each of these, 196's chase takes several batches. Simulated time only passes during a save.
pub const long_chase = "start 196 --digits 5000"
pub const long_survey = "survey 190 200 --digits 8000"

// Returns the steps that the file "saved" has of a chase, or of a survey's next number.
pub fn saved_steps() -> Int {
  file = read_file_bytes("saved") else return 0
  job = checkpoint.decode(file) else panic("a checkpoint was seen half written")
  match job {
    :chase(chase) => chase.steps
    :survey(survey) => survey.position().1
  }
}

// Starts a run that saves after every batch, and returns once "saved" has some of its steps.
pub fn start_long_run(command: Str) -> HostProcess {
  process = start_command("{command} -c saved --save-every 0s")
  while saved_steps() == 0 {
    expect process.exit_code() is none
    scenarios.wait(1ms)
  }

  process
}
