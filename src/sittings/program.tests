// Starts the real program, for the tests that play a sitting. Call these inside `with_tool`.
import server/scenarios { run_command }
import ../jobs
import ../setup { JobNumber, Setup }

// `job` is none for the story, here and below.
pub fn arguments(job: JobNumber?, seed: Int) -> Text {
  if job is some(number) { "--job {number} --seed {seed}" } else { "--seed {seed}" }
}

pub fn setup_of(job: JobNumber?) -> Setup {
  if job is some(number) { jobs.numbered(number) } else { Setup.of_story() }
}

// What a whole sitting prints. It has to end without an error.
pub fn sitting(input: [u8], job: JobNumber? = none, seed: Int = 1) -> Text {
  result = run_command(arguments(job, seed), input: input)
  expect result.exit_code == 0 and result.stderr == ""
  result.stdout
}
