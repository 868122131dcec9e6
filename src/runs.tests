// The ways in which the tests run the real main, on a simulated machine.
import sim
import server/scenarios { run_command }

// Brings the tidy folder up to date with no warning, and returns what was printed.
pub fn tidy_up_quietly(options: Str = "") -> Text {
  result = run_command("in tidy --once {options}")
  expect result.exit_code == 0 and result.stderr == ""
  result.stdout
}

pub fn tidy_up_allowing_warnings(options: Str = "", folder: Str = "tidy") {
  expect run_command("in {folder} --once {options}").exit_code == 0
}

pub fn deliver_quietly() { _ = tidy_up_quietly("--deliver out") }

pub fn deliver_allowing_warnings() { tidy_up_allowing_warnings("--deliver out") }

// `seen` is what the interrupting function returned.
pub data Interruption<T> { seen: T, exit_code: Int }

// Repeats the test for each of a command's file operations, and calls `act` just before that one,
// with its caller. The later repeats let the command finish, and return none.
pub fn interrupt_each_step<T>(
  command: Str,
  act: concurrent fn(Int) -> T,
  steps: Int = 250,
) -> Interruption<T>? {
  step = each(1..=steps)
  (result, seen) = sim.pause_at_file_operation(step, 1m, () => run_command(command), act)
  if step == steps { expect seen is none }  // So no operation was left out.
  Interruption { seen: try seen, exit_code: result.exit_code }
}
