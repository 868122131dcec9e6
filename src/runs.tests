// The ways in which the tests run the real main, on a simulated machine.
import sim
import system
import unix { FileIdentity }
import server/scenarios { run_command }
import ./main
import ./studio

// Plays a scene on an empty disk that has birth times and reuses inode numbers, as ext4 does.
pub fn with_birth_times(scene: fn()) {
  scenarios.run(main_with_birth_times, autostart: false, () => scene())
}

// This disk reuses inode numbers too, but can't tell the program when a file was made.
pub fn without_birth_times(scene: fn()) {
  scenarios.run(main.main, autostart: false, () => scene())
}

fn main_with_birth_times() -> u8 {
  with FileInfo = BirthTimes {} { main.main() }
}

// Reports the birth times that `studio.write` notes.
data BirthTimes {}

BirthTimes is FileInfo {
  forward stat, stat_of, open_parent, read_folder, read_names, read_link_in, disk_space
  forward get_attribute, read_attributes, check_access, has_writer_in, real_path_of
  forward take_cause, forget_causes, are_new_files_private

  fn id_of(self, file: system.OpenFile) -> FileInfo.id_of {
    :ok(nanos) = FileInfo.get_attribute(file, studio.birth_attribute) else return :unsupported
    :ok(FileIdentity { mount: 1, created: nanos.to_int() })
  }
}

// Brings the tidy folder up to date with no warning, and returns what was printed.
pub fn tidy_up_quietly(options: Str = "") -> Text {
  result = run_command("in tidy --once {options}")
  expect result.exit_code == 0 and result.stderr == ""
  result.stdout
}

pub fn tidy_up_allowing_warnings(options: Str = "", folder: Str = "tidy") {
  expect run_command("in {folder} --once {options}").exit_code == 0
}

pub fn deliver_quietly() { _ = tidy_up_quietly("--deliver out") }

pub fn deliver_allowing_warnings() { tidy_up_allowing_warnings("--deliver out") }

// Exports each name with its label, and calls `run` after each.
pub fn export_each<T>(exported: [(Str, Str)], run: fn() -> T) {
  for (name, label) in exported {
    studio.export(name, label)
    _ = run()
  }
}

// `seen` is what the interrupting function returned.
pub data Interruption<T> { seen: T, exit_code: Int }

// Repeats the test for each of a command's file operations, and calls `act` just before that one,
// with its caller. The later repeats let the command finish, and return none.
pub fn interrupt_each_step<T>(
  command: Str,
  act: concurrent fn(Int) -> T,
  steps: Int = 250,
) -> Interruption<T>? {
  step = each(1..=steps)
  (result, seen) = sim.pause_at_file_operation(step, 1m, () => run_command(command), act)
  if step == steps { expect seen is none }  // So no operation was left out.
  Interruption { seen: try seen, exit_code: result.exit_code }
}

// Kills it before each of its file operations in turn, and lastly lets it finish.
pub fn kill_a_run() {
  _ = interrupt_each_step("in tidy --once", caller => sim.kill(caller))
}
