// The helpers and fixtures that run the real main on a simulated machine. The tests that share them
// are in command/, with a file for each rule.
import sim
import system
import server/scenarios {
  CommandResult, kill, main_host, run_command, set_disk_fault, start_command, wait,
}
import ./model

// Returns the arguments that ask for "in" to be restored to this.
pub fn arguments_for(original: [u8]) -> Text {
  "in -l {original.size} -c {Algorithm.crc32.checksum(original).hex(8)}"
}

// Runs a test's commands on a machine that has one file, named "in".
pub fn with_file(contents: [u8], scene: fn()) {
  scenarios.run(main, autostart: false, files: [("in", contents)], scene)
}

// The two ways to write a restoration: for a file that everyone can read, and for a private one.
pub const both_modes = [0o644, 0o600]

// The file for any test that just needs one with a single restoration.
pub const damaged_cv = "Ann Lee\r\nBaker\r\n"
pub const restored_cv = "Ann Lee\nBaker\n"
pub const cv_options = "--length 14 --checksum a9cb2502"

pub const cv_report = """
  Expected: 14 bytes, CRC-32 a9cb2502
  Found:    16 bytes, CRC-32 845bc6fb

  Explained: one restoration has the expected length and checksum.

  Restoration 1, after 1 mishap:
    - Line endings were converted from LF to CRLF.
    If the file is plain text, no words changed. Any other kind may be broken until it's restored.

  """

pub const earlier_try = "an earlier try\n"
pub const force_old = "in {cv_options} --out old.txt --force"

// Runs a test's commands on a machine that has the damaged "in", and an earlier try in "old.txt".
pub fn with_earlier_try(scene: fn()) {
  scenarios.run(
    main,
    autostart: false,
    files: [("in", damaged_cv.bytes), ("old.txt", earlier_try.bytes)],
    scene,
  )
}

// This file has two restorations.
pub const ambiguous_arguments = "in -l 33 -c 261cebcb"

pub fn ambiguous_file() -> List<u8> { model.colliding_text('\n').replace("\n", "\r\n") }

pub fn file_names() -> List<Text> { main_host().edit_disk(disk => disk.files.keys()) }

pub fn mode_of(name: Str) -> Int? {
  file_details.metadata(system.any_path(name), follow: false)?.mode
}

pub fn set_umask(umask: Int) {
  main_host().edit_disk(disk => { disk.default_umask = umask })
}

// Stops a run as it writes, and returns the name of the hidden file that it leaves.
pub fn leave_hidden_file(command: Str) -> Text {
  set_disk_fault(:slow(1s))
  _ = start_command(command)
  wait(500ms)
  kill()
  set_disk_fault(:ok)

  [hidden] = file_names().filter(name => name.starts_with(".") or name.contains("/."))
    else panic("a stopped run leaves one file")
  hidden
}

// Runs a command, and makes a change just before each of its file operations in turn.
pub fn run_with_change_at_each_step(command: Str, change: concurrent fn()) {
  operation = each(1..=40)
  (_, changed) =
    sim.pause_at_file_operation(operation, 1m, () => run_command(command), _ => change())
  if operation == 40 { expect changed is none }  // So no operation was left out.
}

// Runs a command, and makes a change that it only meets after its search. The first file operation
// opens FILE, so the change comes just before the second.
pub fn run_with_change_during_search(command: Str, change: concurrent fn()) -> CommandResult {
  sim.pause_at_file_operation(2, 1m, () => run_command(command), _ => change()).0
}
