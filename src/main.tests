// These tests run the real main on a simulated machine.
import sim
import system
import server/scenarios {
  CommandResult, kill, main_host, read_file, run_command, set_disk_fault, start_command, wait,
}
import ./model

// Returns the arguments that ask for "in" to be restored to this.
pub fn arguments_for(original: [u8]) -> Text {
  "in -l {original.size} -c {Algorithm.crc32.checksum(original).hex(8)}"
}

// Runs a test's commands on a machine that has one file, named "in".
pub fn with_file(contents: [u8], scene: fn()) {
  scenarios.run(main, autostart: false, files: [("in", contents)], scene)
}

// The two ways to write a restoration: for a file that everyone can read, and for a private one.
pub const both_modes = [0o644, 0o600]

// The file for any test that just needs one with a single restoration.
pub const damaged_cv = "Ann Lee\r\nBaker\r\n"
pub const restored_cv = "Ann Lee\nBaker\n"
pub const cv_options = "--length 14 --checksum a9cb2502"

pub const cv_report = """
  Expected: 14 bytes, CRC-32 a9cb2502
  Found:    16 bytes, CRC-32 845bc6fb

  Explained: one restoration has the expected length and checksum.

  Restoration 1, after 1 mishap:
    - Line endings were converted from LF to CRLF.
    If the file is plain text, no words changed. Any other kind may be broken until it's restored.

  """

pub const earlier_try = "an earlier try\n"
pub const force_old = "in {cv_options} --out old.txt --force"

// Runs a test's commands on a machine that has the damaged "in", and an earlier try in "old.txt".
pub fn with_earlier_try(scene: fn()) {
  scenarios.run(
    main,
    autostart: false,
    files: [("in", damaged_cv.bytes), ("old.txt", earlier_try.bytes)],
    scene,
  )
}

// This file has two restorations.
pub const ambiguous_arguments = "in -l 33 -c 261cebcb"

pub fn ambiguous_file() -> List<u8> { model.colliding_text('\n').replace("\n", "\r\n") }

pub fn file_names() -> List<Text> { main_host().edit_disk(disk => disk.files.keys()) }

pub fn mode_of(name: Str) -> Int? {
  file_details.metadata(system.any_path(name), follow: false)?.mode
}

pub fn set_umask(umask: Int) {
  main_host().edit_disk(disk => { disk.default_umask = umask })
}

// Stops a run as it writes, and returns the name of the hidden file that it leaves.
pub fn leave_hidden_file(command: Str) -> Text {
  set_disk_fault(:slow(1s))
  _ = start_command(command)
  wait(500ms)
  kill()
  set_disk_fault(:ok)

  [hidden] = file_names().filter(name => name.starts_with(".") or name.contains("/."))
    else panic("a stopped run leaves one file")
  hidden
}

// Runs a command, and makes a change just before each of its file operations in turn.
pub fn run_with_change_at_each_step(command: Str, change: concurrent fn()) {
  operation = each(1..=40)
  (_, changed) =
    sim.pause_at_file_operation(operation, 1m, () => run_command(command), _ => change())
  if operation == 40 { expect changed is none }  // So no operation was left out.
}

// Runs a command, and makes a change that it only meets after its search. The first file operation
// opens FILE, so the change comes just before the second.
pub fn run_with_change_during_search(command: Str, change: concurrent fn()) -> CommandResult {
  sim.pause_at_file_operation(2, 1m, () => run_command(command), _ => change()).0
}

test "a file that matches needs no explanation" with scenarios {
  with_file("123456789", () => {
    expect run_command("in --length 9 --checksum cbf43926")
      == CommandResult { stdout: "The file is intact: 9 bytes, CRC-32 cbf43926.\n" }
    expect run_command("in -l 9 -c 930766865 -a cksum")
      == CommandResult { stdout: "The file is intact: 9 bytes, cksum 930766865.\n" }
    expect run_command("in -l 8 -c cbf43926").exit_code == 1
  })
}

test "converted line endings are explained" with scenarios {
  with_file(damaged_cv, () => {
    expect run_command("in {cv_options}") == CommandResult { stdout: cv_report }
  })
}

test "a file with CR line endings that lost its final newline is restored" with scenarios {
  with_file(each("a\rb", "a\nb"), () => {
    expect run_command("{arguments_for("a\rb\r")} -o new").exit_code == 0
    expect read_file("new") == "a\rb\r"
  })
}

test "a file that can't be explained exits with 1, and gets a hint" with scenarios {
  with_file("abc", () => {
    for (length, hint) in [(5, "2 bytes shorter"), (2, "1 byte longer"), (3, "length is right")] {
      result = run_command("in -l {length} -c 0")
      expect result.exit_code == 1
      expect result.stdout.contains("Unexplained") and result.stdout.contains(hint)
    }
  })
}

test "a bad command line or a missing file exits with 2" with scenarios {
  with_file("", () => {
    expect run_command("x -l 0 -c 0")
      == CommandResult { exit_code: 2, stderr: "mismatch: \"x\": no such file or folder\n" }
    expect run_command("in -l 0 -c 123456789").stderr.contains("isn't a valid crc32 value")
    for arguments in ["in -l 0 -c 123456789", "in -l -1 -c 0", "in -c 0", "in -l 0 -c 0 -a md5"] {
      expect run_command(arguments).exit_code == 2
    }
  })
}

test "a chain is listed in order, and a flipped bit is quoted" with scenarios {
  with_file("RÃ©sumÃ©\r\nCafÃ© manager since 2018\r\n\0\0\0", () => {
    result = run_command(arguments_for("Résumé\nCafé manager since 2019\n"))
    ending = """
      Restoration 1, after 4 mishaps:
        - A bit flipped at offset 32 of the original: 0x39 '9' became 0x38 '8'.
            Line 2 was: Café manager since 2019
            Line 2 now: Café manager since 2018
        - Line endings were converted from LF to CRLF.
        - The text was read as Windows-1252 and encoded again as UTF-8.
        - The end was padded with 3 bytes of 0x00.
        The content changed: check the place where the bit flipped.
        The content changed: characters outside ASCII, such as accented letters, were re-encoded.

      """
    expect result.exit_code == 0 and result.stdout.ends_with(ending)
  })
}

test "a flipped bit in a converted line ending is placed in the damaged file" with scenarios {
  with_file("a\r\nb-\n", () => {
    stdout = run_command(arguments_for("a\nb\n")).stdout
    expect stdout.contains("A bit flipped at offset 4 of this file: 0x0d became 0x2d '-'.")
  })
}

test "an empty file and an enormous length are handled" with scenarios {
  with_file("", () => {
    expect run_command("in -l 0 -c 0").exit_code == 0
    expect run_command("in -l 0 -c 1").exit_code == 1
    expect run_command(arguments_for("\n")).exit_code == 0
    expect run_command("in -l {1 << 56} -c 0").exit_code == 1
  })
}

test "any file and any checksum get an answer" (file: List<u8>, growth: i8, checksum: u32)
    with scenarios {
  with_file(file, () => {
    result =
      run_command("in -l {max(file.size + Int(growth) % 8, 0)} -c {u64(checksum).hex(8)} -m 7")
    expect result.exit_code is 0 | 1 | 3 and result.stderr == ""
  })
}

test "--force needs --out, and is listed in --help" with scenarios {
  with_file(damaged_cv, () => {
    result = run_command("in {cv_options} --force")
    expect result.exit_code == 2 and result.stdout == ""
    expect result.stderr.contains("--force needs --out")
    expect run_command("--help").stdout.contains("-f, --force")
  })
}

test "a mark that was added and then misread twice is explained, by a checksum in base64"
    with scenarios {
  with_file("Ã¯Â»Â¿ZoÃƒÂ«Ã¢â‚¬â„¢s cafÃƒÂ©\n", () => {
    stdout = """
      Expected: 15 bytes, CRC-64/NVME b9ed74bfd504eabd
      Found:    54 bytes, CRC-64/NVME 1eee8bd512027a8b

      Explained: one restoration has the expected length and checksum.

      Restoration 1, after 3 mishaps:
        - A UTF-8 byte-order mark was added at the start.
        - The text was read as Windows-1252 and encoded again as UTF-8.
        - The text was read as Windows-1252 and encoded again as UTF-8.
        The content changed: characters outside ASCII, such as accented letters, were re-encoded.

      """
    expect run_command("in --length 15 --checksum ue10v9UE6r0= --algorithm crc64nvme")
      == CommandResult { stdout }
  })
}

test "a lost mark and CRLFs that became LFs are explained, by cksum" with scenarios {
  with_file("Ann Lee\nBaker\n", () => {
    stdout = """
      Expected: 19 bytes, cksum 861605564
      Found:    14 bytes, cksum 1068595079

      Explained: one restoration has the expected length and checksum.

      Restoration 1, after 2 mishaps:
        - A UTF-8 byte-order mark was removed from the start.
        - Line endings were converted from CRLF to LF.
        If the file is plain text, no words changed. Any other kind may be broken until it's restored.

      """
    expect run_command("in --length 19 --checksum 861605564 --algorithm cksum")
      == CommandResult { stdout }
  })
}

test "line endings that were converted twice over are one mishap" with scenarios {
  with_file("Ann Lee\r\r\nBaker\r\r\n", () => {
    stdout = """
      Expected: 14 bytes, CRC-64/XZ de7d58549ca1e0be
      Found:    18 bytes, CRC-64/XZ cf484b81787b4c75

      Explained: one restoration has the expected length and checksum.

      Restoration 1, after 1 mishap:
        - Line endings were converted from LF to CRLF twice over.
        If the file is plain text, no words changed. Any other kind may be broken until it's restored.

      """
    expect run_command("in --length 14 --checksum de7d58549ca1e0be --algorithm crc64xz")
      == CommandResult { stdout }
  })
}

test "a checksum that's too long gets no report" with scenarios {
  with_file("Ann Lee\n", () => {
    result = run_command("in --length 8 --checksum 1cbf43926")
    expect result.exit_code == 2 and result.stdout == ""
    expect result.stderr.contains("isn't a valid crc32 value")
  })
}
