// These tests run the real main on a simulated machine.
import server/scenarios { CommandResult, run_command }

// Runs a test's commands on a machine that has one file, named "in".
fn with_file(contents: [u8], scene: fn()) {
  scenarios.run(main, autostart: false, files: [("in", contents)], scene)
}

test "a file that matches needs no explanation" with scenarios {
  with_file("123456789", () => {
    intact = CommandResult { stdout: "The file has the expected length and checksum.\n" }
    expect run_command("in --length 9 --checksum cbf43926") == intact
    expect run_command("in -l 9 -c 930766865 -a cksum") == intact
    expect run_command("in -l 8 -c cbf43926").exit_code == 1
  })
}

test "a bad command line or a missing file exits with 2" with scenarios {
  with_file("", () => {
    expect run_command("x -l 0 -c 0")
      == CommandResult { exit_code: 2, stderr: "mismatch: \"x\": no such file or folder\n" }
    expect run_command("in -l 0 -c 123456789").stderr.contains("isn't a valid crc32 value")
    for arguments in ["in -l 0 -c 123456789", "in -l -1 -c 0", "in -c 0", "in -l 0 -c 0 -a md5"] {
      expect run_command(arguments).exit_code == 2
    }
  })
}
