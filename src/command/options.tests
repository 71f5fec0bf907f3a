// A bad command line exits with 2, and says what's wrong.
import server/scenarios { CommandResult, run_command }
import ../main { cv_options, damaged_cv, with_file }

test "a bad command line or a missing file exits with 2" with scenarios {
  with_file("", () => {
    expect run_command("x -l 0 -c 0")
      == CommandResult { exit_code: 2, stderr: "mismatch: \"x\": no such file or folder\n" }
    expect run_command("in -l 0 -c 123456789").stderr.contains("isn't a valid crc32 value")
    for arguments in ["in -l 0 -c 123456789", "in -l -1 -c 0", "in -c 0", "in -l 0 -c 0 -a md5"] {
      expect run_command(arguments).exit_code == 2
    }
  })
}

test "a checksum that's too long gets no report" with scenarios {
  with_file("Ann Lee\n", () => {
    result = run_command("in --length 8 --checksum 1cbf43926")
    expect result.exit_code == 2 and result.stdout == ""
    expect result.stderr.contains("isn't a valid crc32 value")
  })
}

test "--force needs --out, and is listed in --help" with scenarios {
  with_file(damaged_cv, () => {
    result = run_command("in {cv_options} --force")
    expect result.exit_code == 2 and result.stdout == ""
    expect result.stderr.contains("--force needs --out")
    expect run_command("--help").stdout.contains("-f, --force")
  })
}
