// --out writes a new file whole or not at all, and replaces nothing without --force.
import file_details
import server/scenarios {
  CommandResult, check_all_or_nothing, check_concurrent, read_file, run_command, write_file,
}
import ../main {
  ambiguous_arguments, ambiguous_file, both_modes, cv_options, damaged_cv, mode_of, restored_cv,
  with_file,
}

test "the restored file is written, and FILE is left alone" with scenarios {
  with_file(damaged_cv, () => {
    result = run_command("in {cv_options} --out new")
    expect result.exit_code == 0 and result.stdout.ends_with("Wrote restoration 1 to new.\n")
    expect read_file("new") == restored_cv and read_file("in") == damaged_cv
  })
}

test "no file is replaced without --force" with scenarios {
  with_file(damaged_cv, () => {
    write_file("other", "precious")
    mode = each(both_modes)
    file_details.chmod("in", mode)
    for name in ["in", "./in", "other"] {
      result = run_command("in {cv_options} -o {name}")
      expect result.exit_code == 2 and result.stderr.contains("exists")
    }

    expect read_file("in") == damaged_cv and read_file("other") == "precious"
    expect mode_of("in") == mode and mode_of("other") == 0o644
  })
}

test "nothing is written for a file that's intact or unexplained" with scenarios {
  with_file(restored_cv, () => {
    expect run_command("in {cv_options} -o new").stdout.contains("nothing was written")
    expect run_command("in -l 40 -c 0 -o new").exit_code == 1
    expect read_file("new") is none
  })
}

test "a file that was cut off is unexplained, and nothing is written" with scenarios {
  with_file("Ann Lee\nBaker", () => {
    stdout = """
      Expected: 25 bytes, CRC-32 59eeea04
      Found:    13 bytes, CRC-32 78e121c0

      Unexplained: no short chain of the known mishaps fits this file.
      It's 12 bytes shorter, so it may have been cut off or edited.

      """
    expect run_command("in --length 25 --checksum 59eeea04 --out new.txt")
      == CommandResult { exit_code: 1, stdout }
    expect read_file("new.txt") is none
  })
}

test "whatever fails, the new file is whole or absent" with scenarios {
  with_file(damaged_cv, () => {
    file_details.chmod("in", each(both_modes))
    check_all_or_nothing("in {cv_options} -o new")
  })
}

test "of two runs that write the same name, only one does" with scenarios {
  with_file(ambiguous_file(), () => {
    file_details.chmod("in", each(both_modes))
    check_concurrent("{ambiguous_arguments} -o new -p 1", "{ambiguous_arguments} -o new -p 2")
  })
}
