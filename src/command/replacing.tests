// --force replaces a regular file in one step, and nothing else.
import file_details
import server/scenarios {
  CommandResult, check_all_or_nothing, check_concurrent, read_file, run_command, set_disk_fault,
  write_file,
}
import ../main {
  ambiguous_arguments, ambiguous_file, both_modes, cv_options, cv_report, damaged_cv, earlier_try,
  file_names, force_old, mode_of, restored_cv, set_umask, with_earlier_try, with_file,
}

test "--force lets me try one restoration after another under the same name" with scenarios {
  file = "--b0\r\nName: a\r\n\r\nplumless\r\n--b0\r\nName: b\r\n\r\nbuckeroo\r\n--b0--\r\n"
  with_file(file, () => {
    command = "in --length 8 --checksum 4ddb0c25 --out cv.txt"
    both = """
      Expected: 8 bytes, CRC-32 4ddb0c25
      Found:    62 bytes, CRC-32 44328435

      Ambiguous: 2 different restorations have the expected length and checksum.

      Restoration 1, after 1 mishap:
        - The file was sent as part 1 of 2 of an upload form.
        No byte of the content changed.
        The file is wrapped, so it may not open until it's restored.

      Restoration 2, after 1 mishap:
        - The file was sent as part 2 of 2 of an upload form.
        No byte of the content changed.
        The file is wrapped, so it may not open until it's restored.

      """
    expect run_command("{command} --pick 1 --force")
      == CommandResult { stdout: "{both}\nWrote restoration 1 to cv.txt.\n" }
    expect read_file("cv.txt") == "plumless"

    replaced = "{both}\nWrote restoration 2 to cv.txt, replacing the file that was there.\n"
    expect run_command("{command} --pick 2 -f") == CommandResult { stdout: replaced }
    expect read_file("cv.txt") == "buckeroo"

    unpicked = "{both}\nNothing was written. Choose a restoration with --pick.\n"
    expect run_command("{command} --force") == CommandResult { exit_code: 3, stdout: unpicked }
    for (options, stderr) in [
      ("--pick 1", "mismatch: \"cv.txt\": it already exists\n"),
      ("--pick 3 --force", "mismatch: there's no restoration 3\n"),
    ] {
      expect run_command("{command} {options}")
        == CommandResult { exit_code: 2, stdout: both, stderr }
    }

    expect read_file("cv.txt") == "buckeroo"
    expect run_command("cv.txt --length 8 --checksum 9add97e7 --algorithm crc32c")
      == CommandResult { stdout: "The file is intact: 8 bytes, CRC-32C 9add97e7.\n" }
  })
}

test "if the name is free, --force changes nothing" with scenarios {
  with_file(damaged_cv, () => {
    mode = each(both_modes)
    file_details.chmod("in", mode)
    expect run_command("in {cv_options} --out new --force")
      == CommandResult { stdout: "{cv_report}\nWrote restoration 1 to new.\n" }
    expect read_file("new") == restored_cv and mode_of("new") == mode
  })
}

test "--force leaves the old file if mine is intact or a damaged form" with scenarios {
  with_earlier_try(() => {
    write_file("in", restored_cv)
    intact = """
      The file is intact: 14 bytes, CRC-32 a9cb2502.
      There's nothing to restore, so nothing was written.

      """
    expect run_command(force_old) == CommandResult { stdout: intact }

    write_file(
      "in",
      "--b0\r\nName: a\r\n\r\nAnn Lee\nBaker\n\r\n--b0\r\nno colon here\r\n\r\nx\r\n--b0--\r\n",
    )
    unexplained = """
      Expected: 14 bytes, CRC-32 a9cb2502
      Found:    67 bytes, CRC-32 33b4e53b

      Unexplained: no short chain of the known mishaps fits this file.
      It's 53 bytes longer, so it may have been edited.

      """
    expect run_command(force_old) == CommandResult { exit_code: 1, stdout: unexplained }
    expect read_file("old.txt") == earlier_try
  })
}

test "--force refuses anything but a regular file" with scenarios {
  with_earlier_try(() => {
    file_details.chmod("in", each(both_modes))
    write_file("tries/first.txt", "keep me\n")
    file_details.make_symlink("old.txt", "link")
    file_details.make_symlink("nowhere", "dangling")
    file_details.make_pipe("pipe", 0o644)
    for name in ["tries", "link", "dangling", "pipe", "/dev/null"] {
      stderr = "mismatch: \"{name}\": it already exists\n"
      expect run_command("in {cv_options} --out {name} --force")
        == CommandResult { exit_code: 2, stdout: cv_report, stderr }
    }

    expect read_file("tries/first.txt") == "keep me\n" and read_file("old.txt") == earlier_try
    expect file_details.link_target("link") == "old.txt".bytes and read_file("nowhere") is none
  })
}

test "a replaced file keeps its mode, even if it's read-only" with scenarios {
  with_earlier_try(() => {
    mode = each(0o644, 0o600, 0o666, 0o640, 0o755, 0o444, 0o400, 0o200)
    file_details.chmod("old.txt", mode)
    set_umask(each(0o022, 0o277))
    expect run_command(force_old).exit_code == 0
    expect read_file("old.txt") == restored_cv and mode_of("old.txt") == mode
  })
}

test "whatever fails, a replaced file is all old or all new" with scenarios {
  with_earlier_try(() => {
    file_details.chmod("in", each(both_modes))
    check_all_or_nothing(force_old)
  })
}

test "a full or failing disk is an error, and leaves the old file" with scenarios {
  with_earlier_try(() => {
    file_details.chmod("in", each(both_modes))
    set_disk_fault(each(:full, :error))
    result = run_command(force_old)
    set_disk_fault(:ok)
    expect result.exit_code == 2 and result.stdout == cv_report
    expect result.stderr.contains("mismatch: \"old.txt\": ")
    expect read_file("old.txt") == earlier_try and mode_of("old.txt") == 0o644
    expect file_names().sorted() == ["in", "old.txt"]
  })
}

test "two runs with --force both write, and one without it replaces nothing" with scenarios {
  with_file(ambiguous_file(), () => {
    file_details.chmod("in", each(both_modes))
    if each(false, true) { write_file("new", earlier_try) }
    command = "{ambiguous_arguments} -o new"
    check_concurrent("{command} -p 1 {each("-f", "")}", "{command} -p 2 -f")
  })
}
