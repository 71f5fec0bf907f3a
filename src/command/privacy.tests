// Nobody else can read a private FILE's restoration, even for a moment.
import file_details
import io
import unix { FileInfo }
import server/scenarios { CommandResult, main_host, read_file, run_command, write_file }
import ../main {
  cv_options, cv_report, damaged_cv, earlier_try, file_names, force_old, leave_hidden_file, mode_of,
  restored_cv, run_with_change_at_each_step, set_umask, with_earlier_try, with_file,
}

test "the restoration of a private file is private" with scenarios {
  with_file(damaged_cv, () => {
    file_details.chmod("in", 0o600)
    expect run_command("in {cv_options} --out restored.txt")
      == CommandResult { stdout: "{cv_report}\nWrote restoration 1 to restored.txt.\n" }
    expect read_file("restored.txt") == restored_cv
    expect mode_of("restored.txt") == 0o600
    expect run_command("restored.txt {cv_options}")
      == CommandResult { stdout: "The file is intact: 14 bytes, CRC-32 a9cb2502.\n" }

    stderr = "mismatch: \"in\": it already exists\n"
    expect run_command("in {cv_options} --out in")
      == CommandResult { exit_code: 2, stdout: cv_report, stderr }
    expect run_command("in --length 16 --checksum 845bc6fb")
      == CommandResult { stdout: "The file is intact: 16 bytes, CRC-32 845bc6fb.\n" }
  })
}

test "the file's mode decides, even through a link" with scenarios {
  with_file(damaged_cv, () => {
    (mode, umask, restored_mode) = each(
      (0o600, 0o022, 0o600),
      (0o400, 0o022, 0o600),
      (0o640, 0o022, 0o600),
      (0o604, 0o022, 0o600),
      (0o700, 0o022, 0o600),
      (0o600, 0o000, 0o600),
      (0o600, 0o277, 0o600),
      (0o644, 0o022, 0o644),
      (0o444, 0o022, 0o644),
      (0o666, 0o022, 0o644),
      (0o755, 0o022, 0o644),
      (0o644, 0o077, 0o600),
    )
    file_details.chmod("in", mode)
    file_details.make_symlink("in", "link")
    set_umask(umask)
    expect run_command("{each("in", "link")} {cv_options} --out restored.txt").exit_code == 0
    expect mode_of("restored.txt") == restored_mode and mode_of("in") == mode
  })
}

// One octal digit of a mode or a umask. From 4 up, it has the bit for reading.
type Digit = Int where 0 <= it <= 7

test "a restoration has mode 0600 unless both the group and the others can read the file" (
  special: Digit,
  owner: Digit,
  group: Digit,
  others: Digit,
  umask: [Digit; 3],
) with scenarios {
  with_file(damaged_cv, () => {
    mode = special * 0o1000 + owner * 0o100 + group * 0o10 + others
    file_details.chmod("in", mode)
    main_host().edit_disk(disk => { disk.ignores_modes = true })  // Root can restore any file.
    set_umask(umask[0] * 0o100 + umask[1] * 0o10 + umask[2])
    expect run_command("in {cv_options} --out restored.txt").exit_code == 0

    new_mode = (6 & ~umask[0]) * 0o100 + (6 & ~umask[1]) * 0o10 + (6 & ~umask[2])
    expect mode_of("restored.txt") == if group >= 4 and others >= 4 { new_mode } else { 0o600 }
    expect mode_of("in") == mode and read_file("in") == damaged_cv
  })
}

test "nothing is written if the file's mode can't be found out" with scenarios {
  with_file(damaged_cv, () => {
    FileInfo.stat_of.answer_next(:failed(:denied))
    result = run_command("in {cv_options} --out restored.txt")
    expect result.stdout.contains("Explained")
    expect result.exit_code == 2 and result.stderr == "mismatch: \"in\": access is denied\n"
    expect file_names() == ["in"]
  })
}

test "wherever a private restoration is stopped, all that it leaves is private" with scenarios {
  with_file(damaged_cv, () => {
    file_details.chmod("in", 0o600)
    io.sync("in")  // Otherwise a power cut can undo the chmod.
    set_umask(0)
    simulate(() => { _ = run_command("in {cv_options} --out restored.txt") })
    for name in file_names() { expect mode_of(name) == 0o600 }
  })
}

test "a private restoration doesn't reuse the hidden file that a public one left" with scenarios {
  with_file(damaged_cv, () => {
    for mode in [0o644, 0o600] {
      file_details.chmod("in", mode)
      hidden = leave_hidden_file("in {cv_options} --out restored.txt")
      expect file_names().sorted() == [hidden, "in"]
      expect read_file(hidden) == restored_cv and mode_of(hidden) == mode
    }
  })
}

test "a private restoration keeps the old mode only if nobody else can read it" with scenarios {
  with_earlier_try(() => {
    (old_mode, new_mode) = each(
      (0o644, 0o600),
      (0o640, 0o600),
      (0o604, 0o600),
      (0o444, 0o600),
      (0o755, 0o600),
      (0o600, 0o600),
      (0o400, 0o400),
      (0o711, 0o711),
      (0o620, 0o620),
      (0o000, 0o000),
    )
    file_details.chmod("in", 0o640)
    file_details.chmod("old.txt", old_mode)
    set_umask(each(0o000, 0o022, 0o277))
    stdout = "{cv_report}\nWrote restoration 1 to old.txt, replacing the file that was there.\n"
    expect run_command(force_old) == CommandResult { stdout }
    expect read_file("old.txt") == restored_cv and mode_of("old.txt") == new_mode
    expect mode_of("in") == 0o640
  })
}

test "the old file's owner keeps a public restoration, but not a private one" with scenarios {
  with_earlier_try(() => {
    (me, colleague) = (0, 1000)
    (mode, owner) = each((0o644, colleague), (0o600, me))
    file_details.chmod("in", mode)
    file_details.chmod("old.txt", 0o600)
    file_details.chown("old.txt", colleague, none)
    expect run_command(force_old).exit_code == 0
    expect file_details.metadata("old.txt", follow: false)?.user == owner
  })
}

test "wherever a private replacement is stopped, others can read none of it" with scenarios {
  with_earlier_try(() => {
    file_details.chmod("in", 0o600)
    io.sync_all(["in", "old.txt"])  // Otherwise a power cut can undo the setup.
    set_umask(0)
    simulate(() => { _ = run_command(force_old) })
    for name in file_names() {
      expect mode_of(name) == 0o600 or (name == "old.txt" and read_file(name) == earlier_try)
    }
  })
}

test "a readable file that takes the name doesn't expose a private restoration" with scenarios {
  with_earlier_try(() => {
    file_details.chmod("in", 0o600)
    file_details.chmod("old.txt", 0o600)
    write_file("readable", earlier_try)
    run_with_change_at_each_step(force_old, () => io.rename("readable", "old.txt"))
    expect mode_of("old.txt") == 0o600 or read_file("old.txt") == earlier_try
  })
}
