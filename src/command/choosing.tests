// A result that's ambiguous or may be a coincidence says so, and isn't written until it's picked.
import server/scenarios { CommandResult, read_file, read_file_bytes, run_command, write_file }
import ../main { ambiguous_arguments, ambiguous_file, arguments_for, earlier_try, with_file }
import ../model

test "two restorations are both shown, and called ambiguous" with scenarios {
  with_file(ambiguous_file(), () => {
    result = run_command(ambiguous_arguments)
    expect result.exit_code == 3
    expect result.stdout.contains("Ambiguous: 2 different restorations")
    expect result.stdout.contains("from LF to CRLF") and result.stdout.contains("from CR to CRLF")
  })
}

test "every restoration is shown in full, and a flipped bit comes last among equals"
    with scenarios {
  with_file(model.four_way_file, () => {
    stdout = """
      Expected: 47 bytes, CRC-32 123e44c7
      Found:    49 bytes, CRC-32 f183db46

      Ambiguous: 3 different restorations have the expected length and checksum.

      Restoration 1, after 1 mishap:
        - Line endings were converted from LF to CRLF.
        The file looks like binary data, UTF-16 or UTF-32, which may be broken until it's restored.

      Restoration 2, after 2 mishaps:
        - A UTF-8 byte-order mark was removed from the start.
        - The end was padded with 5 bytes of 0x00.
        If the file is plain text, no words changed. Any other kind may be broken until it's restored.

      Restoration 3, after 2 mishaps:
        - A bit flipped at offset 5 of the original: 0x45 'E' became 0x65 'e'.
            Line 2 was: dedEdgdedffgggeddddd
            Line 2 now: dededgdedffgggeddddd
        - The end was padded with 2 bytes of 0x00.
        The content changed: check the place where the bit flipped.
        The file looks like binary data, UTF-16 or UTF-32, which may be broken until it's restored.

      """
    expect run_command("in -l 47 -c 123e44c7 -m 2") == CommandResult { exit_code: 3, stdout }
  })
}

test "an ambiguous restoration is only written once it's picked" with scenarios {
  with_file(ambiguous_file(), () => {
    expect run_command("{ambiguous_arguments} -o new").exit_code == 3
    expect run_command("{ambiguous_arguments} -o new --pick 3").stderr
      == "mismatch: there's no restoration 3\n"
    expect run_command("{ambiguous_arguments} -o new --pick 0").exit_code == 2
    expect run_command("{ambiguous_arguments} --pick 1").exit_code == 2
    expect read_file("new") is none

    expect run_command("{ambiguous_arguments} -o new --pick 2").exit_code == 0
    expect read_file_bytes("new") == model.colliding_text('\r')
  })
}

test "--pick writes the restoration that the report gave that number" with scenarios {
  with_file(model.four_way_file, () => {
    for i, restoration in model.four_restorations {
      expect run_command("in -l 47 -c 123e44c7 -o new{i} -p {i + 1}").exit_code == 0
      expect read_file("new{i}") == restoration
    }
  })
}

test "a --pick past the only restoration writes nothing" with scenarios {
  with_file("Ann Lee\nBaker", () => {
    stdout = """
      Expected: 14 bytes, CRC-32 a9cb2502
      Found:    13 bytes, CRC-32 78e121c0

      Explained: one restoration has the expected length and checksum.

      Restoration 1, after 1 mishap:
        - A final newline (LF) was removed.
        If the file is plain text, no words changed. Any other kind may be broken until it's restored.

      """
    expect run_command("in --length 14 --checksum a9cb2502 --out new.txt --pick 2")
      == CommandResult { exit_code: 2, stdout, stderr: "mismatch: there's no restoration 2\n" }
    expect read_file("new.txt") is none
  })
}

test "a flipped bit in a large file comes with a warning" with scenarios {
  with_file("b" + "a".repeat(65535), () => {
    stdout = run_command(arguments_for("c" + "a".repeat(65535)) + " -m 1").stdout
    expect stdout.contains("can fit by coincidence for up to 1 file in 8,192.\n")
  })
}

test "the warning counts the bits that were tried in every part" with scenarios {
  parts = ["b", "x"].map(start => "--b\r\n:\r\n\r\n{start}{"a".repeat(65535)}\r\n")
  with_file(parts.join("") + "--b--", () => {
    stdout = run_command(arguments_for("c" + "a".repeat(65535)) + " -m 2").stdout
    expect stdout.contains("can fit by coincidence for up to 1 file in 4,096.\n")
  })
}

const uncertain = "\nUncertain: one restoration has the expected length and checksum,"
  + " but it may be a coincidence.\n"

const nothing_written = "\nNothing was written. Choose a restoration with --pick.\n"

fn log_of(lines: Size) -> Text { "one line of an ordinary log file\n".repeat(lines) }

test "a restoration that may well be a coincidence is only written once it's picked"
    with scenarios {
  log = log_of(15_000)
  with_file("n" + log[1..], () => {
    command = arguments_for(log)
    result = run_command(command)
    expect result.exit_code == 3 and result.stdout.contains(uncertain)
    expect result.stdout.contains("for up to 1 file in 90.")

    write_file("old.txt", earlier_try)
    for options in ["-o new", "-o old.txt --force"] {
      expect run_command("{command} {options}")
        == CommandResult { exit_code: 3, stdout: result.stdout + nothing_written }
    }

    expect run_command("{command} -o new --pick 2").stderr == "mismatch: there's no restoration 2\n"
    expect read_file("new") is none and read_file("old.txt") == earlier_try
    expect run_command("{command} -o new --pick 1")
      == CommandResult { stdout: "{result.stdout}\nWrote restoration 1 to new.\n" }
    expect read_file("new") == log
  })
}

test "a rarer coincidence is still called explained" with scenarios {
  log = log_of(12_000)
  with_file("n" + log[1..], () => {
    result = run_command("{arguments_for(log)} -o new")
    expect result.exit_code == 0 and result.stdout.contains("\nExplained: ")
    expect result.stdout.contains("for up to 1 file in 112.") and read_file("new") == log
  })
}
