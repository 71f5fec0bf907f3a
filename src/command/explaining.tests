// Any file is called intact, explained by its mishaps in order, or called unexplained.
import server/scenarios { CommandResult, read_file, run_command }
import ../main { arguments_for, cv_options, cv_report, damaged_cv, with_file }

test "a file that matches needs no explanation" with scenarios {
  with_file("123456789", () => {
    expect run_command("in --length 9 --checksum cbf43926")
      == CommandResult { stdout: "The file is intact: 9 bytes, CRC-32 cbf43926.\n" }
    expect run_command("in -l 9 -c 930766865 -a cksum")
      == CommandResult { stdout: "The file is intact: 9 bytes, cksum 930766865.\n" }
    expect run_command("in -l 8 -c cbf43926").exit_code == 1
  })
}

test "converted line endings are explained" with scenarios {
  with_file(damaged_cv, () => {
    expect run_command("in {cv_options}") == CommandResult { stdout: cv_report }
  })
}

test "line endings that were converted twice over are one mishap" with scenarios {
  with_file("Ann Lee\r\r\nBaker\r\r\n", () => {
    stdout = """
      Expected: 14 bytes, CRC-64/XZ de7d58549ca1e0be
      Found:    18 bytes, CRC-64/XZ cf484b81787b4c75

      Explained: one restoration has the expected length and checksum.

      Restoration 1, after 1 mishap:
        - Line endings were converted from LF to CRLF twice over.
        If the file is plain text, no words changed. Any other kind may be broken until it's restored.

      """
    expect run_command("in --length 14 --checksum de7d58549ca1e0be --algorithm crc64xz")
      == CommandResult { stdout }
  })
}

test "a file with CR line endings that lost its final newline is restored" with scenarios {
  with_file(each("a\rb", "a\nb"), () => {
    expect run_command("{arguments_for("a\rb\r")} -o new").exit_code == 0
    expect read_file("new") == "a\rb\r"
  })
}

test "a lost mark and CRLFs that became LFs are explained, by cksum" with scenarios {
  with_file("Ann Lee\nBaker\n", () => {
    stdout = """
      Expected: 19 bytes, cksum 861605564
      Found:    14 bytes, cksum 1068595079

      Explained: one restoration has the expected length and checksum.

      Restoration 1, after 2 mishaps:
        - A UTF-8 byte-order mark was removed from the start.
        - Line endings were converted from CRLF to LF.
        If the file is plain text, no words changed. Any other kind may be broken until it's restored.

      """
    expect run_command("in --length 19 --checksum 861605564 --algorithm cksum")
      == CommandResult { stdout }
  })
}

test "a mark that was added and then misread twice is explained, by a checksum in base64"
    with scenarios {
  with_file("Ã¯Â»Â¿ZoÃƒÂ«Ã¢â‚¬â„¢s cafÃƒÂ©\n", () => {
    stdout = """
      Expected: 15 bytes, CRC-64/NVME b9ed74bfd504eabd
      Found:    54 bytes, CRC-64/NVME 1eee8bd512027a8b

      Explained: one restoration has the expected length and checksum.

      Restoration 1, after 3 mishaps:
        - A UTF-8 byte-order mark was added at the start.
        - The text was read as Windows-1252 and encoded again as UTF-8.
        - The text was read as Windows-1252 and encoded again as UTF-8.
        The content changed: characters outside ASCII, such as accented letters, were re-encoded.

      """
    expect run_command("in --length 15 --checksum ue10v9UE6r0= --algorithm crc64nvme")
      == CommandResult { stdout }
  })
}

test "a chain is listed in order, and a flipped bit is quoted" with scenarios {
  with_file("RÃ©sumÃ©\r\nCafÃ© manager since 2018\r\n\0\0\0", () => {
    result = run_command(arguments_for("Résumé\nCafé manager since 2019\n"))
    ending = """
      Restoration 1, after 4 mishaps:
        - A bit flipped at offset 32 of the original: 0x39 '9' became 0x38 '8'.
            Line 2 was: Café manager since 2019
            Line 2 now: Café manager since 2018
        - Line endings were converted from LF to CRLF.
        - The text was read as Windows-1252 and encoded again as UTF-8.
        - The end was padded with 3 bytes of 0x00.
        The content changed: check the place where the bit flipped.
        The content changed: characters outside ASCII, such as accented letters, were re-encoded.

      """
    expect result.exit_code == 0 and result.stdout.ends_with(ending)
  })
}

test "a flipped bit in a converted line ending is placed in the damaged file" with scenarios {
  with_file("a\r\nb-\n", () => {
    stdout = run_command(arguments_for("a\nb\n")).stdout
    expect stdout.contains("A bit flipped at offset 4 of this file: 0x0d became 0x2d '-'.")
  })
}

test "a file that can't be explained exits with 1, and gets a hint" with scenarios {
  with_file("abc", () => {
    for (length, hint) in [(5, "2 bytes shorter"), (2, "1 byte longer"), (3, "length is right")] {
      result = run_command("in -l {length} -c 0")
      expect result.exit_code == 1
      expect result.stdout.contains("Unexplained") and result.stdout.contains(hint)
    }
  })
}

test "an empty file and an enormous length are handled" with scenarios {
  with_file("", () => {
    expect run_command("in -l 0 -c 0").exit_code == 0
    expect run_command("in -l 0 -c 1").exit_code == 1
    expect run_command(arguments_for("\n")).exit_code == 0
    expect run_command("in -l {1 << 56} -c 0").exit_code == 1
  })
}

test "any file and any checksum get an answer" (file: List<u8>, growth: i8, checksum: u32)
    with scenarios {
  with_file(file, () => {
    result =
      run_command("in -l {max(file.size + Int(growth) % 8, 0)} -c {u64(checksum).hex(8)} -m 7")
    expect result.exit_code is 0 | 1 | 3 and result.stderr == ""
  })
}
