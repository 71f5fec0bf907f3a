// The report says whether the content changed, and never reassures wrongly.
import server/scenarios { CommandResult, run_command, write_file }
import ../main { arguments_for, with_file }

test "the owner is only reassured if no words changed" with scenarios {
  with_file("", () => {
    for (damaged, explanation, impact) in [
      ("\u{feff}é 100\n", "mark was added", "no words changed"),
      ("é 100", "(LF) was removed", "no words changed"),
      ("é 100\n\n", "(LF) was added", "no words changed"),
      ("é 100\n  ", "2 bytes of 0x20", "no words changed"),
      ("é 100\n00", "2 bytes of 0x30", "The content changed"),
      ("Ã© 100\n", "encoded again", "The content changed"),
      ("é 100*", "0x0a became 0x2a", "The content changed"),
    ] {
      write_file("in", damaged)
      stdout = run_command(arguments_for("é 100\n")).stdout
      expect stdout.contains(explanation) and stdout.contains(impact)
    }
  })
}

test "a flipped bit doesn't hide the other changes to the content" with scenarios {
  with_file("CafÃ© 2018 owes 100000", () => {
    stdout = run_command(arguments_for("Café 2019 owes 100")).stdout
    expect stdout.contains("where the bit flipped")
    expect stdout.contains("accented letters") and stdout.contains("extra characters")
  })
}

test "the owner isn't reassured about UTF-16 text that a conversion has garbled" with scenarios {
  // This was "a\nb", and now reads "a਍戀".
  with_file([0xff, 0xfe, 'a', 0, '\r', '\n', 0, 'b', 0], () => {
    stdout = run_command(arguments_for([0xff, 0xfe, 'a', 0, '\n', 0, 'b', 0])).stdout
    expect stdout.contains("from LF to CRLF") and not stdout.contains("no words changed")
  })
}

test "UTF-16 with no mark is known by its zeros" with scenarios {
  with_file("A\0n\0n\0\r\n\0L\0e\0e\0", () => {
    stdout = """
      Expected: 14 bytes, CRC-32 fe68aa99
      Found:    15 bytes, CRC-32 5e0361f9

      Explained: one restoration has the expected length and checksum.

      Restoration 1, after 1 mishap:
        - Line endings were converted from LF to CRLF.
        The file looks like binary data, UTF-16 or UTF-32, which may be broken until it's restored.

      """
    expect run_command("in --length 14 --checksum fe68aa99") == CommandResult { stdout }
  })
}

test "a bit that flipped in the padding is listed, but judged as padding" with scenarios {
  (byte, found, shown, impact) = each(
    (
      "\u{10}",
      "fb6353fd",
      "0x10",
      "If the file is plain text, no words changed. Any other kind may be broken until it's restored.",
    ),
    (
      "@",
      "41d80ea9",
      "0x40 '@'",
      "The content changed: the padding shows as extra characters at the end.",
    ),
  )
  with_file("hello\nworld\n\0\0{byte}\0", () => {
    stdout = """
      Expected: 12 bytes, CRC-32 c4c55dff
      Found:    16 bytes, CRC-32 {found}

      Explained: one restoration has the expected length and checksum.

      Restoration 1, after 2 mishaps:
        - The end was padded with 4 bytes of 0x00.
        - A bit flipped at offset 14 of this file: 0x00 became {shown}.
        {impact}

      """
    expect run_command("in --length 12 --checksum c4c55dff") == CommandResult { stdout }
  })
}

test "a bit that flipped in an added mark is to be checked" with scenarios {
  with_file("\u{fefe}Ann Lee\n", () => {
    stdout = """
      Expected: 8 bytes, CRC-32 cf22f33e
      Found:    11 bytes, CRC-32 83faa11b

      Explained: one restoration has the expected length and checksum.

      Restoration 1, after 2 mishaps:
        - A UTF-8 byte-order mark was added at the start.
        - A bit flipped at offset 2 of this file: 0xbf became 0xbe.
        The content changed: check the place where the bit flipped.

      """
    expect run_command("in --length 8 --checksum cf22f33e") == CommandResult { stdout }
  })
}
