// The line that a flipped bit changed is quoted safely, and with any cut marked.
import server/scenarios { CommandResult, run_command }
import ../main { arguments_for, with_file }

test "a quote has the whole line, or shows where it's cut" with scenarios {
  (file, checksum, found, offset, line, quoted) = each(
    (
      "Salary: $150,000 a year, from 1 March 2018\n",
      "f566f080",
      "ec7dc1c1",
      41,
      1,
      "Salary: $150,000 a year, from 1 March 2018",
    ),
    (
      "Ann Lee\nCafé Bleu, Lyon: ran the kitchen, the counter and a staff of twelve from spring 2018,"
        + " and doubled the takings within two years by opening a terrace for the evenings\n"
        + "References on request\n",
      "c88a4303",
      "c43483ee",
      92,
      2,
      "… Bleu, Lyon: ran the kitchen, the counter and a staff of twelve from spring 2018,"
        + " and doubled the takings within two years by opening a terrace for the evenings",
    ),
    (
      "Head baker at the Old Mill, where I ran the ovens and trained ten staff from 2018,"
        + " then moved to Lyon to open a bakery of my own, with a terrace and a small café next door\n",
      "236b63c2",
      "72a579db",
      80,
      1,
      "Head baker at the Old Mill, where I ran the ovens and trained ten staff from 2018,"
        + " then moved to Lyon to open a bakery of my own, with a terrace and a small caf…",
    ),
  )
  with_file(file, () => {
    stdout = """
      Expected: {file.size} bytes, CRC-32 {checksum}
      Found:    {file.size} bytes, CRC-32 {found}

      Explained: one restoration has the expected length and checksum.

      Restoration 1, after 1 mishap:
        - A bit flipped at offset {offset} of the original: 0x39 '9' became 0x38 '8'.
            Line {line} was: {quoted.replace("2018", "2019")}
            Line {line} now: {quoted}
        The content changed: check the place where the bit flipped.

      """
    expect run_command("in --length {file.size} --checksum {checksum}") == CommandResult { stdout }
  })
}

test "a line of Latin-1 isn't quoted" with scenarios {
  with_file("£700 a month at the café\n", () => {
    stdout = """
      Expected: 25 bytes, CRC-32 f57fcc93
      Found:    27 bytes, CRC-32 2fa9909d

      Explained: one restoration has the expected length and checksum.

      Restoration 1, after 2 mishaps:
        - A bit flipped at offset 1 of the original: 0x35 '5' became 0x37 '7'.
        - The text was read as Windows-1252 and encoded again as UTF-8.
        The content changed: check the place where the bit flipped.
        The content changed: characters outside ASCII, such as accented letters, were re-encoded.

      """
    expect run_command("in --length 25 --checksum f57fcc93") == CommandResult { stdout }
  })
}

test "a quote can't send commands to the terminal" with scenarios {
  with_file("a\u{1b}[2J", () => {
    stdout = run_command(arguments_for("a;[2J")).stdout
    expect stdout.contains("now: a\u{fffd}[2J") and not stdout.contains("\u{1b}")
  })
}
