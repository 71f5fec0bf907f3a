// Puts the results into words.
import ./candidate { Candidate, Mishap }
import ./checksum { Expected }

pub fn intact(expected: Expected) -> Text { "The file is intact: {summary(expected)}.\n" }

pub fn mismatch(file: [u8], expected: Expected, restorations: [Candidate]) -> Text {
  actual = Expected { ..expected, size: file.size, checksum: expected.algorithm.checksum(file) }
  var text = "Expected: {summary(expected)}\nFound:    {summary(actual)}\n\n"
  if restorations.is_empty() { return text + unexplained(file.size, expected.size) }

  text.add(verdict(restorations.size))
  for i, candidate in restorations {
    text.add(
      "\nRestoration {i + 1}, after {candidate.mishap_count().with_noun("mishap", "mishaps")}:\n"
    )
    for mishap in candidate.mishaps() { text.add("  - {describe(mishap)}\n") }
    text.add("  {impact(candidate)}\n")
  }

  text
}

fn verdict(count: Size) -> Text {
  if count == 1 {
    return "Explained: one restoration has the expected length and checksum.\n"
  }

  "Ambiguous: {count} different restorations have the expected length and checksum.\n"
}

fn summary(file: Expected) -> Text {
  "{byte_count(file.size)}, {file.algorithm.title} {file.algorithm.format(file.checksum)}"
}

fn byte_count(count: Int) -> Text {
  if count == 1 { "1 byte" } else { "{count.with_commas()} bytes" }
}

fn unexplained(size: Size, expected_size: Size) -> Text {
  hint = if size < expected_size {
    "It's {byte_count(expected_size - size)} shorter, so it may have been cut off or edited."
  } else if size > expected_size {
    "It's {byte_count(size - expected_size)} longer, so it may have been edited."
  } else {
    "Its length is right, so it may have been edited, or the checksum may be of another --algorithm."
  }

  "Unexplained: no short chain of the known mishaps fits this file.\n{hint}\n"
}

fn describe(mishap: Mishap) -> Text {
  match mishap {
    :line_endings(endings) => "Line endings were converted {endings.description}."
    :misread(charset) => "The text was read as {charset.title} and encoded again as UTF-8."
    :mark_added => "A UTF-8 byte-order mark was added at the start."
    :mark_lost => "A UTF-8 byte-order mark was removed from the start."
    :final_newline(newline) => "A final newline {newline.description}."
    :padded(padding) =>
      "The end was padded with {byte_count(padding.count)} of {show_byte(padding.byte)}."
  }
}

// Answers the owner's question: did anything important change?
fn impact(candidate: Candidate) -> Str {
  if candidate.conversion.doubling is not :single {
    return "The content changed: characters outside ASCII, such as accented letters, were re-encoded."
  }

  "If the file is plain text, no words changed. Any other kind may be broken until it's restored."
}

fn show_byte(byte: u8) -> Text {
  hex = "0x{Int(byte).hex(2)}"
  if byte is ' '..='~' { "{hex} '{Char(byte)}'" } else { hex }
}
