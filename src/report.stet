// Puts the results into words.
import printf
import ./candidate { Candidate, Mishap }
import ./checksum { Algorithm, Expected }
import ./coincidence
import ./explanation { Explanation }
import ./impact { Impact }
import ./layer { Wrapper }
import ./quote { Quote }
import ./search { Findings }
import ./stream
import ./syndrome { Change }
import ./verdict { Verdict, may_well_be_chance }

pub fn intact(expected: Expected) -> Text {
  "The file is intact: {summary(expected.algorithm, expected.size, expected.checksum)}.\n"
}

pub fn mismatch(file: [u8], expected: Expected, findings: Findings, verdict: Verdict) -> Text {
  proved require verdict == Verdict(findings, expected.algorithm)
  claim result.contains(listing(findings.restorations))
  claim if findings.restorations.size > 1 {
    result.contains("Ambiguous: {findings.restorations.size} different restorations")
  }

  claim if may_well_be_chance(findings, expected.algorithm) {
    result.contains("Uncertain: one restoration")
  }

  restorations = findings.restorations
  algorithm = expected.algorithm
  var text = "Expected: {summary(algorithm, expected.size, expected.checksum)}\n"
    + "Found:    {summary(algorithm, file.size, algorithm.checksum(file))}\n\n"
  text.add("{headline(verdict)}\n")
  if verdict is :unexplained {
    return text + length_hint(file.size, expected.size) + wrapper_hint(findings.outer_wrapper)
  }

  text.add(listing(restorations))
  if restorations.any(found => found.candidate.flip is not none) {
    text.add(coincidence_warning(algorithm, findings.flips_tried))
  }

  text
}

fn listing(restorations: [Explanation]) -> Text {
  // Each restoration is shown once, in the search's order, under the number that --pick takes.
  claim result
    == range_list(0, restorations.size).flat_map(i => section(i + 1, restorations[i]).bytes)

  var text = ""
  for i, explanation in restorations { text.add(section(i + 1, explanation)) }
  text
}

fn section(number: Int, explanation: Explanation) -> Text {
  claim result.starts_with("\nRestoration {number}, ")
  claim every mishap in explanation.candidate.mishaps() {
    result.contains(describe(mishap, explanation))
  }

  claim every wrapper in explanation.layer.wrappers { result.contains(describe_wrapper(wrapper)) }

  var text =
    "\nRestoration {number}, after {explanation.mishap_count().with_noun("mishap", "mishaps")}:\n"
  lines = explanation.candidate.mishaps().map(mishap => describe(mishap, explanation))
    + explanation.layer.wrappers.map(describe_wrapper)
  for i, line in lines {
    invariant every k in 0..i { text.contains(lines[k]) }

    text.add("  - {line}\n")
  }

  text + "  {impact.of(explanation).map(describe_impact).join("\n  ")}\n"
}

fn coincidence_warning(algorithm: Algorithm, flips_tried: Int) -> Text {
  odds = coincidence.odds_for_caution(algorithm, flips_tried) else return ""
  how_often = if odds < 2 { "for most files" } else { "for up to 1 file in {odds.with_commas()}" }

  "\nCaution: at this size, a flipped bit can fit by coincidence {how_often}.\n"
    + "The simplest restoration is the likeliest, and a lower --max-mishaps leaves less to chance.\n"
}

fn headline(verdict: Verdict) -> Text {
  match verdict {
    :unexplained => "Unexplained: no short chain of the known mishaps fits this file."
    :explained => "Explained: one restoration has the expected length and checksum."
    :uncertain => "Uncertain: one restoration has the expected length and checksum, but it may be a coincidence."
    :ambiguous(count) =>
      "Ambiguous: {count} different restorations have the expected length and checksum."
  }
}

fn summary(algorithm: Algorithm, size: Size, checksum: u64) -> Text {
  "{byte_count(size)}, {algorithm.title} {algorithm.format(checksum)}"
}

fn byte_count(count: Int) -> Text {
  if count == 1 { "1 byte" } else { "{count.with_commas()} bytes" }
}

fn length_hint(size: Size, expected_size: Size) -> Text {
  hint = if size < expected_size {
    "It's {byte_count(expected_size - size)} shorter, so it may have been cut off or edited."
  } else if size > expected_size {
    "It's {byte_count(size - expected_size)} longer, so it may have been edited."
  } else {
    "Its length is right, so it may have been edited, or the checksum may be of another --algorithm."
  }

  "{hint}\n"
}

fn wrapper_hint(wrapper: Wrapper?) -> Text {
  kind = match wrapper {
    none => return ""
    some(:base64 | :data_url) => "base64"
    some(:form_part(_, _)) => "an upload form"
  }

  "It looks like {kind}, but no chain fits what's inside.\n"
}

fn describe(mishap: Mishap, explanation: Explanation) -> Text {
  Explanation { layer, candidate } = explanation
  file = layer.bytes()
  match mishap {
    :line_endings(endings) => "Line endings were converted {endings.description}."
    :misread(charset) => "The text was read as {charset.title} and encoded again as UTF-8."
    :mark_added => "A UTF-8 byte-order mark was added at the start."
    :mark_lost => "A UTF-8 byte-order mark was removed from the start."
    :final_newline(newline) => "A final newline {newline.description}."
    :padded(padding) =>
      "The end was padded with {byte_count(padding.count)} of {show_byte(padding.byte)}."
    :flipped(:early(bit)) => describe_early_flip(bit, file, candidate)
    :flipped(:late(bit)) => {
      place = if layer.wrappers.is_empty() { "this file" } else { "the unwrapped file" }
      describe_flip(bit, place, file[bit.offset] ^ bit.mask)
    }
  }
}

fn describe_wrapper(wrapper: Wrapper) -> Text {
  match wrapper {
    :base64 => "The file was encoded as base64."
    :data_url => "The file was encoded as a base64 data URL."
    :form_part(number, count) => "The file was sent as part {number} of {count} of an upload form."
  }
}

fn describe_flip(bit: Change, place: Str, was: u8) -> Text {
  change = "{show_byte(was)} became {show_byte(was ^ bit.mask)}"
  "A bit flipped at offset {bit.offset.with_commas()} of {place}: {change}."
}

fn describe_early_flip(bit: Change, file: [u8], candidate: Candidate) -> Text {
  excerpt = stream.again(() => stream.excerpt(file, candidate, bit.offset, quote.excerpt_radius))
  quoted = quote.of(excerpt, bit.mask).map(show_quote) else ""
  describe_flip(bit, "the original", excerpt.bytes[excerpt.at]) + quoted
}

fn show_quote(quote: Quote) -> Text {
  opening = if quote.is_start_cut { "…" } else { "" }
  closing = if quote.is_end_cut { "…" } else { "" }
  "\n      Line {quote.line} was: {opening}{printable(quote.was)}{closing}"
    + "\n      Line {quote.line} now: {opening}{printable(quote.now)}{closing}"
}

// The file may be anyone's, so it mustn't be able to send commands to the terminal.
fn printable(bytes: [u8]) -> Text {
  printf.replace_control_chars(bytes.replace("\t", " ").utf8_lossy())
}

fn describe_impact(impact: Impact) -> Str {
  match impact {
    :no_byte_changed => "No byte of the content changed."
    :no_word_changed => "If the file is plain text, no words changed. Any other kind may be broken until it's restored."
    :bit_flipped => "The content changed: check the place where the bit flipped."
    :characters_reencoded =>
      "The content changed: characters outside ASCII, such as accented letters, were re-encoded."
    :padding_shows => "The content changed: the padding shows as extra characters at the end."
    :not_plain_text =>
      "The file looks like binary data, UTF-16 or UTF-32, which may be broken until it's restored."
    :wrapped => "The file is wrapped, so it may not open until it's restored."
  }
}

fn show_byte(byte: u8) -> Text {
  hex = "0x{Int(byte).hex(2)}"
  if byte is ' '..='~' { "{hex} '{Char(byte)}'" } else { hex }
}
