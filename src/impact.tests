// These tests read each impact as the report words it.
import ./candidate { Mishap }
import ./charset { Charset }
import ./checksum { Algorithm, Expected }
import ./conversion { LineEndings }
import ./edges { Padding }
import ./model
import ./report
import ./search
import ./verdict { Verdict }
import ./wrapper_model

// Reports on a file whose original is known, as main would.
fn report_on(damaged: [u8], original: [u8]) -> Text {
  algorithm = Algorithm.crc64xz
  expected = Expected { algorithm, size: original.size, checksum: algorithm.checksum(original) }
  findings = search.search(damaged, expected, 4)
  report.mismatch(damaged, expected, findings, Verdict(findings, algorithm))
}

table Encoding | width: Size | is_big_endian: Bool {
  utf_8        | 1           | false
  utf_16_le    | 2           | false
  utf_16_be    | 2           | true
  utf_32_le    | 4           | false
  utf_32_be    | 4           | true
}

fn Encoding.encode(self, text: Str) -> List<u8> {
  if self is :utf_8 { return copy text.bytes }
  text.char_list().flat_map(char => {
    unit = copy u32(Int(char)).le_bytes()[..@width]
    if @is_big_endian { unit.reversed() } else { unit }
  })
}

// What a reader sees, as the bytes of each word. Marks, spaces and control characters don't show.
fn Encoding.words(self, bytes: [u8]) -> List<List<u8>> {
  blanks = List.filled_by(0x21, code => @encode("{Char(u8(code))}"))
  var rest = bytes, words: List<List<u8>> = [[]]
  while rest.strip_prefix(@encode("\u{feff}")) is some(after) { rest = after }
  for unit in rest.chunks(@width) {
    if blanks.has(copy unit) { words.push([]) } else { words[words.size - 1].extend(unit) }
  }

  words.filter(word => not word.is_empty())
}

table Glyph | text: Str {
  letter    | "a"
  accent    | "é"
  space     | " "
  lf        | "\n"
  crlf      | "\r\n"
  above     | "上"  // In UTF-16, one of its bytes is an LF.
}

test "nobody is told that no words changed if a reader would see others" (
  glyphs: List<Glyph>,
  encoding: Encoding,
  is_marked: Bool,
  endings: LineEndings,
  charset: Charset,
  byte: u8,
) {
  // With no mark and no ASCII, nothing could tell UTF-16 from UTF-8.
  start = if is_marked { "\u{feff}" } else { "a" }
  original = encoding.encode(start + glyphs.map(glyph => glyph.text).join(""))
  mishaps: List<Mishap> = [
    :line_endings(endings),
    :misread(charset),
    :mark_added,
    :mark_lost,
    :final_newline(:lf_added),
    :final_newline(:lf_lost),
    :padded(Padding { byte, count: 3 }),
  ]

  for mishap in mishaps {
    damaged = model.apply(original, mishap) else continue
    if report_on(damaged, original).contains("no words changed") {
      expect encoding.words(damaged) == encoding.words(original)
    }
  }
}

test "a chain gets every warning that any of its mishaps would get alone" {
  original = each(Encoding.utf_8, Encoding.utf_16_le).encode("é 100\n")
  all: List<Mishap> = [
    :flipped(:early(model.bit_at(0))),
    :line_endings(:lf_to_crlf),
    :misread(:latin_1),
    :padded(Padding { byte: each(' ', '0'), count: 3 }),
  ]

  var chain = List<Mishap>()
  for mishap in all {
    if each(false, true) { chain.push(mishap) }
  }

  whole = report_on(try model.replay(original, chain), original)
  for mishap in chain {
    for line in report_on(try model.apply(original, mishap), original).lines() {
      if line.starts_with("  The ") { expect whole.contains(line) }
    }
  }
}

// What else may happen to a padded file, other than the flip.
table Setting   | before: List<Mishap>          | after: List<Mishap> {
  alone         | []                            | []
  marked        | [:mark_added]                 | []
  newline_first | [:final_newline(:crlf_added)] | []
  newline_last  | []                            | [:final_newline(:crlf_added)]
  converted     | []                            | [:line_endings(:lf_to_crlf)]
  misread       | []                            | [:misread(:latin_1)]
}

test "padding is judged by the bytes that it has now, and any other flip is to be checked" {
  original = "héllo\nworld."
  setting = each(Setting.all)
  padding = Padding { byte: each(0, '\n', ' ', '!', 0x80), count: 4 }
  unpadded = try model.replay(original, setting.before + setting.after)
  padded = try model.replay(original, setting.before + [:padded(padding)] + setting.after)
  start = padded.common_prefix(unpadded).size
  end = start + padded.size - unpadded.size
  for position in 0..8 * padded.size {
    bit = model.bit_at(position)
    damaged = try model.apply(padded, :flipped(:late(bit)))
    text = report_on(damaged, original)
    expect text.contains("A bit flipped")
    expect text.contains("check the place") == not (start <= bit.offset < end)
    expect text.contains("extra characters") == damaged[start..end].any(byte => byte > 0x20)
  }
}

test "a wrapped file's report says what the unwrapped file's would" {
  (damaged, original) =
    each(("a\r\n", "a\n"), ("a\0\r\n", "a\0\n"), ("x\n2018", "x\n2019"), ("Ã©00", "é"))
  style = wrapper_model.Base64Style { is_url_safe: false, is_padded: true }
  var lines = report_on(damaged, original)
    .lines()
    .filter(line => line.starts_with("  "))
    .map(line => copy line)
  last_mishap = try lines.find_last_where(
    line => not line.starts_with("  The ") and not line.starts_with("  If ")
  )
  lines.insert(last_mishap + 1, "  - The file was encoded as base64.")
  lines.push("  The file is wrapped, so it may not open until it's restored.")
  expect report_on(style.encode(damaged), original).ends_with(":\n{lines.join("\n")}\n")
}
