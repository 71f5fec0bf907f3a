// These tests read each quote as the report shows it.
import printf
import ./model
import ./report { describe_flip_at, describe_flip_unquoted }
import ./syndrome { Change }

test "binary data isn't quoted" {
  expect describe_flip_at(1, [0, 'a', 0xff])
    == "A bit flipped at offset 1 of the original: 0x60 '`' became 0x61 'a'."
}

test "a quote starts and ends with whole characters" {
  side = "é".repeat(39)
  expect describe_flip_at(101, "{"é".repeat(50)} b {"é".repeat(50)}")
    .ends_with("Line 1 was: …{side} c {side}…\n      Line 1 now: …{side} b {side}…")
}

// What the lines that are quoted are made of.
table Unit     | bytes: [u8] {
  letter       | "a"
  accent       | "é"
  sign         | "€"
  face         | "😀"
  lf           | "\n"
  cr           | "\r"
  crlf         | "\r\n"
  latin_pound  | [0xa3]
  latin_accent | [0xe9]
  cut_short    | [0xf0, 0x9f, 0x98]
  zero         | [0]
}

// What the report should say after describing the flip, worked out from the whole original.
fn quotes_of(original: [u8], bit: Change) -> Text {
  // A line ending that was hit no longer divides its two lines.
  is_hit = List.filled_by(original.size, at => {
    at == bit.offset or (at + 1 == bit.offset and original[at..].starts_with("\r\n"))
  })

  var line = List<(Size, Size)>(), at: Size = 0
  while at < original.size {
    end = at + (original.decode_char(at)?.1 else 1)
    if original[at] is not '\n' | '\r' or is_hit[at] {
      line.push((at, end))
    } else if at < bit.offset {
      line.clear()
    } else {
      break
    }

    at = end
  }

  near = line.filter(((from, to)) => from >= bit.offset - 80 and to - 1 <= bit.offset + 80)
  (start, stop) = (near[0].0, near[near.size - 1].1)
  if original[start..stop].utf8() is none or original[start..stop].has(0) { return "" }

  damaged = model.apply(original, :flipped(:early(bit))) else panic("the bit is in the file")
  before = if near.first() == line.first() { "" } else { "…" }
  after = if near.last() == line.last() { "" } else { "…" }
  number = original[..bit.offset].count(byte => byte == '\n') + 1
  was = printf.replace_control_chars(original[start..stop].utf8_lossy())
  now = printf.replace_control_chars(damaged[start..stop].utf8_lossy())
  "\n      Line {number} was: {before}{was}{after}\n      Line {number} now: {before}{now}{after}"
}

fn check_quotes(original: [u8], offset: Size) {
  bit = Change { offset, mask: 1 }
  damaged = model.apply(original, :flipped(:early(bit))) else panic("the bit is in the file")
  expect describe_flip_at(offset, damaged)
    == describe_flip_unquoted(bit, original[offset]) + quotes_of(original, bit)
}

test "wherever a bit flips, the quote is the line's 80 bytes each way, with any cut marked" (
  runs: List<(Unit, u8)>,
) {
  original = runs.first_items(8).flat_map(((unit, count)) => {
    is_text = unit is :letter | :accent | :sign | :face
    unit.bytes.repeat(if is_text { count % 100 } else { 1 })
  })

  for offset in 0..original.size { check_quotes(original, offset) }
}

test "a quote is right whatever is at its limit, or at the end of its line" {
  for outer in Unit.all.map(unit => copy unit.bytes) + [[]] {
    for inner in Unit.all {
      for gap in 72..=82 {
        filler = "x".repeat(gap)
        left = concat([outer, inner.bytes, filler])
        check_quotes(concat([left, "9"]), left.size)
        check_quotes(concat(["9", filler, inner.bytes, outer]), 0)
      }
    }
  }
}

test "a line whose ending was hit is quoted with the next" {
  expect describe_flip_at(3, "one\u{b}two\n")
    .ends_with("was: one\u{fffd}two\n      Line 1 now: one\u{fffd}two")
  expect describe_flip_at(4, "one\r\u{b}two\r\n").contains("Line 1 was: one\u{fffd}\u{fffd}two\n")
}
