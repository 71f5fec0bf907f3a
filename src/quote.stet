// Cuts out the part of a line that's quoted around a flipped bit.
import ./charset { max_char_tail }
import ./stream { Excerpt }

// How many bytes to quote on each side of the flipped byte.
const radius = 80

// The extra bytes show whether the line goes on, and whether the quote would split a character.
pub const excerpt_radius = radius + max_char_tail

// The same stretch of a line, before and after the flip. Where it's cut, the line goes on.
pub data Quote { line: Int, was: List<u8>, now: List<u8>, is_start_cut: Bool, is_end_cut: Bool }

// Takes an excerpt of the original that reaches `excerpt_radius` each way, and the bit that flipped
// in its middle. Returns none if the stretch to quote isn't text.
pub fn of(excerpt: Excerpt, mask: u8) -> Quote? {
  Excerpt { bytes, at, line } = excerpt
  (line_start, line_end) = line_around(bytes, at)
  start = char_across(bytes, max(line_start, at - radius)).1
  end = char_across(bytes, min(line_end, at + 1 + radius)).0
  was = bytes[start..end]
  if not is_text(was) { return none }

  now = concat([bytes[start..at], [bytes[at] ^ mask], bytes[at + 1..end]])
  Quote { line, was, now, is_start_cut: start > line_start, is_end_cut: end < line_end }
}

// Returns where the line starts and ends. A line ending that was hit doesn't count as one.
fn line_around(bytes: [u8], at: Size) -> (Size, Size) {
  before = if bytes[..at + 1].ends_with("\r\n") { bytes[..at - 1] } else { bytes[..at] }
  after = bytes[at + 1..]
  (
    before.find_last_where(is_line_break).map(found => found + 1) else 0,
    at + 1 + (after.find_where(is_line_break) else after.size),
  )
}

// Returns the start and end of the character that this cut would split, or else the cut for both.
fn char_across(bytes: [u8], cut: Size) -> (Size, Size) {
  for start in max(cut - max_char_tail, 0)..cut {
    if bytes.decode_char(start) is some((_, size)) and start + size > cut {
      return (start, start + size)
    }
  }

  (cut, cut)
}

fn is_line_break(byte: u8) -> Bool { byte is '\n' | '\r' }

fn is_text(bytes: [u8]) -> Bool {
  bytes.utf8() is not none and bytes.all(byte => byte >= ' ' or byte.is_space())
}
