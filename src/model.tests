// The mishaps as they happen, written plainly and with none of the code that undoes them.
import ./candidate { Mishap }
import ./charset { Charset }
import ./conversion { Conversion, LineEndings }
import ./edges { Padding }
import ./syndrome { Change }

// Generated files are made of these, so that they're dense in the bytes that matter.
pub table Piece | bytes: [u8] {
  letter        | "a"
  words         | "some words that fill more than one vector"
  lf            | "\n"
  cr            | "\r"
  crlf          | "\r\n"
  star          | "*"  // This is one bit from LF.
  dash          | "-"  // This is one bit from CR.
  zero          | [0]
  mark          | "\u{feff}"
  accent        | "é"
  quote         | "’"
  garbled       | "Ã©"
  capital       | "Ü"  // Misread as Windows-1252, its second byte is "œ".
  binary        | [0xff, 0x81, 0x98]
}

pub fn join(pieces: [Piece]) -> List<u8> { pieces.flat_map(piece => copy piece.bytes) }

pub fn convert_line_endings(bytes: [u8], endings: LineEndings) -> List<u8> {
  match endings {
    :lf_to_crlf => bytes.replace("\n", "\r\n")
    :crlf_to_lf => bytes.replace("\r\n", "\n")
    :lf_to_cr => bytes.replace("\n", "\r")
    :cr_to_lf => bytes.replace("\r", "\n")
    :crlf_to_cr => bytes.replace("\r\n", "\r")
    :cr_to_crlf => bytes.replace("\r", "\r\n")
    :lf_to_crcrlf => bytes.replace("\n", "\r\n").replace("\n", "\r\n")
  }
}

// A conversion destroys information if some lines already have the ending that it writes.
pub fn is_reversible(bytes: [u8], endings: LineEndings) -> Bool {
  match endings {
    :lf_to_crlf | :cr_to_crlf | :lf_to_crcrlf => true
    :crlf_to_lf => not bytes.replace("\r\n", "").has('\n')
    :crlf_to_cr => not bytes.replace("\r\n", "").has('\r')
    :lf_to_cr => not bytes.has('\r')
    :cr_to_lf => not bytes.has('\n')
  }
}

pub fn misread(bytes: [u8], charset: Charset) -> List<u8> {
  windows = "€\u{81}‚ƒ„…†‡ˆ‰Š‹Œ\u{8d}Ž\u{8f}\u{90}‘’“”•–—˜™š›œ\u{9d}žŸ".char_list()
  var text = ""
  for byte in bytes {
    is_special = charset is :windows_1252 and byte is 0x80..=0x9f
    text.push_char(if is_special { windows[byte - 0x80] } else { Char(byte) })
  }

  text.into_bytes()
}

pub fn convert(original: [u8], conversion: Conversion) -> List<u8> {
  var bytes = copy original
  if conversion.line_endings is some(endings) { bytes = convert_line_endings(bytes, endings) }
  for charset in conversion.misreadings.charsets() { bytes = misread(bytes, charset) }
  bytes
}

// Whether an LF of padding would join the file's last CR, and the chain would convert the two as a
// CRLF. That isn't searched for, as NOTES.md says.
pub fn completes_crlf(bytes: [u8], padding: Padding, chain: [Mishap]) -> Bool {
  bytes.ends_with("\r")
    and padding.byte == '\n'
    and chain.any(mishap => mishap is :line_endings(:crlf_to_lf | :crlf_to_cr))
}

// Returns the file after the mishap, or none if it couldn't happen to this file.
pub fn apply(bytes: [u8], mishap: Mishap) -> List<u8>? {
  match mishap {
    :line_endings(endings) => convert_line_endings(bytes, endings)
    :misread(charset) => misread(bytes, charset)
    :mark_added => concat([[0xef, 0xbb, 0xbf], bytes])
    :mark_lost => copy try bytes.strip_prefix([0xef, 0xbb, 0xbf])
    :final_newline(:kept) => none
    :final_newline(:lf_added) => concat([bytes, "\n"])
    :final_newline(:crlf_added) => concat([bytes, "\r\n"])
    :final_newline(:cr_added) => concat([bytes, "\r"])
    :final_newline(:lf_lost) => copy try bytes.strip_suffix("\n")
    :final_newline(:crlf_lost) => copy try bytes.strip_suffix("\r\n")
    :final_newline(:cr_lost) => copy try bytes.strip_suffix("\r")
    :padded(padding) => concat([bytes, List.filled(padding.count, padding.byte)])
    :flipped(:early(bit)) | :flipped(:late(bit)) => flip(bytes, bit)
  }
}

fn flip(bytes: [u8], bit: Change) -> List<u8>? {
  if bit.offset >= bytes.size or bit.mask.count_ones() != 1 { return none }
  var flipped = copy bytes
  flipped[bit.offset] ^= bit.mask
  flipped
}

// Numbers the bits of a file from 0.
pub fn bit_at(position: Int) -> Change {
  Change { offset: position / 8, mask: u8(1) << (position % 8) }
}

pub fn replay(original: [u8], mishaps: [Mishap]) -> List<u8>? {
  var bytes = copy original
  for mishap in mishaps { bytes = try apply(bytes, mishap) }
  bytes
}

// Returns a text whose CRC-32 is the same whether its lines end in LF or in CR. That's so because
// the endings stand where the polynomial has its terms.
pub fn colliding_text(ending: u8) -> List<u8> {
  List.filled_by(33, i => if (0x1_04c1_1db7 >> (32 - i)) & 1 == 1 { ending } else { 'a' })
}

// A file with four restorations of 47 bytes whose CRC-32 is 123e44c7. Its letters were solved for.
pub const four_way_file = "\r\ndededgdedffgggeddddd\r\nddeedfdgddddggfeeddd\0\0\0\0\0"

// Those restorations, simplest first. The second and third take two mishaps each.
pub const four_restorations: List<Text> = [
  "\ndededgdedffgggeddddd\nddeedfdgddddggfeeddd\0\0\0\0\0",
  "\u{feff}\r\ndededgdedffgggeddddd\r\nddeedfdgddddggfeeddd",
  "\r\ndedEdgdedffgggeddddd\r\nddeedfdgddddggfeeddd\0\0\0",
  "\u{feff}\ndedeDgdedffgggeddddd\nddeedfdgddddggfeeddd\0\0",
]
