// A misreading: a program takes each byte for a character of an old one-byte character set, and
// saves that character as UTF-8. So "é" becomes "Ã©". SPEC.md calls this doubled text encoding.

pub table Charset | title: Str {
  windows_1252    | "Windows-1252"
  latin_1         | "Latin-1"
}

// A UTF-8 character has at most this many bytes after its first.
pub const max_char_tail = 3

// One byte of the original, and how many bytes it has become.
pub data Decoded { byte: u8, width: Size }

// The characters of bytes 0x80 to 0x9f. The five bytes that have none are passed through, as
// Windows and web browsers do. Every other byte is its own code point, in both character sets.
const windows_code_points: [Int; 32] = [
  0x20ac, 0x0081, 0x201a, 0x0192, 0x201e, 0x2026, 0x2020, 0x2021,
  0x02c6, 0x2030, 0x0160, 0x2039, 0x0152, 0x008d, 0x017d, 0x008f,
  0x0090, 0x2018, 0x2019, 0x201c, 0x201d, 0x2022, 0x2013, 0x2014,
  0x02dc, 0x2122, 0x0161, 0x203a, 0x0153, 0x009d, 0x017e, 0x0178,
]

// The same table, from code point to byte.
const windows_bytes: List<SpecialByte?> = List.filled_by(0x2123, code_point => {
  windows_code_points.find(code_point).map(i => SpecialByte(0x80 + i))
})

type SpecialByte = u8 where 0x80 <= it <= 0x9f

// Undoes the character that starts at `at`. Returns none if it isn't valid UTF-8, or isn't in this
// character set.
pub inline fn Charset.undo(self, bytes: [u8], at: Size) -> Decoded? {
  lead = try bytes.get(at)
  if lead < 0x80 { return Decoded { byte: lead, width: 1 } }
  second = try continuation(bytes, at + 1)
  if lead is 0xc2..=0xdf {
    return Decoded { byte: try @byte_of((Int(lead & 0x1f) << 6) | second), width: 2 }
  }

  // Only Windows-1252's punctuation takes three bytes, and it all starts with this one.
  if lead != 0xe2 { return none }
  third = try continuation(bytes, at + 2)
  Decoded { byte: try @byte_of(0x2000 | (second << 6) | third), width: 3 }
}

// Undoes a byte that was misread as `first`, and whose UTF-8 was then misread as `second`.
pub inline fn undo_twice(first: Charset, second: Charset, bytes: [u8], at: Size) -> Decoded? {
  lead = try second.undo(bytes, at)
  if lead.byte < 0x80 { return lead }
  middle = try second.undo(bytes, at + lead.width)
  width = lead.width + middle.width
  if lead.byte != 0xe2 {
    return Decoded { byte: (try first.undo([lead.byte, middle.byte], 0)).byte, width }
  }

  last = try second.undo(bytes, at + width)
  inner = try first.undo([lead.byte, middle.byte, last.byte], 0)
  Decoded { byte: inner.byte, width: width + last.width }
}

// Returns the six bits that a UTF-8 continuation byte carries.
inline fn continuation(bytes: [u8], at: Int) -> Int? {
  byte = try bytes.get(at)
  if byte & 0xc0 == 0x80 { Int(byte & 0x3f) } else { none }
}

inline fn Charset.byte_of(self, code_point: Int) -> u8? {
  if self is :latin_1 or 0xa0 <= code_point <= 0xff { return u8.of(code_point) }
  try windows_bytes.get(code_point)
}
