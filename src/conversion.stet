// The mishaps that rewrite a file from end to end.
//
// A conversion replaces each piece of the original with other bytes, here called a token. Undoing
// it is strict: bytes that the conversion couldn't have written stop the undo. So whatever is
// undone converts back to exactly the same file.
part proofs/conversion

import ./charset { Charset }

// Every `original` was replaced with `damaged`. Each of those has exactly one `key` byte, and no
// key is found outside one, so counting keys counts the endings.
pub table LineEndings | original: Str | damaged: Str | key: u8 | description: Str {
  lf_to_crlf          | "\n"          | "\r\n"       | '\n'    | "from LF to CRLF"
  crlf_to_lf          | "\r\n"        | "\n"         | '\n'    | "from CRLF to LF"
  lf_to_cr            | "\n"          | "\r"         | '\r'    | "from LF to CR"
  cr_to_lf            | "\r"          | "\n"         | '\n'    | "from CR to LF"
  crlf_to_cr          | "\r\n"        | "\r"         | '\r'    | "from CRLF to CR"
  cr_to_crlf          | "\r"          | "\r\n"       | '\r'    | "from CR to CRLF"
  lf_to_crcrlf        | "\n"          | "\r\r\n"     | '\n'    | "from LF to CRLF twice over"
}

// Misreading leaves CR and LF alone, so it makes no difference whether it came before or after the
// change of line endings.
pub data Conversion { line_endings: LineEndings? = none, misreadings: Misreadings = :not_misread }

// The character sets that the text was misread as, in the order that it happened.
pub type Misreadings = not_misread | once(Charset) | twice(Charset, Charset)

pub fn Misreadings.all() -> List<Misreadings> {
  claim every misreadings: Misreadings { result.has(misreadings) }

  var all: List<Misreadings> = [:not_misread]
  for first in Charset.all {
    all.push(:once(first))
    for second in Charset.all { all.push(:twice(first, second)) }
  }

  all
}

pub fn Misreadings.charsets(self) -> List<Charset> {
  match self {
    :not_misread => []
    :once(only) => [only]
    :twice(first, second) => [first, second]
  }
}

pub fn Misreadings.count(self) -> Size {
  match self {
    :not_misread => 0
    :once(_) => 1
    :twice(_, _) => 2
  }
}

pub inline fn Misreadings.undo(self, bytes: [u8], at: Size) -> charset.Decoded? {
  match self {
    :not_misread => charset.Decoded { byte: try bytes.get(at), width: 1 }
    :once(only) => only.undo(bytes, at)
    :twice(first, second) => charset.undo_twice(first, second, bytes, at)
  }
}

// `width` damaged bytes stand for the original's byte `first`, and `second` if it's a CRLF.
pub data Token { width: Size, first: u8, second: u8? = none }

// How far an undo got. If it's stuck, no token starts at `consumed`.
pub data Progress { consumed: Size, produced: Size, is_stuck: Bool }

// How many times each byte value occurs in a file.
pub type Histogram = [Int; 256]

// Misread twice as Windows-1252, the byte 0x82 takes this many.
pub const max_token_size = 8

// The most that two bytes which differ in one bit can differ in weight.
pub const max_flip_growth = 2

const vector_size = 32

pub fn Conversion.all() -> List<Conversion> {
  claim every conversion: Conversion { result.has(conversion) }

  Misreadings.all().flat_map(misreadings => {
    [Conversion { misreadings }]
      + LineEndings.all.map(line_endings => Conversion { line_endings, misreadings })
  })
}

pub fn Conversion.mishap_count(self) -> Int {
  Int(@line_endings is not none) + @misreadings.count()
}

// Returns how much this byte of a damaged file adds to the size of the original. That's how a
// candidate's size is known without reading the file again. It's only meaningful in total, and
// for bytes that can be undone.
pub fn Conversion.weight(self, byte: u8) -> Int {
  if @line_endings is some(endings) and byte == endings.key {
    return 1 + endings.original.size - endings.damaged.size
  }

  // Each character was one byte, so count the bytes that start one. After two misreadings, count
  // those that stand for such a byte: ASCII, and 0xc3, which starts U+00C0 to U+00FF.
  match @misreadings {
    :not_misread => 1
    :once(_) => Int(byte < 0x80 or byte >= 0xc0)
    :twice(_, _) => Int(byte < 0x80 or byte == 0xc3)
  }
}

pub fn Conversion.weigh(self, bytes: [u8]) -> Int {
  claim result == @total_weight(bytes)

  bytes.sum(byte => @weight(byte))
}

pub spec fn Conversion.total_weight(self, bytes: [u8]) -> Int { bytes.sum(byte => @weight(byte)) }

pub spec fn is_histogram(counts: Histogram, bytes: [u8]) -> Bool {
  every value in 0..256 { counts[value] == bytes.count(byte => byte == value) }
}

pub fn Conversion.restored_size(self, counts: Histogram) -> Int {
  claim every bytes: List<u8> {
    if is_histogram(counts, bytes) { result == @total_weight(bytes) }
  }

  var size = 0
  for byte, count in counts {
    invariant every bytes: List<u8> {
      if is_histogram(counts, bytes) { size == @weight_below(bytes, byte) }
    }

    size += count * @weight(u8(byte))
  }

  size
}

// Whether a file with these bytes could show any of these misreadings.
pub fn Misreadings.has_traces(self, counts: Histogram) -> Bool {
  self is :not_misread or counts[0x80..].any(count => count > 0)
}

// Returns the token that starts at `at`, or none if the conversion couldn't have written this.
pub inline fn Conversion.token_at(self, bytes: [u8], at: Size) -> Token? {
  require at < bytes.size
  claim if result is some(token) { 1 <= token.width <= min(max_token_size + 1, bytes.size - at) }

  byte = bytes[at]
  if byte <= '\r' and @line_endings is some(endings) {
    original = endings.original.bytes
    if starts_at(bytes, at, endings.damaged) {
      return Token { width: endings.damaged.size, first: original[0], second: original.get(1) }
    }

    if original.size == 1 and byte == original[0] { return none }
  }

  decoded = try @misreadings.undo(bytes, at)
  Token { width: decoded.width, first: decoded.byte }
}

// For so few bytes, a loop is quicker than `starts_with`.
pub inline fn starts_at(bytes: [u8], at: Size, pattern: [u8]) -> Bool {
  if pattern.size > bytes.size - at { return false }
  for i, byte in pattern {
    if bytes[at + i] != byte { return false }
  }

  true
}

// What some tokens stand for, and where the next one starts. If it's stuck, none does.
pub spec data Undone { bytes: [u8], end: Int, is_stuck: Bool }

// Undoes the tokens that start from `at` up to `limit`, one at a time.
pub spec fn Conversion.undone(self, bytes: [u8], at: Int, limit: Int) -> Undone {
  require 0 <= at <= bytes.size, limit <= bytes.size
  claim at <= result.end <= bytes.size
  claim result.bytes.is_empty() == (result.end == at)
  claim result.is_stuck == (result.end < limit)
  decreases bytes.size - at

  if at >= limit { return Undone { bytes: [], end: at, is_stuck: false } }
  token = @next_token(bytes, at) else return Undone { bytes: [], end: at, is_stuck: true }
  rest = @undone(bytes, at + token.width, limit)
  Undone { ..rest, bytes: token.original() + rest.bytes }
}

// Finding a token never takes more than the bytes that it could cover, and one more.
pub spec fn Conversion.next_token(self, bytes: [u8], at: Int) -> Token? {
  opaque

  require 0 <= at < bytes.size
  claim if result is some(token) { 1 <= token.width <= min(max_token_size + 1, bytes.size - at) }

  @token_at(bytes[at..min(at + max_token_size + 1, bytes.size)], 0)
}

pub spec fn Token.original(self) -> [u8] {
  if @second is some(byte) { [@first, byte] } else { [@first] }
}

// The room that `undo` needs for its output, given its limit.
pub fn output_room(limit: Size) -> Int { 2 * limit + vector_size }

// Undoes the tokens that start before `limit`. The last of them may run past it.
pub simd fn Conversion.undo(self, input: [u8], limit: Size, edit output: [u8]) -> Progress {
  require limit <= input.size, output.size >= output_room(limit)
  claim result.produced <= output.size
  claim @undone(input, 0, limit)
    == Undone { bytes: output[..result.produced], end: result.consumed, is_stuck: result.is_stuck }

  (first, second) = @marker_bytes()
  high_bit: u8 = if @misreadings is :not_misread { 0 } else { 0x80 }
  var at: Size = 0, produced: Size = 0
  while at < limit and at + 2 * vector_size <= input.size {
    invariant produced <= output.size and @has_reached(input, limit, at, output[..produced])

    // Finding all of a vector's markers at once lets the processor work on several tokens together.
    (start, end) = (at, min(at + vector_size, limit))
    window = input[start..start + vector_size]
    var markers: u32 = 0
    for k in 0..vector_size {
      invariant every j in 0..k { has_bit32(markers, j) or @is_plain(window[j]) }

      byte = window[k]
      is_marker = (byte == first) | (byte == second) | (byte & high_bit != 0)
      markers |= if is_marker { u32(1) << k } else { 0 }
    }

    while at < end {
      // Copy a whole vector, and keep as much of it as comes before the next marker.
      run = min((markers >> (at - start)).trailing_zeros(), end - at)
      proof plain_run(self, input, at, at + run, limit)
      spec done = output[..produced]
      output[produced..produced + vector_size].copy_from(input[at..at + vector_size])
      prove output[..produced + run] == done + input[at..at + run]
      at += run
      produced += run
      if at == end { break }
      proof token_is_local(self, input, at)
      token = @token_at(input, at) else return Progress { consumed: at, produced, is_stuck: true }
      at += token.width
      produced += token.write(edit output, produced)
    }
  }

  while at < limit {
    invariant produced <= output.size and @has_reached(input, limit, at, output[..produced])

    proof token_is_local(self, input, at)
    token = @token_at(input, at) else return Progress { consumed: at, produced, is_stuck: true }
    at += token.width
    produced += token.write(edit output, produced)
  }

  Progress { consumed: at, produced, is_stuck: false }
}

// Returns how many bytes it wrote.
inline fn Token.write(self, edit output: [u8], at: Size) -> Size {
  claim at + result <= output.size and output[..at + result] == (old output)[..at] + @original()

  output[at] = @first
  byte = @second else return 1
  output[at + 1] = byte
  2
}

// Every byte stands for itself, apart from these two and the high bytes of misread text.
fn Conversion.marker_bytes(self) -> (u8, u8) {
  endings = @line_endings else return (0x80, 0x80)
  (endings.damaged[0], endings.original[0])
}

pub fn histogram(bytes: [u8]) -> Histogram {
  claim is_histogram(result, bytes)

  // With one table, a run of equal bytes would wait for each count to be stored.
  var tables = [[0; 256]; 4]
  whole = bytes.size - bytes.size % 4
  for word_index in 0..whole / 4 {
    at = 4 * word_index
    word = bytes.load_le32(at)
    for k in 0..4 {
      invariant have_counted(tables, bytes[..at + k])

      tables[k][u8.wrap(word >> (8 * k))] += 1
    }
  }

  for at in whole..bytes.size {
    invariant have_counted(tables, bytes[..at])

    tables[0][bytes[at]] += 1
  }

  var counts = [0; 256]
  for byte in 0..256 {
    counts[byte] = tables[0][byte] + tables[1][byte] + tables[2][byte] + tables[3][byte]
  }

  counts
}
