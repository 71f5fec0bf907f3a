// Lemmas and invariants for the claims about undoing a conversion, and about its length.
part of conversion

proof fn token_is_local(conversion: Conversion, bytes: [u8], at: Size) {
  require at < bytes.size <= 1 << 48
  claim conversion.token_at(bytes, at) == conversion.next_token(bytes, at)
}

spec fn have_counted(tables: [Histogram; 4], bytes: [u8]) -> Bool {
  every value in 0..256 {
    tables[0][value] + tables[1][value] + tables[2][value] + tables[3][value]
      == bytes.count(byte => byte == value)
  }
}

// Undoing `input` gives `done`, and then whatever the tokens from `at` on stand for.
spec fn Conversion.has_reached(self, input: [u8], limit: Int, at: Int, done: [u8]) -> Bool {
  if not (0 <= at <= input.size and limit <= input.size) { return false }
  (whole, rest) = (@undone(input, 0, limit), @undone(input, at, limit))
  whole.bytes == done + rest.bytes and whole.end == rest.end and whole.is_stuck == rest.is_stuck
}

// Whether this byte stands for itself, wherever it is.
pub spec fn Conversion.is_plain(self, byte: u8) -> Bool {
  (@misreadings is :not_misread or byte < 0x80)
    and if @line_endings is some(endings) {
      byte != endings.damaged[0] and byte != endings.original[0]
    }
}

// A run of such bytes can be copied as it is.
pub proof fn plain_run(conversion: Conversion, bytes: [u8], at: Int, end: Int, limit: Int) {
  require 0 <= at <= end <= limit <= bytes.size,
    every i in at..end { conversion.is_plain(bytes[i]) }

  spec run = conversion.undone(bytes, at, limit)
  spec rest = conversion.undone(bytes, end, limit)
  claim run.bytes == bytes[at..end] + rest.bytes
    and run.end == rest.end
    and run.is_stuck == rest.is_stuck

  decreases end - at

  if at < end { plain_run(conversion, bytes, at + 1, end, limit) }
}

// A file can be undone a block at a time, if each comes with the bytes that its last token may
// need.
pub proof fn undoes_in_blocks(
  conversion: Conversion,
  file: [u8],
  start: Int,
  block: [u8],
  at: Int,
  limit: Int,
) {
  require start >= 0, 0 <= at <= block.size, limit <= block.size, start + block.size <= file.size
  require block == file[start..start + block.size]
  require limit + max_token_size <= block.size or start + block.size == file.size

  spec part = conversion.undone(block, at, limit)
  spec whole = conversion.undone(file, start + at, file.size)
  spec rest = conversion.undone(file, start + part.end, file.size)
  claim whole.bytes == part.bytes + rest.bytes and whole.is_stuck == rest.is_stuck
  claim if part.is_stuck { whole.is_stuck }

  decreases block.size - at

  if at < limit and conversion.next_token(block, at) is some(token) {
    undoes_in_blocks(conversion, file, start, block, at + token.width, limit)
  }
}

// The bytes that come after those make no difference to a block.
pub proof fn block_is_enough(conversion: Conversion, bytes: [u8], reach: Int, at: Int, limit: Int) {
  require 0 <= at <= reach, limit <= reach, reach == min(limit + max_token_size, bytes.size)
  claim conversion.undone(bytes, at, limit) == conversion.undone(bytes[..reach], at, limit)
  decreases reach - at

  if at < limit and conversion.next_token(bytes, at) is some(token) {
    block_is_enough(conversion, bytes, reach, at + token.width, limit)
  }
}

spec fn Conversion.weight_below(self, bytes: [u8], limit: Int) -> Int {
  bytes.sum(byte => if byte < limit { @weight(byte) } else { 0 })
}

// So pruning by length loses nothing: bytes that can be undone weigh as much as they stand for.
pub proof fn weight_is_size(conversion: Conversion, bytes: [u8], at: Int) {
  require 0 <= at <= bytes.size

  spec whole = conversion.undone(bytes, at, bytes.size)
  claim if not whole.is_stuck { whole.bytes.size == conversion.total_weight(bytes[at..]) }

  decreases bytes.size - at

  if at < bytes.size and conversion.next_token(bytes, at) is some(token) {
    window = bytes[at..min(at + max_token_size + 1, bytes.size)]
    token_weighs_its_size(conversion, window)
    weight_is_size(conversion, bytes, at + token.width)
  }
}

proof fn token_weighs_its_size(conversion: Conversion, window: [u8]) {
  require 1 <= window.size <= max_token_size + 1
  claim if conversion.token_at(window, 0) is some(token) {
    conversion.total_weight(window[..token.width]) == token.original().size
  }
}
