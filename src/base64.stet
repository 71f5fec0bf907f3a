// Takes off base64, and only if it's exactly what an encoder would write, apart from line breaks.
import codec { Base64Options }

// The most characters that a data URL can have between "data:" and ";base64,".
const max_media_type_size = 200

const default_block_size = 16 * 1024

const either_alphabet = ascii_set_where(c => c is 'A'..='Z' | 'a'..='z' | '0'..='9' | '\r' | '\n')
const standard_alphabet = ascii_set_where(c => either_alphabet.has(c) or c is '+' | '/')
const url_alphabet = ascii_set_where(c => either_alphabet.has(c) or c is '-' | '_')
const padding = ascii_set("=\r\n")

// Whether encoding these bytes, and adding line breaks, can give exactly this text.
pub spec fn encodes(text: [u8], contents: [u8]) -> Bool {
  not contents.is_empty()
    and any options: Base64Options { unbroken(text) == codec.base64_encoded(contents, options) }
}

spec fn unbroken(text: [u8]) -> [u8] { text.filter(byte => byte != '\r' and byte != '\n') }

pub spec fn is_url_prefix(prefix: [u8]) -> Bool {
  13 <= prefix.size <= 213
    and prefix.starts_with("data:")
    and prefix.ends_with(";base64,")
    and every i in 5..prefix.size - 8 { prefix[i] is ' '..='~' and prefix[i] != ',' }
}

// Returns where the encoded text starts, if the file starts as a base64 data URL does.
pub fn url_prefix_size(file: [u8]) -> Size? {
  claim if result is some(size) { size <= file.size and is_url_prefix(file[..size]) }

  rest = try file.strip_prefix("data:")
  comma = try rest.first_items(max_media_type_size + ";base64,".size).find(',')
  media_type = try rest[..comma].strip_suffix(";base64")
  if media_type.all(byte => byte is ' '..='~') { "data:".size + comma + 1 } else { none }
}

// This goes a block at a time, so that the text isn't copied whole to drop its line breaks.
pub fn decode(text: [u8], block_size: Size = default_block_size) -> List<u8>? {
  require block_size > 0
  claim if result is some(contents) { encodes(text, contents) }

  options = try variant(text)
  var contents = List<u8>(), pending = List<u8>()
  contents.reserve(text.size * 3 / 4)
  var at: Size = 0
  unpadded = Base64Options { ..options, padded: false }
  while at < text.size {
    invariant unbroken(text[..at]) == codec.base64_encoded(contents, unpadded) + pending

    block = text[at..].first_items(block_size)
    pending.append(block.filter(byte => not is_line_break(byte)))
    at += block.size

    // Only the last group can be padded or short, so one group always waits.
    ready = max(pending.size - 1, 0) / 4 * 4
    decoded = try codec.from_base64_exact(pending[..ready], unpadded)
    proof encodings_join(contents, decoded, unpadded)
    contents.append(decoded)
    pending.remove_range(0, ready)
  }

  last = try codec.from_base64_exact(pending, options)

  // All before the last group is whole groups, so its padding is that of the whole text.
  proof encodings_join(contents, last, options)
  contents.append(last)
  contents
}

proof fn encodings_join(first: [u8], second: [u8], options: Base64Options) {
  require first.size % 3 == 0
  claim codec.base64_encoded(first + second, options)
    == codec.base64_encoded(first, Base64Options { ..options, padded: false })
      + codec.base64_encoded(second, options)
}

// Returns the alphabet and padding that the text uses. It finds every flaw that decoding would, so
// a large file that's only nearly base64 takes no memory, and little time.
fn variant(text: [u8]) -> Base64Options? {
  claim if result is not none { not unbroken(text).is_empty() }

  first_sign = text.skip(0, either_alphabet)
  url = text.get(first_sign) is some('-' | '_')
  end = text.skip(first_sign, if url { url_alphabet } else { standard_alphabet })
  if text.skip(end, padding) < text.size { return none }

  size = text.size - text.count(is_line_break)
  if size == 0 { return none }
  options = Base64Options { url, padded: end < text.size }
  _ = try codec.from_base64_exact(last_characters(text, (size - 1) % 4 + 1), options)
  options
}

fn last_characters(text: [u8], count: Size) -> List<u8> {
  var found = List<u8>()
  for byte in reverse text {
    if found.size == count { break }
    if not is_line_break(byte) { found.insert(0, byte) }
  }

  found
}

fn is_line_break(byte: u8) -> Bool { byte is '\r' | '\n' }
