// The wrappers as an upload writes them, and slow readers with none of the real ones' code.

// Each break is a position in the text, and whether it's a CR or an LF.
pub data Base64Style { is_url_safe: Bool, is_padded: Bool, breaks: List<(u8, Bool)> = [] }

fn alphabet(is_url_safe: Bool) -> Text {
  "ABCDEFGHIJKLMNOPQRSTUVWXYZabcdefghijklmnopqrstuvwxyz0123456789"
    + if is_url_safe { "-_" } else { "+/" }
}

fn bits_of(number: Int, count: Size) -> List<Int> {
  List.filled_by(count, i => (number >> (count - 1 - i)) & 1)
}

// Bits that are missing at the end count as zeros.
fn number_of(bits: [Int], count: Size) -> Int {
  var number = 0
  for i in 0..count { number = 2 * number + (bits.get(i) else 0) }
  number
}

pub fn Base64Style.encode(self, contents: [u8]) -> List<u8> {
  (digits, bits) = (alphabet(@is_url_safe), contents.flat_map(byte => bits_of(byte, 8)))
  var text = bits.chunks(6).map(six => digits[number_of(six, 6)])
  while @is_padded and text.size % 4 != 0 { text.push('=') }
  for (position, is_cr) in @breaks {
    text.insert(Int(position) % (text.size + 1), if is_cr { '\r' } else { '\n' })
  }

  text
}

// Guesses the contents, and keeps them only if encoding them gives the text again.
pub fn from_base64(text: [u8]) -> List<u8>? {
  unbroken = text.replace("\r", "").replace("\n", "")
  style = Base64Style { is_url_safe: text.has('-') or text.has('_'), is_padded: text.has('=') }
  digits = alphabet(style.is_url_safe)
  bits = unbroken.filter_map(byte => digits.find(byte)).flat_map(digit => bits_of(digit, 6))
  contents = bits[..bits.size / 8 * 8].chunks(8).map(eight => u8(number_of(eight, 8)))
  if not contents.is_empty() and style.encode(contents) == unbroken { contents } else { none }
}
