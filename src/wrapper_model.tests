// The wrappers as an upload writes them, and slow readers with none of the real ones' code.
import ./layer { Wrapper }

// Each break is a position in the text, and whether it's a CR or an LF.
pub data Base64Style { is_url_safe: Bool, is_padded: Bool, breaks: List<(u8, Bool)> = [] }

fn alphabet(is_url_safe: Bool) -> Text {
  "ABCDEFGHIJKLMNOPQRSTUVWXYZabcdefghijklmnopqrstuvwxyz0123456789"
    + if is_url_safe { "-_" } else { "+/" }
}

fn bits_of(number: Int, count: Size) -> List<Int> {
  List.filled_by(count, i => (number >> (count - 1 - i)) & 1)
}

// Bits that are missing at the end count as zeros.
fn number_of(bits: [Int], count: Size) -> Int {
  var number = 0
  for i in 0..count { number = 2 * number + (bits.get(i) else 0) }
  number
}

pub fn Base64Style.encode(self, contents: [u8]) -> List<u8> {
  (digits, bits) = (alphabet(@is_url_safe), contents.flat_map(byte => bits_of(byte, 8)))
  var text = bits.chunks(6).map(six => digits[number_of(six, 6)])
  while @is_padded and text.size % 4 != 0 { text.push('=') }
  for (position, is_cr) in @breaks {
    text.insert(Int(position) % (text.size + 1), if is_cr { '\r' } else { '\n' })
  }

  text
}

// Guesses the contents, and keeps them only if encoding them gives the text again.
pub fn from_base64(text: [u8]) -> List<u8>? {
  unbroken = text.replace("\r", "").replace("\n", "")
  style = Base64Style { is_url_safe: text.has('-') or text.has('_'), is_padded: text.has('=') }
  digits = alphabet(style.is_url_safe)
  bits = unbroken.filter_map(byte => digits.find(byte)).flat_map(digit => bits_of(digit, 6))
  contents = bits[..bits.size / 8 * 8].chunks(8).map(eight => u8(number_of(eight, 8)))
  if not contents.is_empty() and style.encode(contents) == unbroken { contents } else { none }
}

// Generated parts are made of these, so that much of them resembles a boundary or a header.
pub table Scrap | text: Str {
  letter        | "a"
  colon         | ":"
  cr            | "\r"
  lf            | "\n"
  crlf          | "\r\n"
  dashes        | "--"
  boundary      | "--b"
  boundary_line | "\r\n--b"
}

pub fn join(scraps: [Scrap]) -> List<u8> { scraps.flat_map(scrap => copy scrap.text.bytes) }

type OtherParts = List<List<Scrap>> where it.size <= 2

pub data FormStyle { before: OtherParts, after: OtherParts, has_two_headers: Bool, ends_line: Bool }

pub fn FormStyle.contents(self, content: [u8]) -> List<List<u8>> {
  @before.map(join) + [copy content] + @after.map(join)
}

// Returns none if the boundary wouldn't do, since it would split a part.
pub fn FormStyle.wrap(self, content: [u8], boundary: Str = "b") -> List<u8>? {
  headers = if @has_two_headers { "A: 1\r\n--b:\n\r\n" } else { ":\r\n" }
  var file = List<u8>()
  for i, part in @contents(content) {
    is_last = i == @before.size + @after.size
    followed = concat([part, if is_last { "" } else { "\r\n" }])
    if followed.contains("\r\n--{boundary}\r\n") { return none }
    file.append(concat(["--{boundary}\r\n", headers, "\r\n", part, "\r\n"]))
  }

  concat([file, "--{boundary}--", if @ends_line { "\r\n" } else { "" }])
}

// Reads a form a line at a time. Each line that's left in a part belongs to its content.
pub fn form_contents(file: [u8]) -> List<List<u8>>? {
  var lines: List<List<u8>> = [[]]
  for byte in file {
    edit line = lines[lines.size - 1]
    line.push(byte)
    if line.ends_with("\r\n") {
      line.truncate(line.size - 2)
      lines.push([])
    }
  }

  opening = lines.remove(0)
  boundary = try opening.strip_prefix("--")
  if boundary.size is not 1..=70 or boundary.any(byte => byte < 32 or byte > 126) { return none }
  if lines.last()?.size == 0 { _ = lines.pop() }
  if lines.pop() != concat([opening, "--"]) { return none }

  var contents = List<List<u8>>(), rest = lines[..]
  loop {
    blank = try rest.find_where(line => not line.has(':'))
    if blank == 0 or not rest[blank].is_empty() or blank + 1 == rest.size { return none }

    // Content has at least one line, and a boundary line needs another line after it.
    var end = blank + 2
    while end < rest.size and (rest[end] != opening or end + 1 == rest.size) { end += 1 }
    contents.push(rest[blank + 1..end].join("\r\n".bytes))
    if end == rest.size { return contents }
    rest = rest[end + 1..]
  }
}

pub type Wrapping = base64(Base64Style) | data_url(Base64Style) | form(FormStyle)

fn Wrapping.apply(self, content: [u8], boundary: Str) -> (List<u8>, Wrapper)? {
  match self {
    :base64(_) | :data_url(_) if content.is_empty() => none
    :base64(style) => (style.encode(content), :base64)
    :data_url(style) => (concat(["data:text/plain;base64,", style.encode(content)]), :data_url)
    :form(style) => (
      try style.wrap(content, boundary),
      :form_part(style.before.size + 1, style.contents(content).size),
    )
  }
}

// Returns the file and its wrappers, or none if they couldn't hold this content.
pub fn wrap(content: [u8], inner: Wrapping, outer: Wrapping?) -> (List<u8>, List<Wrapper>)? {
  (once, first) = try inner.apply(content, "b")
  (twice, second) = try (outer else return (once, [first])).apply(once, "bb")
  (twice, [first, second])
}

fn unwrap(file: [u8]) -> List<(Wrapper, List<u8>)> {
  var found = List<(Wrapper, List<u8>)>()
  if from_base64(file) is some(contents) { found.push((:base64, contents)) }
  if file.cut(',') is (prefix, some(text))
      and prefix.size <= 212
      and prefix.starts_with("data:")
      and prefix.ends_with(";base64")
      and prefix.all(byte => 32 <= byte <= 126)
      and from_base64(text) is some(contents) {
    found.push((:data_url, contents))
  }

  if form_contents(file) is some(parts) {
    for i, part in parts { found.push((:form_part(i + 1, parts.size), part)) }
  }

  found
}

// Returns the file and all that's inside it, with fewer wrappers first, and then the earlier part.
pub fn layers(file: [u8]) -> List<(List<Wrapper>, List<u8>)> {
  var found: List<(List<Wrapper>, List<u8>)> = [([], copy file)]
  for (only, contents) in unwrap(file) { found.push(([only], contents)) }
  for (outer, middle) in unwrap(file) {
    for (inner, contents) in unwrap(middle) { found.push(([inner, outer], contents)) }
  }

  found
}
