// Finds the parts of an upload form, without copying them or interpreting their headers.

const max_boundary_size = 70

// A part's headers are at `headers..start` of the form, and its content is at `start..end`.
pub data Part { headers: Size, start: Size, end: Size }

// Whether every byte of the file is in one of these parts, or in a boundary line between them.
pub spec fn is_form(file: [u8], parts: [Part]) -> Bool {
  first = parts.first() else return false
  if not (5 <= first.headers <= min(74, file.size)) { return false }
  boundary = file[2..first.headers - 2]
  between = "\r\n--".bytes + boundary + "\r\n".bytes
  closing = "\r\n--".bytes + boundary + "--".bytes
  end = parts[parts.size - 1].end
  file[..first.headers] == "--".bytes + boundary + "\r\n".bytes
    and (every byte in boundary { byte is ' '..='~' })
    and (every part in parts { is_part(file, part, between) })
    and (every i in 1..parts.size { are_joined(file, parts[i - 1], between, parts[i]) })
    and end <= file.size
    and (file[end..] == closing or file[end..] == closing + "\r\n".bytes)
}

spec fn is_part(file: [u8], part: Part, between: [u8]) -> Bool {
  part.headers + 2 < part.start <= part.end <= file.size
    and are_header_lines(file, part.headers, part.start - 2)
    and appears_at(file, "\r\n", part.start - 2)
    and every at in part.start..part.end - between.size + 1 { not appears_at(file, between, at) }
}

spec fn are_joined(file: [u8], first: Part, between: [u8], second: Part) -> Bool {
  appears_at(file, between, first.end) and second.headers == first.end + between.size
}

// Whether `start..end` ends with CRLF, and each CRLF there ends a line that has a colon.
spec fn are_header_lines(file: [u8], start: Int, end: Int) -> Bool {
  appears_at(file, "\r\n", end - 2) and every at in start..end - 1 {
    if appears_at(file, "\r\n", at) { has_colon_on_line(file, start, at) }
  }
}

spec fn has_colon_on_line(file: [u8], start: Int, line_end: Int) -> Bool {
  any colon in start..line_end {
    file.get(colon) == ':' and every at in colon..line_end { not appears_at(file, "\r\n", at) }
  }
}

// Returns none unless the whole file is a well-formed form.
pub fn parts(file: [u8]) -> List<Part>? {
  claim if result is some(found) { is_form(file, found) }

  boundary = try boundary_of(file)
  between = concat(["\r\n--", boundary, "\r\n"])
  closing = concat(["\r\n--", boundary, "--"])

  // With the closing line cut off first, anything like it in a part is content.
  body = try (file.strip_suffix("\r\n") else file).strip_suffix(closing)
  var found = List<Part>(), headers = boundary.size + 4
  loop {
    invariant every part in found { is_part(file, part, between) }
    invariant every i in 1..found.size { are_joined(file, found[i - 1], between, found[i]) }
    invariant (found.first()?.headers else headers) == boundary.size + 4
    invariant if found.last() is some(last) {
      appears_at(file, between, last.end) and headers == last.end + between.size
    }

    start = try content_start(file, headers)
    if start > body.size { return none }
    size = body[start..].find_bytes(between)
    end = start + (size else body.size - start)
    prove every at in start..end - between.size + 1 { not appears_at(file, between, at) } by {
      prove not appears_at(body[start..], between, at - start)
    }

    found.push(Part { headers, start, end })
    if size is none { return found }
    headers = end + between.size
  }
}

fn boundary_of(file: [u8]) -> [u8]? {
  claim if result is some(boundary) {
    1 <= boundary.size <= 70
      and boundary.size + 4 <= file.size
      and boundary == file[2..boundary.size + 2]
      and file[..boundary.size + 4] == "--".bytes + boundary + "\r\n".bytes
      and every byte in boundary { byte is ' '..='~' }
  }

  rest = try file.strip_prefix("--")
  boundary = rest[..try rest.first_items(max_boundary_size + 2).find_bytes("\r\n")]
  if not boundary.is_empty() and boundary.all(byte => byte is ' '..='~') { boundary } else { none }
}

// Returns the offset after the header lines that start at `headers`, and the blank line.
fn content_start(file: [u8], headers: Size) -> Size? {
  claim if result is some(start) {
    headers + 2 < start
      and are_header_lines(file, headers, start - 2)
      and appears_at(file, "\r\n", start - 2)
  }

  var at = headers
  loop {
    invariant at >= headers and (at == headers or are_header_lines(file, headers, at))

    rest = try file.slice(at, file.size)
    line = rest[..try rest.find_bytes("\r\n")]
    if line.is_empty() and at > headers { return at + 2 }
    colon = try line.find(':')
    prove file.get(at + colon) == ':'
    at += line.size + 2
  }
}
