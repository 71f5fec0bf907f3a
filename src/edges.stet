// The mishaps at a file's start and end. Undoing them cuts bytes off the file, or puts bytes back.
import ./conversion { Conversion }

// What happened to the byte-order mark. One that was added before the text was misread is garbled
// with it, `misreadings` times, and in the same way by either character set.
pub table Mark  | in_file: Str | in_original: Str | misreadings: Size {
  kept          | ""           | ""               | 0
  added         | "\u{feff}"   | ""               | 0
  lost          | ""           | "\u{feff}"       | 0
  garbled       | "ï»¿"        | ""               | 1
  garbled_twice | "Ã¯Â»Â¿"     | ""               | 2
}

pub table FinalNewline | in_file: Str | in_original: Str | description: Str {
  kept                 | ""           | ""               | "kept"
  lf_added             | "\n"         | ""               | "(LF) was added"
  crlf_added           | "\r\n"       | ""               | "(CRLF) was added"
  lf_lost              | ""           | "\n"             | "(LF) was removed"
  crlf_lost            | ""           | "\r\n"           | "(CRLF) was removed"
}

// Copies of one byte at the very end of the file.
pub data Padding { byte: u8, count: Size }

pub data Edges { mark: Mark = :kept, newline: FinalNewline = :kept, padding: Padding? = none }

pub fn Edges.mishap_count(self) -> Int {
  Int(@mark is not :kept) + Int(@newline is not :kept) + Int(@padding is not none)
}

// The body is the part of the file that's left when the edges are cut off.
pub fn Edges.body_start(self) -> Size { @mark.in_file.size }

pub fn Edges.body_end(self, file_size: Size) -> Int {
  file_size - (@padding?.count else 0) - @newline.in_file.size
}

// Returns all the padding that the file could have. Any shorter part of it is possible too, since
// the original may have ended with the same byte.
pub fn longest_padding(file: [u8]) -> Padding? {
  byte = try file.last()
  start = file.find_last_where(other => other != byte).map(at => at + 1) else 0
  Padding { byte, count: file.size - start }
}

// Returns the edges that the file shows, and that make its restoration `excess` bytes shorter than
// the conversion alone would.
pub fn find(file: [u8], longest: Padding?, conversion: Conversion, excess: Int) -> List<Edges> {
  var found = List<Edges>()
  for mark in Mark.all {
    if mark.misreadings > conversion.doubling.count() { continue }
    for newline in FinalNewline.all {
      bare = Edges { mark, newline }
      var choices: List<Edges> = [bare]
      if longest is some(run) {
        for count in padding_counts(run, conversion, excess - bare.savings(conversion)) {
          choices.push(Edges { ..bare, padding: Padding { ..run, count } })
        }
      }

      found.append(
        choices.filter(edges => edges.savings(conversion) == excess and edges.are_in(file))
      )
    }
  }

  found
}

// Returns how much shorter the restoration gets by undoing these edges.
fn Edges.savings(self, conversion: Conversion) -> Int {
  var size = conversion.weigh(@mark.in_file) + conversion.weigh(@newline.in_file)
  if @padding is some(padding) { size += padding.count * conversion.weight(padding.byte) }
  size - @mark.in_original.size - @newline.in_original.size
}

// Returns the amounts of padding that could account for `excess` bytes of the restoration.
fn padding_counts(run: Padding, conversion: Conversion, excess: Int) -> List<Size> {
  weight = conversion.weight(run.byte)

  // A byte that weighs nothing can only be the tail of a token, so the body has few of them.
  (low, high) = if weight > 0 {
    (excess / weight, excess / weight)
  } else {
    (run.count - 1, run.count)
  }

  var counts = List<Size>()
  for count in max(low, 1)..=min(high, run.count) { counts.push(count) }
  counts
}

// The padding came from the file, so only the rest has to be compared.
fn Edges.are_in(self, file: [u8]) -> Bool {
  end = @body_end(file.size)
  @body_start() <= end
    and file.starts_with(@mark.in_file)
    and file[end..].starts_with(@newline.in_file)
}
