// The mishaps at a file's start and end. Undoing them cuts bytes off the file, or puts bytes back.
import ./conversion { Conversion, max_flip_growth }
import ./syndrome { Change }

// What happened to the byte-order mark. One that was added before the text was misread is garbled
// with it, `misreadings` times, and in the same way by either character set.
pub table Mark  | in_file: Str | in_original: Str | misreadings: Size {
  kept          | ""           | ""               | 0
  added         | "\u{feff}"   | ""               | 0
  lost          | ""           | "\u{feff}"       | 0
  garbled       | "ï»¿"        | ""               | 1
  garbled_twice | "Ã¯Â»Â¿"     | ""               | 2
}

pub table FinalNewline | in_file: Str | in_original: Str | description: Str {
  kept                 | ""           | ""               | "kept"
  lf_added             | "\n"         | ""               | "(LF) was added"
  crlf_added           | "\r\n"       | ""               | "(CRLF) was added"
  lf_lost              | ""           | "\n"             | "(LF) was removed"
  crlf_lost            | ""           | "\r\n"           | "(CRLF) was removed"
}

// Copies of one byte at the very end of the file.
pub data Padding { byte: u8, count: Size }

pub data Edges { mark: Mark = :kept, newline: FinalNewline = :kept, padding: Padding? = none }

pub fn Edges.mishap_count(self) -> Int {
  Int(@mark is not :kept) + Int(@newline is not :kept) + Int(@padding is not none)
}

// The body is the part of the file that's left when the edges are cut off.
pub fn Edges.body_start(self) -> Size { @mark.in_file.size }

pub fn Edges.body_end(self, file_size: Size) -> Int {
  file_size - (@padding?.count else 0) - @newline.in_file.size
}

// The most padding of one byte that a file could have, if one bit of it may have flipped. Any
// shorter part of it is possible too, since the original may have ended with the same byte.
pub data Run { byte: u8, count: Size, flip: Change? }

pub fn runs(file: [u8]) -> List<Run> {
  // The last byte may be the one that flipped.
  var fillers = copy file.last_items(2)
  fillers.dedup()
  fillers.map(byte => {
    start = run_start(file, byte)
    if start == 0 or not (file[start - 1] ^ byte).is_power_of_two() {
      return Run { byte, count: file.size - start, flip: none }
    }

    flip = Change { offset: start - 1, mask: file[start - 1] ^ byte }
    Run { byte, count: file.size - run_start(file[..start - 1], byte), flip }
  })
}

fn run_start(bytes: [u8], byte: u8) -> Size {
  bytes.find_last_where(other => other != byte).map(at => at + 1) else 0
}

// Edges that a file shows, apart from the bit `flip`. Undoing them makes the restoration `savings`
// bytes shorter.
pub data Cut { edges: Edges, flip: Change?, savings: Int }

// Returns the cuts that save `excess` bytes, give or take what a flipped bit could explain.
pub fn find(file: [u8], paddings: [Run], conversion: Conversion, excess: Int) -> List<Cut> {
  var cuts = List<Cut>()
  for mark in Mark.all {
    if mark.misreadings > conversion.doubling.count() { continue }
    for newline in FinalNewline.all {
      bare = Edges { mark, newline }
      if bare.cut(file, conversion, none) is some(cut) { cuts.push(cut) }
      for run in paddings {
        for count in padding_counts(run, conversion, excess - bare.savings(conversion)) {
          edges = Edges { ..bare, padding: Padding { byte: run.byte, count } }
          if edges.cut(file, conversion, run.flip) is some(cut) { cuts.push(cut) }
        }
      }
    }
  }

  cuts.filter(cut => (cut.savings - excess).abs() <= max_flip_growth)
}

// Returns the amounts of padding that could account for about `excess` bytes of the restoration.
fn padding_counts(run: Run, conversion: Conversion, excess: Int) -> List<Size> {
  weight = conversion.weight(run.byte)

  // A byte that weighs nothing can only be the tail of a token, so the body ends with at most one,
  // and one more that a flip made.
  (low, high) = if weight > 0 {
    ((excess - max_flip_growth) / weight, (excess + max_flip_growth) / weight)
  } else {
    (run.count - 2, run.count)
  }

  var counts = List<Size>()
  for count in max(low, 1)..=min(high, run.count) { counts.push(count) }
  counts
}

// Returns none if the file is more than one bit from showing these edges. The padding isn't read
// again, since it can be long, and `run_flip` is already known to be its only flaw.
fn Edges.cut(self, file: [u8], conversion: Conversion, run_flip: Change?) -> Cut? {
  end = @body_end(file.size)
  if @body_start() > end { return none }

  var flaws = differences(file, 0, @mark.in_file) + differences(file, end, @newline.in_file)
  if run_flip is some(bit) and bit.offset >= end + @newline.in_file.size { flaws.push(bit) }
  match flaws {
    [] => Cut { edges: self, flip: none, savings: @savings(conversion) }
    [bit] if bit.mask.is_power_of_two() => {
      seen = file[bit.offset]
      surplus = conversion.weight(seen) - conversion.weight(seen ^ bit.mask)
      Cut { edges: self, flip: bit, savings: @savings(conversion) + surplus }
    }
    else => none
  }
}

fn differences(file: [u8], at: Size, pattern: [u8]) -> List<Change> {
  var found = List<Change>()
  for i, byte in pattern {
    if file[at + i] != byte {
      found.push(Change { offset: at + i, mask: file[at + i] ^ byte })
    }
  }

  found
}

fn Edges.savings(self, conversion: Conversion) -> Int {
  var size = conversion.weigh(@mark.in_file) + conversion.weigh(@newline.in_file)
  if @padding is some(padding) { size += padding.count * conversion.weight(padding.byte) }
  size - @mark.in_original.size - @newline.in_original.size
}
