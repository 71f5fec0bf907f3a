// The mishaps at a file's start and end. Undoing them cuts bytes off the file, or puts bytes back.
import ./conversion { Conversion, LineEndings, Misreadings, max_flip_growth, max_token_size }
import ./syndrome { Change }

// What happened to the byte-order mark. One that was added before the text was misread is garbled
// with it, and in the same way by either character set.
pub table Mark  | in_file: Str | in_original: Str | times_misread: Size {
  kept          | ""           | ""               | 0
  added         | "\u{feff}"   | ""               | 0
  lost          | ""           | "\u{feff}"       | 0
  garbled       | "ï»¿"        | ""               | 1
  garbled_twice | "Ã¯Â»Â¿"     | ""               | 2
}

pub table FinalNewline | in_file: Str | in_original: Str | description: Str {
  kept                 | ""           | ""               | "kept"
  lf_added             | "\n"         | ""               | "(LF) was added"
  crlf_added           | "\r\n"       | ""               | "(CRLF) was added"
  cr_added             | "\r"         | ""               | "(CR) was added"
  lf_lost              | ""           | "\n"             | "(LF) was removed"
  crlf_lost            | ""           | "\r\n"           | "(CRLF) was removed"
  cr_lost              | ""           | "\r"             | "(CR) was removed"
}

// Copies of one byte that were added at the end. They may then have been misread, or converted as
// line endings, so that each takes `width` bytes of the file.
pub data Padding {
  byte: u8,
  count: Size,
  times_misread: Size = 0,
  is_converted: Bool = false,
  width: Size = 1,
}

pub data Edges {
  mark: Mark = :kept,
  newline: FinalNewline = :kept,
  padding: Padding? = none,
  is_newline_last: Bool = false,  // The newline was added after the padding.
} where padding is not none or not is_newline_last

pub fn Edges.mishap_count(self) -> Int {
  Int(@mark is not :kept) + Int(@newline is not :kept) + Int(@padding is not none)
}

// How many misreadings the added bytes went through, at most.
pub fn Edges.times_misread(self) -> Size {
  max(@mark.times_misread, @padding?.times_misread else 0)
}

// The body is the part of the file that's left when the edges are cut off.
pub fn Edges.body_start(self) -> Size { @mark.in_file.size }

pub fn Edges.body_end(self, file_size: Size) -> Int {
  file_size
    - (@padding.map(padding => padding.count * padding.width) else 0)
    - @newline.in_file.size
}

// Returns where the padding starts and ends in the file. Those are equal if there's none.
pub fn Edges.padding_span(self, file_size: Size) -> (Int, Int) {
  (body_end, newline_size) = (@body_end(file_size), @newline.in_file.size)
  if @is_newline_last {
    (body_end, file_size - newline_size)
  } else {
    (body_end + newline_size, file_size)
  }
}

// As many copies of `unit` as the file has before its last `gap` bytes, if one bit of them may have
// flipped. Fewer may be padding, since the original may have ended in the same way.
pub data Run { unit: List<u8>, gap: Size, count: Size, flip: Change? }

// Returns the runs that could be padding, with or without a newline after them.
pub fn runs(file: [u8]) -> List<Run> {
  var found = List<Run>()
  for gap in 0..=min(FinalNewline.crlf_added.in_file.size, file.size) {
    before = file[..file.size - gap]
    for width in 1..=min(max_token_size, before.size) {
      for unit in last_units(before, width) { found.push(measure_run(before, unit, gap)) }
    }
  }

  found
}

// Returns what the last copy of some padding could have been, since it may be the one that was hit.
fn last_units(bytes: [u8], width: Size) -> List<List<u8>> {
  last = bytes.last_items(width)
  var units: List<List<u8>> = [copy last]

  // A lone byte that was hit is just other padding, so only the byte before it can say more.
  if width == 1 {
    if bytes.size > 1 { units.push_unique([bytes[bytes.size - 2]]) }
    return units
  }

  for position in 0..8 * width {
    var unit = copy last
    unit[position / 8] ^= u8(1) << (position % 8)
    units.push(unit)
  }

  possible = Misreadings.all()
  units.filter(unit => {
    possible.any(misreadings => misreadings.undo(unit, 0)?.width == width)
      or LineEndings.all.any(endings => endings.damaged.bytes == unit)
  })
}

fn measure_run(bytes: [u8], unit: [u8], gap: Size) -> Run {
  var start = run_start(bytes, unit), flip: Change? = none
  if start >= unit.size
      and differences(bytes, start - unit.size, unit) is [change]
      and change.mask.is_power_of_two() {
    flip = change
    start = run_start(bytes[..start - unit.size], unit)
  }

  Run { unit, gap, count: (bytes.size - start) / unit.size, flip }
}

fn run_start(bytes: [u8], unit: [u8]) -> Size {
  if not bytes.ends_with(unit) { return bytes.size }

  // Within a run, the bytes equal themselves moved along by one unit.
  repeated = bytes[..bytes.size - unit.size].common_suffix(bytes).size
  bytes.size - unit.size - (repeated - repeated % unit.size)
}

// Returns the whole run as padding, if this conversion could have written it.
fn Run.as_padding(self, conversion: Conversion) -> Padding? {
  // An ending that was converted to one byte is the same as padding with that byte afterward.
  if conversion.line_endings is some(endings)
      and @unit.size > 1
      and @unit == endings.damaged.bytes {
    return Padding {
      byte: endings.original[0],
      count: @count,
      is_converted: true,
      width: @unit.size,
    }
  }

  misreadings = conversion.misreadings
  var tails: List<Misreadings> = [:not_misread, misreadings]
  if misreadings is :twice(_, last) { tails.push(:once(last)) }
  for tail in tails {
    if tail.undo(@unit, 0) is some(decoded) and decoded.width == @unit.size {
      return Padding {
        byte: decoded.byte,
        count: @count,
        times_misread: tail.count(),
        width: @unit.size,
      }
    }
  }

  none
}

// Edges that a file shows, apart from the bit `flip`. Undoing them makes the restoration `savings`
// bytes shorter.
pub data Cut { edges: Edges, flip: Change?, savings: Int }

// Whether the file has these edges exactly, and they include no padding.
pub spec fn Edges.is_shown_by(self, file: [u8]) -> Bool {
  @padding is none
    and @mark.in_file.size + @newline.in_file.size <= file.size
    and file.starts_with(@mark.in_file)
    and file.ends_with(@newline.in_file)
}

// How much shorter undoing such edges makes the restoration.
pub spec fn Edges.bare_savings(self, conversion: Conversion) -> Int {
  conversion.total_weight(@mark.in_file)
    + conversion.total_weight(@newline.in_file)
    - @mark.in_original.size
    - @newline.in_original.size
}

// Whether `find` has to return these edges.
spec fn Edges.is_due(self, file: [u8], conversion: Conversion, excess: Int) -> Bool {
  opaque

  @is_shown_by(file)
    and @mark.times_misread <= conversion.misreadings.count()
    and @bare_savings(conversion) == excess
}

// Returns the cuts that save `excess` bytes, give or take what a flipped bit could explain.
pub fn find(file: [u8], tail_runs: [Run], conversion: Conversion, excess: Int) -> List<Cut> {
  claim every edges: Edges {
    if edges.is_due(file, conversion, excess) {
      result.has(Cut { edges, flip: none, savings: excess })
    }
  }

  // A mark or a newline is only cut off if the file has it.
  claim every cut in result {
    if cut.flip is none and cut.edges.padding is none { cut.edges.is_shown_by(file) }
  }

  // This is where most of a small file's time would go, and a form can have very many.
  if excess.abs() > max_savings(tail_runs) + max_flip_growth { return [] }

  var cuts = List<Cut>()
  for mark_index, mark in Mark.all {
    if mark.times_misread > conversion.misreadings.count() { continue }
    for newline_index, newline in FinalNewline.all {
      invariant every edges: Edges {
        if (Int(edges.mark) < mark_index
              or (edges.mark == mark and Int(edges.newline) < newline_index))
            and edges.is_due(file, conversion, excess) {
          cuts.has(Cut { edges, flip: none, savings: excess })
        }
      }

      bare = Edges { mark, newline }
      if bare.cut(file, conversion, [], none) is some(cut) { cuts.push(cut) }
      for run in tail_runs {
        if run.gap != 0 and run.gap != newline.in_file.size { continue }
        whole = run.as_padding(conversion) else continue

        // A newline is added after the conversion, so it can't be under padding that came before.
        if whole.is_converted and run.gap != newline.in_file.size { continue }
        for count in padding_counts(run, conversion, excess - bare.savings(conversion, [])) {
          edges = Edges {
            ..bare,
            padding: Padding { ..whole, count },
            is_newline_last: run.gap > 0,
          }

          if edges.cut(file, conversion, run.unit, run.flip) is some(cut) { cuts.push(cut) }
        }
      }
    }
  }

  cuts.filter(cut => (cut.savings - excess).abs() <= max_flip_growth)
}

// No cut changes the restoration's size by more than this, either way. A byte that's cut off
// counts for two at most, and less is ever put back than the longest mark and newline.
fn max_savings(tail_runs: [Run]) -> Int {
  padding_size = tail_runs.map(run => run.count * run.unit.size).max() else 0
  2 * (Mark.garbled_twice.in_file.size + FinalNewline.crlf_added.in_file.size + padding_size)
}

// Returns the amounts of padding that could account for about `excess` bytes of the restoration.
fn padding_counts(run: Run, conversion: Conversion, excess: Int) -> List<Size> {
  weight = conversion.weigh(run.unit)

  // A unit that weighs nothing can only be the tail of a token, so the body never has two together.
  // But the run also takes in one that a flip made, and one that only looks like a flipped copy.
  // Those two can join three tails, so up to five copies may belong to the body.
  (low, high) = if weight > 0 {
    ((excess - max_flip_growth) / weight, (excess + max_flip_growth) / weight)
  } else {
    (run.count - 5, run.count)
  }

  var counts = List<Size>()
  for count in max(low, 1)..=min(high, run.count) { counts.push(count) }
  counts
}

// Returns none if the file is more than one bit from showing these edges. The padding isn't read
// again, since it can be long, and `run_flip` is already known to be its only flaw.
fn Edges.cut(self, file: [u8], conversion: Conversion, unit: [u8], run_flip: Change?) -> Cut? {
  claim if @is_shown_by(file) and run_flip is none {
    result is some(cut)
      and cut.edges == self
      and cut.flip is none
      and cut.savings == @bare_savings(conversion)
  }

  claim if result is some(cut) {
    cut.edges == self and if cut.flip is none and @padding is none { @is_shown_by(file) }
  }

  end = @body_end(file.size)
  if @body_start() > end { return none }

  (padding_start, padding_end) = @padding_span(file.size)
  newline_at = if @is_newline_last { padding_end } else { end }
  var flaws = differences(file, 0, @mark.in_file) + differences(file, newline_at, @newline.in_file)
  if run_flip is some(bit) and bit.offset >= padding_start { flaws.push(bit) }
  match flaws {
    [] => Cut { edges: self, flip: none, savings: @savings(conversion, unit) }
    [bit] if bit.mask.is_power_of_two() => {
      seen = file[bit.offset]
      surplus = conversion.weight(seen) - conversion.weight(seen ^ bit.mask)
      Cut { edges: self, flip: bit, savings: @savings(conversion, unit) + surplus }
    }
    else => none
  }
}

fn differences(file: [u8], at: Size, pattern: [u8]) -> List<Change> {
  claim result.is_empty() == (pattern.is_empty() or appears_at(file, pattern, at))

  var found = List<Change>()
  for i, byte in pattern {
    if file[at + i] != byte {
      found.push(Change { offset: at + i, mask: file[at + i] ^ byte })
    }
  }

  found
}

fn Edges.savings(self, conversion: Conversion, unit: [u8]) -> Int {
  var size = conversion.weigh(@mark.in_file) + conversion.weigh(@newline.in_file)
  if @padding is some(padding) { size += padding.count * conversion.weigh(unit) }
  size - @mark.in_original.size - @newline.in_original.size
}
