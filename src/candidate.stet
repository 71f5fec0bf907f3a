// A guess at what happened to a file. It holds none of the file's bytes.
import ./charset { Charset }
import ./conversion { Conversion, LineEndings }
import ./edges { Edges, FinalNewline, Padding }
import ./syndrome { Change }

pub data Candidate {
  conversion: Conversion = Conversion {},
  edges: Edges = Edges {},
  flip: Flip? = none,
} where edges.times_misread() <= conversion.misreadings.count()

// An early flip is counted as the first mishap, so its offset is in the original. That also covers
// one that came later, if it hit a byte that the other mishaps had only carried along. A late
// flip is the last mishap, and hit something that they had written. Its offset is in the damaged
// file, without any wrappers.
pub type Flip = early(Change) | late(Change)

pub type Mishap =
  | line_endings(LineEndings)
  | misread(Charset)
  | mark_added
  | mark_lost
  | final_newline(FinalNewline)
  | padded(Padding)
  | flipped(Flip)

// Returns the mishaps in an order that turns the restoration into the damaged file.
pub fn Candidate.mishaps(self) -> List<Mishap> {
  claim never panics
  claim terminates
  claim result.size == @mishap_count()
  claim has_flip(result) == (@flip is not none)

  Edges { mark, newline, padding, is_newline_last } = @edges
  var mishaps = List<Mishap>()
  if @flip is some(:early(bit)) { mishaps.push(:flipped(:early(bit))) }
  if mark is :lost { mishaps.push(:mark_lost) }
  if not newline.in_original.is_empty() { mishaps.push(:final_newline(newline)) }
  if padding is some(run) and run.is_converted { mishaps.push(:padded(run)) }
  if @conversion.line_endings is some(endings) { mishaps.push(:line_endings(endings)) }

  // Whatever else was added comes just before the misreadings that it went through.
  charsets = @conversion.misreadings.charsets()
  for left in reverse 0..=charsets.size {
    // The list stays short, so claims can rely on getting it.
    invariant mishaps.size <= 5 + 5 * (charsets.size + 1 - left)

    if not mark.in_file.is_empty() and mark.times_misread == left { mishaps.push(:mark_added) }
    if (padding?.times_misread else 0) == left {
      is_added = not newline.in_file.is_empty()
      if is_added and not is_newline_last { mishaps.push(:final_newline(newline)) }
      if padding is some(run) and not run.is_converted { mishaps.push(:padded(run)) }
      if is_added and is_newline_last { mishaps.push(:final_newline(newline)) }
    }

    if left > 0 { mishaps.push(:misread(charsets[charsets.size - left])) }
  }

  if @flip is some(:late(bit)) { mishaps.push(:flipped(:late(bit))) }
  mishaps
}

pub spec fn has_flip(chain: [Mishap]) -> Bool { chain.any(mishap => mishap is :flipped(_)) }

pub fn Candidate.mishap_count(self) -> Int {
  @conversion.mishap_count() + @edges.mishap_count() + Int(@flip is not none)
}

// Simpler candidates are ranked lower, starting with the fewest mishaps. Among chains of one
// length, those with a flipped bit come last, since they're far likelier to fit by coincidence. An
// early flip goes before a late one, since the report can quote the line that it changed.
pub fn Candidate.rank(self) -> (Int, Int) {
  flip_rank = match @flip {
    none => 0
    some(:early(_)) => 1
    some(:late(_)) => 2
  }

  (@mishap_count(), flip_rank)
}
