// Looks for a late flip that made or broke a line ending, and so changed the restoration's length.
//
// Every line is a suspect, and streaming the file for each would take quadratic time. So one sweep
// carries two registers along the restoration: the real one, and the one that would have to be
// there for the rest of the stream to give the right checksum. A suspect is guilty if undoing its
// flip leads from the first to the second.
import ./candidate { Candidate }
import ./checksum { Algorithm }
import ./conversion { LineEndings, output_room, starts_at }
import ./stream { default_block_size }
import ./syndrome { Change }

// A way for a flip to have made or broken an ending. The file has `seen`, which the undo turns into
// `wrong`. With the key byte's `mask` flipped back, it would give `right`.
data Slip { seen: List<u8>, mask: u8, wrong: List<u8>, right: List<u8> }

// Returns the slips whose repair makes the restoration `growth` bytes longer.
fn slips(endings: LineEndings, growth: Int) -> List<Slip> {
  (damaged, original) = (copy endings.damaged.bytes, copy endings.original.bytes)
  var all = List<Slip>()
  for bit in 0..8 {
    mask = u8(1) << bit
    broken = damaged.map(byte => if byte == endings.key { byte ^ mask } else { byte })
    all.push(Slip { seen: broken, mask, wrong: broken, right: original })
    all.push(Slip { seen: damaged, mask, wrong: original, right: broken })
  }

  all.filter(slip => slip.right.size - slip.wrong.size == growth)
}

pub data Outcome { flips: List<Change> = [], suspects: Int = 0 }

// Proposes the flips that add `growth` bytes and put the checksum right. The candidate must have
// been streamed without getting stuck, and have left this syndrome.
pub fn sweep(
  file: [u8],
  candidate: Candidate,
  algorithm: Algorithm,
  syndrome: u64,
  growth: Int,
) -> Outcome {
  conversion = candidate.conversion
  endings = conversion.line_endings else return Outcome {}
  key_position = endings.damaged.find(endings.key) else panic("every ending has its key")
  possible = slips(endings, growth)
  if possible.is_empty() { return Outcome {} }
  var is_suspect = [false; 256]
  for slip in possible { is_suspect[slip.seen[key_position]] = true }

  prefix = candidate.edges.mark.in_original
  var actual = algorithm.update(algorithm.start(), prefix)
  var needed = algorithm.update(algorithm.start() ^ syndrome, prefix)
  var output = List.filled(output_room(default_block_size), u8(0)), outcome = Outcome {}
  body = file[..candidate.edges.body_end(file.size)]
  var at = candidate.edges.body_start()
  for key_at in at + key_position..body.size {
    if not is_suspect[body[key_at]] { continue }
    start = key_at - key_position
    if not possible.any(slip => starts_at(body, start, slip.seen)) { continue }
    while at < start {
      progress = conversion.undo(body[at..], min(start - at, default_block_size), edit output)
      if progress.is_stuck { panic("it was streamed before") }
      actual = algorithm.update(actual, output[..progress.produced])
      needed = algorithm.update(needed, output[..progress.produced])
      at += progress.consumed
    }

    if at > start { continue }  // The suspect is part of another token.
    for slip in possible {
      if not starts_at(body, start, slip.seen) { continue }
      outcome.suspects += 1
      if algorithm.update(actual, slip.right) == algorithm.update(needed, slip.wrong) {
        outcome.flips.push(Change { offset: key_at, mask: slip.mask })
      }
    }
  }

  outcome
}
