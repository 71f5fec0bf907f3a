// Looks for a bit that flipped in what a conversion had written, such as the CR of a CRLF. Such a
// flip can stop the undo altogether, change a byte of the restoration, or change its length, and
// there's a function here to find each kind.
//
// These functions only propose bits. Each one is then checked by streaming the whole restoration.
import ./candidate { Candidate }
import ./checksum { Algorithm }
import ./conversion { Conversion, LineEndings, Token, max_token_size, output_room, starts_at }
import ./stream { Stuck, default_block_size }
import ./syndrome { Change }

// Returns the flips that get the undo past `stuck_at`, and make the restoration `growth` bytes
// longer. Only one in or next to that token can.
pub fn that_stop_undo(
  file: [u8],
  candidate: Candidate,
  stuck_at: Size,
  growth: Int,
) -> List<Change> {
  conversion = candidate.conversion
  from = max(candidate.edges.body_start(), stuck_at - 2 * max_token_size)
  to = min(candidate.edges.body_end(file.size), stuck_at + 2 * max_token_size)
  var window = copy file[from..to], found = List<Change>()
  stop = stuck_at - from
  for at in max(stop - max_token_size, 0)..min(stop + max_token_size, window.size) {
    seen = window[at]
    for bit in 0..8 {
      mask = u8(1) << bit
      if conversion.weight(seen ^ mask) - conversion.weight(seen) != growth { continue }
      window[at] = seen ^ mask
      if can_undo_across(conversion, window, min(at, stop), max(at, stop)) {
        found.push(Change { offset: from + at, mask })
      }
    }

    window[at] = seen
  }

  found
}

// Whether the undo can get from before `first` to past `last`. Where the tokens start isn't known
// here, so it tries each place.
fn can_undo_across(conversion: Conversion, window: [u8], first: Size, last: Size) -> Bool {
  var output = List.filled(output_room(window.size), u8(0))
  for start in max(first + 1 - max_token_size, 0)..=first {
    if not conversion.undo(window[start..], last + 1 - start, edit output).is_stuck { return true }
  }

  false
}

// Returns the flips that make one of these changes to the restoration, which are in order. A flip
// can change several bits where it makes or breaks a line ending that was swapped for another, or
// turns one character of Windows-1252 into another.
pub fn that_change_byte(file: [u8], candidate: Candidate, changes: [Change]) -> List<Change> {
  conversion = candidate.conversion
  if conversion.mishap_count() == 0 { return [] }

  var cursor = Cursor(file, candidate), found = List<Change>()
  for change in changes {
    cursor.undo_to(:in_restoration(change.offset), _ => {})
    if cursor.produced == change.offset and cursor.at < cursor.body.size {
      found.append(flips_in_token(conversion, cursor.body, cursor.at, change.mask))
    }
  }

  found
}

// Returns the flips that change the byte that the token at `at` stands for by this mask.
fn flips_in_token(conversion: Conversion, body: [u8], at: Size, mask: u8) -> List<Change> {
  token = conversion.token_at(body, at) else fail Stuck { offset: at }
  var window = copy body[at..at + token.width], found = List<Change>()
  for position in 0..8 * token.width {
    flip = Change { offset: at + position / 8, mask: u8(1) << (position % 8) }
    window[position / 8] ^= flip.mask
    if conversion.token_at(window, 0) == Token { ..token, first: token.first ^ mask } {
      found.push(flip)
    }

    window[position / 8] ^= flip.mask
  }

  found
}

// The flips that a sweep proposes, and how many it considered.
pub data Sweep { flips: List<Change> = [], suspects: Int = 0 }

// Returns the flips that made or broke a line ending, and whose repair adds `growth` bytes and puts
// the checksum right. The candidate must have been streamed without getting stuck, and have left
// this syndrome.
//
// Every line is a suspect, and streaming the file for each would take quadratic time. So one sweep
// carries two registers along the restoration: the real one, and the one that would have to be
// there for the rest of the stream to give the right checksum. A suspect is guilty if undoing its
// flip leads from the first to the second.
pub fn that_change_length(
  file: [u8],
  candidate: Candidate,
  algorithm: Algorithm,
  syndrome: u64,
  growth: Int,
) -> Sweep {
  endings = candidate.conversion.line_endings else return Sweep {}
  key_position = endings.damaged.find(endings.key) else panic("every ending has its key")
  possible = slips(endings, growth)
  if possible.is_empty() { return Sweep {} }
  var is_suspect = [false; 256]
  for slip in possible { is_suspect[slip.seen[key_position]] = true }

  prefix = candidate.edges.mark.in_original
  var actual = algorithm.update(algorithm.start(), prefix)
  var needed = algorithm.update(algorithm.start() ^ syndrome, prefix)
  var cursor = Cursor(file, candidate), sweep = Sweep {}
  body = cursor.body
  for key_at in cursor.at + key_position..body.size {
    if not is_suspect[body[key_at]] { continue }
    start = key_at - key_position
    if not possible.any(slip => starts_at(body, start, slip.seen)) { continue }
    cursor.undo_to(:in_file(start), piece => {
      actual = algorithm.update(actual, piece)
      needed = algorithm.update(needed, piece)
    })

    if cursor.at > start { continue }  // The suspect is part of another token.
    for slip in possible {
      if not starts_at(body, start, slip.seen) { continue }
      sweep.suspects += 1
      if algorithm.update(actual, slip.right) == algorithm.update(needed, slip.wrong) {
        sweep.flips.push(Change { offset: key_at, mask: slip.mask })
      }
    }
  }

  sweep
}

// A way for a flip to have made or broken an ending. The file has `seen`, which the undo turns into
// `wrong`. With the key byte's `mask` flipped back, it would give `right`.
data Slip { seen: List<u8>, mask: u8, wrong: List<u8>, right: List<u8> }

// Returns the slips whose repair makes the restoration `growth` bytes longer.
fn slips(endings: LineEndings, growth: Int) -> List<Slip> {
  (damaged, original) = (copy endings.damaged.bytes, copy endings.original.bytes)
  var all = List<Slip>()
  for bit in 0..8 {
    mask = u8(1) << bit
    broken = damaged.map(byte => if byte == endings.key { byte ^ mask } else { byte })
    all.push(Slip { seen: broken, mask, wrong: broken, right: original })
    all.push(Slip { seen: damaged, mask, wrong: original, right: broken })
  }

  all.filter(slip => slip.right.size - slip.wrong.size == growth)
}

// A place between two tokens of the body. It's at offset `at` of the file, and at `produced` of the
// restoration.
type Cursor { conversion: Conversion, body: [u8], at: Size, produced: Size, buffer: List<u8> }

type Offset = in_file(Size) | in_restoration(Size)

fn Cursor.new(file: [u8], candidate: Candidate) -> Cursor {
  Candidate { conversion, edges, .. } = candidate
  Cursor {
    conversion,
    body: file[..edges.body_end(file.size)],
    at: edges.body_start(),
    produced: edges.mark.in_original.size,
    buffer: List.filled(output_room(default_block_size), u8(0)),
  }
}

// Undoes the body up to this offset, or to its end, and passes on each piece of the restoration.
// It only goes past an offset that's in the middle of a token.
inline fn Cursor.undo_to(edit self, target: Offset, visit: fn([u8])) {
  loop {
    distance = match target {
      :in_file(offset) => offset - @at
      :in_restoration(offset) => (offset - @produced).ceil_div(2)  // A byte gives at most two.
    }

    limit = min(distance, min(default_block_size, @body.size - @at))
    if limit <= 0 { return }
    progress = @conversion.undo(@body[@at..], limit, edit @buffer)
    if progress.is_stuck { fail Stuck { offset: @at + progress.consumed } }
    visit(@buffer[..progress.produced])
    @at += progress.consumed
    @produced += progress.produced
  }
}
