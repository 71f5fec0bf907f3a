// Looks for a bit that flipped in what a conversion had written, such as the CR of a CRLF. Such a
// flip can change several bits of the restoration, or its length, or stop the undo altogether.
//
// These functions only propose bits. Each one is then checked by streaming the whole restoration.
import ./candidate { Candidate }
import ./conversion { Conversion, Token, max_token_size, output_room }
import ./stream { default_block_size }
import ./syndrome { Change }

// Returns the flips that get the undo past `stuck_at`, and make the restoration `growth` bytes
// longer. Only one in or next to that token can.
pub fn near_stop(file: [u8], candidate: Candidate, stuck_at: Size, growth: Int) -> List<Change> {
  conversion = candidate.conversion
  from = max(candidate.edges.body_start(), stuck_at - 2 * max_token_size)
  to = min(candidate.edges.body_end(file.size), stuck_at + 2 * max_token_size)
  var window = copy file[from..to], found = List<Change>()
  stop = stuck_at - from
  for at in max(stop - max_token_size, 0)..min(stop + max_token_size, window.size) {
    seen = window[at]
    for bit in 0..8 {
      mask = u8(1) << bit
      if conversion.weight(seen ^ mask) - conversion.weight(seen) != growth { continue }
      window[at] = seen ^ mask
      if can_undo_across(conversion, window, min(at, stop), max(at, stop)) {
        found.push(Change { offset: from + at, mask })
      }
    }

    window[at] = seen
  }

  found
}

// Whether the undo can get from before `first` to past `last`. Where the tokens start isn't known
// here, so it tries each place.
fn can_undo_across(conversion: Conversion, window: [u8], first: Size, last: Size) -> Bool {
  var output = List.filled(output_room(window.size), u8(0))
  for start in max(first + 1 - max_token_size, 0)..=first {
    if not conversion.undo(window[start..], last + 1 - start, edit output).is_stuck { return true }
  }

  false
}

// Returns the flips that make one of these changes to the restoration, which are in order. A flip
// can change several bits where it makes or breaks a line ending that was swapped for another, or
// turns one character of Windows-1252 into another.
pub fn causing(file: [u8], candidate: Candidate, changes: [Change]) -> List<Change> {
  conversion = candidate.conversion
  if conversion.mishap_count() == 0 { return [] }

  body = file[..candidate.edges.body_end(file.size)]
  var output = List.filled(output_room(default_block_size), u8(0)), found = List<Change>()
  var at = candidate.edges.body_start(), produced = candidate.edges.mark.in_original.size
  for change in changes {
    while produced < change.offset and at < body.size {
      // A byte gives at most two, so this only overshoots a change in the middle of a token.
      limit = min((change.offset - produced).ceil_div(2), min(default_block_size, body.size - at))
      progress = conversion.undo(body[at..], limit, edit output)
      if progress.is_stuck { panic("it was streamed before") }
      at += progress.consumed
      produced += progress.produced
    }

    if produced == change.offset and at < body.size {
      found.append(flips_in_token(conversion, body, at, change.mask))
    }
  }

  found
}

// Returns the flips that change the byte that the token at `at` stands for by this mask.
fn flips_in_token(conversion: Conversion, body: [u8], at: Size, mask: u8) -> List<Change> {
  token = conversion.token_at(body, at) else panic("it was streamed before")
  var window = copy body[at..at + token.width], found = List<Change>()
  for position in 0..8 * token.width {
    flip = Change { offset: at + position / 8, mask: u8(1) << (position % 8) }
    window[position / 8] ^= flip.mask
    if conversion.token_at(window, 0) == Token { ..token, first: token.first ^ mask } {
      found.push(flip)
    }

    window[position / 8] ^= flip.mask
  }

  found
}
