// Looks for a bit that flipped in what a conversion had written, such as the CR of a CRLF. Such a
// flip can change several bits of the restoration, or its length, or stop the undo altogether.
//
// These functions only propose bits. Each one is then checked by streaming the whole restoration.
import ./candidate { Candidate }
import ./conversion { Conversion, max_token_size, output_room }
import ./syndrome { Change }

// Returns the flips that get the undo past `stuck_at`, and make the restoration `growth` bytes
// longer. Only one in or next to that token can.
pub fn near_stop(file: [u8], candidate: Candidate, stuck_at: Size, growth: Int) -> List<Change> {
  conversion = candidate.conversion
  from = max(candidate.edges.body_start(), stuck_at - 2 * max_token_size)
  to = min(candidate.edges.body_end(file.size), stuck_at + 2 * max_token_size)
  var window = copy file[from..to], found = List<Change>()
  stop = stuck_at - from
  for at in max(stop - max_token_size, 0)..min(stop + max_token_size, window.size) {
    seen = window[at]
    for bit in 0..8 {
      mask = u8(1) << bit
      if conversion.weight(seen ^ mask) - conversion.weight(seen) != growth { continue }
      window[at] = seen ^ mask
      if can_undo_across(conversion, window, min(at, stop), max(at, stop)) {
        found.push(Change { offset: from + at, mask })
      }
    }

    window[at] = seen
  }

  found
}

// Whether the undo can get from before `first` to past `last`. Where the tokens start isn't known
// here, so it tries each place.
fn can_undo_across(conversion: Conversion, window: [u8], first: Size, last: Size) -> Bool {
  var output = List.filled(output_room(window.size), u8(0))
  for start in max(first + 1 - max_token_size, 0)..=first {
    if not conversion.undo(window[start..], last + 1 - start, edit output).is_stuck { return true }
  }

  false
}
