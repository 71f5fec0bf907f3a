// Answers the owner's question: did anything important change?
import ./candidate { Candidate }
import ./explanation { Explanation }

pub type Impact =
  | no_byte_changed
  | no_word_changed  // This holds if the file is plain text.
  | bit_flipped
  | characters_reencoded
  | padding_shows
  | not_plain_text
  | wrapped

// Returns each kind of harm, or else what didn't change. A wrapper comes last.
pub fn of(explanation: Explanation) -> List<Impact> {
  Explanation { layer, candidate } = explanation
  if layer.wrappers.is_empty() { return of_unwrapped(layer.bytes(), candidate) }
  if candidate.mishap_count() == 0 { return [:no_byte_changed, :wrapped] }
  of_unwrapped(layer.bytes(), candidate) + [:wrapped]
}

fn of_unwrapped(file: [u8], candidate: Candidate) -> List<Impact> {
  Candidate { conversion, edges, flip } = candidate
  var harms = List<Impact>()
  (padding_start, padding_end) = edges.padding_span(file.size)
  is_flip_in_padding = flip is some(:late(bit)) and padding_start <= bit.offset < padding_end
  if flip is not none and not is_flip_in_padding { harms.push(:bit_flipped) }
  if conversion.misreadings is not :not_misread { harms.push(:characters_reencoded) }
  if file[padding_start..padding_end].any(byte => byte > ' ') { harms.push(:padding_shows) }

  is_more_than_a_flip = conversion.mishap_count() + edges.mishap_count() > 0
  if is_more_than_a_flip
      and is_binary_or_wide(file[edges.body_start()..edges.body_end(file.size)]) {
    harms.push(:not_plain_text)
  }

  if harms.is_empty() { [:no_word_changed] } else { harms }
}

// In UTF-16 and UTF-32, one byte more or less garbles all that follows. Such text starts with a
// byte-order mark, or has zeros in each ASCII character.
fn is_binary_or_wide(bytes: [u8]) -> Bool {
  bytes.starts_with([0xff, 0xfe]) or bytes.starts_with([0xfe, 0xff]) or bytes.has(0)
}
