// Defines the bytes that a candidate stands for, with no blocks, buffers or vectors. The claims
// about what's offered and written are in these terms.
import ./candidate { Candidate, Flip }
import ./syndrome { Change }

// Takes back a late flip, cuts off what was added, undoes the conversion, puts back what was lost,
// and takes back an early flip. Returns none if the edges don't fit in the file, or the conversion
// couldn't have written what's between them. It doesn't look at the bytes that it cuts off.
pub spec fn restoration(file: [u8], candidate: Candidate) -> [u8]? {
  opaque

  Candidate { conversion, edges, flip } = candidate
  padding_size = if edges.padding is some(padding) { padding.count * padding.width } else { 0 }
  (start, end) = (edges.mark.in_file.size, file.size - padding_size - edges.newline.in_file.size)
  if not (start <= end <= file.size) { return none }
  body = conversion.undone(flipped(file[..end], late_bit(flip), 0), start, end)
  if body.is_stuck { return none }
  flipped(
    edges.mark.in_original.bytes + body.bytes + edges.newline.in_original.bytes,
    early_bit(flip),
    0,
  )
}

pub spec fn early_bit(flip: Flip?) -> Change? {
  if flip is some(:early(bit)) { bit } else { none }
}

pub spec fn late_bit(flip: Flip?) -> Change? {
  if flip is some(:late(bit)) { bit } else { none }
}

// Flips the bit if it's in these bytes, which are at offset `start` of their file.
pub spec fn flipped(bytes: [u8], flip: Change?, start: Int) -> [u8] {
  claim result.size == bytes.size

  bit = flip else return bytes
  at = bit.offset - start
  if 0 <= at < bytes.size { bytes.with_item_at(at, bytes[at] ^ bit.mask) } else { bytes }
}
