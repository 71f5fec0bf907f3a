// Produces a candidate's restoration a piece at a time, in a buffer whose size doesn't depend on
// the file's.
import ./candidate { Candidate, Flip }
import ./checksum { Algorithm }
import ./conversion {
  Conversion, Progress, Undone, block_is_enough, max_token_size, output_room, plain_run,
  undoes_in_blocks,
}
import ./restoration { early_bit, flipped, late_bit, restoration }

// The file has bytes, at this offset, that the candidate's mishaps couldn't have written.
pub data Stuck { offset: Size }

// Does more work on a candidate that was once streamed to its end, and so can't get stuck.
pub inline fn again<T>(work: fn() -> T fails Stuck) -> T {
  work() catch Stuck(_) { panic("it was streamed before") }
}

// A block and its output fit in the processor's cache, where the checksum then finds them.
pub const default_block_size = 16 * 1024

pub type Stream {
  conversion: Conversion,
  flip: Flip?,
  block_size: Size,
  prefix: [u8],  // This is emptied once it's been produced, and so is the suffix.
  suffix: [u8],
  file: [u8],  // This stops where the body does.
  at: Size,
  buffer: List<u8>,
  current: Source = :buffered(0),
  produced: Size = 0,  // This includes the current piece.
}
  claim @block_size > 0 and @at <= @file.size
  claim if @current is :buffered(size) { size <= @buffer.size }

type Source = borrowed([u8]) | buffered(Size)

spec fn Stream.rest_of_body(self) -> Undone {
  @conversion.undone(flipped(@file, late_bit(@flip), 0), @at, @file.size)
}

// Whether the stream will fail before it ends.
pub spec fn Stream.will_stick(self) -> Bool { @rest_of_body().is_stuck }

// What's still to come after the current piece.
pub spec fn Stream.remaining(self) -> [u8] {
  flipped(@prefix + @rest_of_body().bytes + @suffix, early_bit(@flip), @produced)
}

pub fn Stream.new(
  file: [u8],
  candidate: Candidate,
  block_size: Size = default_block_size,
) -> Stream {
  from file
  require block_size > 0, candidate.edges.body_start() <= candidate.edges.body_end(file.size)
  claim result.will_stick() == (restoration(file, candidate) is none)
  claim if restoration(file, candidate) is some(bytes) { result.remaining() == bytes }
  claim result.produced == 0 and result.piece().is_empty()

  edges = candidate.edges
  Stream {
    conversion: candidate.conversion,
    flip: candidate.flip,
    block_size,
    prefix: edges.mark.in_original,
    suffix: edges.newline.in_original,
    file: file[..edges.body_end(file.size)],
    at: edges.body_start(),
    buffer: List.filled(output_room(block_size), u8(0)),
  }
}

// Moves to the next piece, which is never empty. Returns false at the end.
pub fn Stream.advance(edit self) -> Bool {
  claim if fails { (old self).will_stick() }
  claim if succeeds { @will_stick() == (old self).will_stick() }
  claim if succeeds and result {
    (old self).remaining() == @piece() + @remaining()
      and not @piece().is_empty()
      and @produced == old @produced + @piece().size
  }

  claim if succeeds and not result {
    identical(self, old self) and @remaining().is_empty() and not @will_stick()
  }

  if not @prefix.is_empty() {
    @current = :borrowed(@prefix)
    @prefix = []
  } else if @at < @file.size {
    @undo_block()
  } else if not @suffix.is_empty() {
    @current = :borrowed(@suffix)
    @suffix = []
  } else {
    return false
  }

  start = @produced
  @produced += @piece().size
  if @flip is some(:early(bit)) and start <= bit.offset < @produced {
    @flip_in_piece(bit.offset - start, bit.mask)
  }

  true
}

fn Stream.flip_in_piece(edit self, at: Size, mask: u8) {
  proved require at < @piece().size
  claim @piece() == (old self).piece().with_item_at(at, (old self).piece()[at] ^ mask)

  if @current is :borrowed(bytes) {
    @buffer[..bytes.size].copy_from(bytes)
    @current = :buffered(bytes.size)
  }

  @buffer[at] ^= mask
}

fn Stream.undo_block(edit self) {
  proved require @at < @file.size
  claim if fails { (old self).will_stick() }
  claim if succeeds {
    (old self).rest_of_body().bytes == @piece() + @rest_of_body().bytes
      and @will_stick() == (old self).will_stick()
      and not @piece().is_empty()
  }

  spec body = flipped(@file, late_bit(@flip), 0)
  rest = @file[@at..]
  limit = min(@block_size, rest.size)
  reach = min(limit + max_token_size, rest.size)
  if @flip is some(:late(bit)) and @at <= bit.offset < @at + reach {
    var mended = copy rest[..reach]
    mended[bit.offset - @at] ^= bit.mask
    proof undoes_in_blocks(@conversion, body, @at, mended, 0, limit)
    @accept(@conversion.undo(mended, limit, edit @buffer))
  } else if @conversion.mishap_count() > 0 {
    proof undoes_in_blocks(@conversion, body, @at, rest[..reach], 0, limit)
    proof block_is_enough(@conversion, rest, reach, 0, limit)
    @accept(@conversion.undo(rest, limit, edit @buffer))
  } else {
    proof plain_run(@conversion, body, @at, @at + limit, body.size)
    @current = :borrowed(rest[..limit])
    @at += limit
  }
}

fn Stream.accept(edit self, progress: Progress) {
  proved require progress.produced <= @buffer.size and @at + progress.consumed <= @file.size

  @current = :buffered(progress.produced)
  @at += progress.consumed
  if progress.is_stuck { fail Stuck { offset: @at } }
}

pub fn Stream.piece(self) -> [u8] {
  match @current {
    :borrowed(bytes) => bytes
    :buffered(size) => @buffer[..size]
  }
}

// A restoration's size, and its checksum's register before the last step.
pub data Tally { size: Size, register: u64 }

pub fn tally(file: [u8], candidate: Candidate, algorithm: Algorithm) -> Tally {
  claim fails == (restoration(file, candidate) is none)
  claim if succeeds {
    restoration(file, candidate) is some(whole)
      and result.size == whole.size
      and algorithm.leaves(whole, result.register)
  }

  var stream = Stream(file, candidate), register = algorithm.start()
  spec var done: [u8] = []
  while stream.advance() {
    invariant stream.will_stick() == (restoration(file, candidate) is none)
    invariant if restoration(file, candidate) is some(whole) { whole == done + stream.remaining() }
    invariant stream.produced == done.size and algorithm.leaves(done, register)

    spec done = done + stream.piece()
    register = algorithm.update(register, stream.piece())
  }

  Tally { size: stream.produced, register }
}

// The bytes of a restoration around one offset, which is at `bytes[at]` and on that line.
pub data Excerpt { bytes: List<u8>, at: Size, line: Int }

pub fn excerpt(file: [u8], candidate: Candidate, offset: Size, radius: Size) -> Excerpt {
  (from, to) = (max(offset - radius, 0), offset + radius + 1)
  var stream = Stream(file, candidate), bytes = List<u8>(), line = 1
  while stream.produced < to and stream.advance() {
    piece = stream.piece()
    start = stream.produced - piece.size
    line += piece.first_items(max(offset - start, 0)).count(byte => byte == '\n')
    if stream.produced > from {
      bytes.extend(piece.first_items(to - start)[max(from - start, 0)..])
    }
  }

  Excerpt { bytes, at: offset - from, line }
}

pub fn collect(
  file: [u8],
  candidate: Candidate,
  block_size: Size = default_block_size,
) -> List<u8> {
  claim fails == (restoration(file, candidate) is none)
  claim if succeeds {
    restoration(file, candidate) is some(whole) and result == whole
  }

  var stream = Stream(file, candidate, block_size), bytes = List<u8>()
  while stream.advance() {
    invariant stream.will_stick() == (restoration(file, candidate) is none)
    invariant if restoration(file, candidate) is some(whole) { whole == bytes + stream.remaining() }

    bytes.extend(stream.piece())
  }

  bytes
}

// Compares two restorations exactly, side by side.
pub fn same_bytes(
  first_file: [u8],
  first: Candidate,
  second_file: [u8],
  second: Candidate,
  block_size: Size = default_block_size,
) -> Bool {
  claim if succeeds
      and restoration(first_file, first) is some(a)
      and restoration(second_file, second) is some(b) {
    result == (a == b)
  }

  spec a = restoration(first_file, first) else []
  spec b = restoration(second_file, second) else []
  spec are_whole =
    restoration(first_file, first) is not none and restoration(second_file, second) is not none
  var left = Stream(first_file, first, block_size), right = Stream(second_file, second, block_size)
  var matched: Size = 0  // This much of the right piece has been compared.
  while left.advance() {
    invariant if are_whole {
      (a == b) == (left.remaining() == right.piece()[matched..] + right.remaining())
    }

    var rest = left.piece()
    while not rest.is_empty() {
      invariant if are_whole {
        (a == b) == (rest + left.remaining() == right.piece()[matched..] + right.remaining())
      }

      if matched == right.piece().size {
        if not right.advance() { return false }
        matched = 0
      }

      size = min(rest.size, right.piece().size - matched)
      if rest[..size] != right.piece()[matched..matched + size] { return false }
      rest = rest[size..]
      matched += size
    }
  }

  matched == right.piece().size and not right.advance()
}
