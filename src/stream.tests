import ./conversion { Conversion }
import ./edges { Edges }
import ./model { Piece, join }

type SmallBlock = Int where 1 <= it <= 70

test "a stream gives the same bytes wherever its blocks end" (
  pieces: List<Piece>,
  size: SmallBlock,
) {
  for conversion in Conversion.all() {
    damaged = model.convert(join(pieces), conversion)
    restored = collect(damaged, Candidate { conversion }, size)
    expect restored == collect(damaged, Candidate { conversion })
    expect model.convert(restored, conversion) == damaged
  }
}

test "a stream says where it's stuck" {
  candidate = Candidate { conversion: Conversion { line_endings: :lf_to_crlf } }
  expect collect("a\r\nbc\nd", candidate, each(1..9)) fails Stuck { offset: 5 }
}

test "streams compare as their bytes do" (pieces: List<Piece>, size: SmallBlock) {
  file = join(pieces)
  for first in Conversion.all().map(conversion => Candidate { conversion }) {
    left = collect(file, first) catch Stuck(_) { continue }
    for second in Conversion.all().map(conversion => Candidate { conversion }) {
      right = collect(file, second) catch Stuck(_) { continue }
      expect same_bytes(file, first, file, second, size) == (left == right)
    }
  }
}

test "streams of different files compare as their bytes do" (
  pieces: List<Piece>,
  size: SmallBlock,
) {
  (original, candidate) =
    (join(pieces), Candidate { conversion: Conversion { line_endings: :lf_to_crlf } })
  damaged = model.convert(original, candidate.conversion)
  expect same_bytes(original, Candidate {}, damaged, candidate, size)
  expect not same_bytes(original, Candidate {}, concat([damaged, "a"]), candidate, size)
}

test "a flipped bit is undone in any piece" (pieces: List<Piece>, size: SmallBlock, position: u16) {
  plain = Candidate {
    conversion: Conversion { line_endings: each(none, :crlf_to_lf) },
    edges: Edges { mark: :lost, newline: :lf_lost },
  }

  var expected = collect(join(pieces), plain)
  bit = model.bit_at(Int(position) % (8 * expected.size))
  expected[bit.offset] ^= bit.mask
  expect collect(join(pieces), Candidate { ..plain, flip: :early(bit) }, size) == expected
}

test "a late flip is undone wherever the blocks end" (
  pieces: List<Piece>,
  size: SmallBlock,
  position: u16,
) {
  for conversion in Conversion.all() {
    var damaged = model.convert(join(pieces + [:quote]), conversion)
    expected = collect(damaged, Candidate { conversion })
    bit = model.bit_at(Int(position) % (8 * damaged.size))
    damaged[bit.offset] ^= bit.mask
    expect collect(damaged, Candidate { conversion, flip: :late(bit) }, size) == expected
  }
}

test "an excerpt can span pieces" {
  file = "0123456\n".repeat(5000)
  offset = each(0, 3, default_block_size - 1, default_block_size, file.size - 1)
  from = max(offset - 5, 0)
  bytes = copy file.bytes[from..min(offset + 6, file.size)]
  expect excerpt(file, Candidate {}, offset, 5)
    == Excerpt { bytes, at: offset - from, line: offset / 8 + 1 }
}
