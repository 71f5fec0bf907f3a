import ./conversion { Conversion }
import ./model { Piece, join }

type SmallBlock = Int where 1 <= it <= 70

test "a stream gives the same bytes wherever its blocks end" (
  pieces: List<Piece>,
  size: SmallBlock,
) {
  for conversion in Conversion.all() {
    damaged = model.convert(join(pieces), conversion)
    restored = collect(damaged, Candidate { conversion }, size)
    expect restored == collect(damaged, Candidate { conversion })
    expect model.convert(restored, conversion) == damaged
  }
}

test "a stream says where it's stuck" {
  candidate = Candidate { conversion: Conversion { line_endings: :lf_to_crlf } }
  expect collect("a\r\nbc\nd", candidate, each(1..9)) fails Stuck { offset: 5 }
}

test "streams compare as their bytes do" (pieces: List<Piece>, size: SmallBlock) {
  file = join(pieces)
  for first in Conversion.all().map(conversion => Candidate { conversion }) {
    left = collect(file, first) catch Stuck(_) { continue }
    for second in Conversion.all().map(conversion => Candidate { conversion }) {
      right = collect(file, second) catch Stuck(_) { continue }
      expect same_bytes(file, first, second, size) == (left == right)
    }
  }
}
