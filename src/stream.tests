import ./conversion { Conversion }
import ./model { Piece, join }

type SmallBlock = Int where 1 <= it <= 70

test "a stream gives the same bytes wherever its blocks end" (
  pieces: List<Piece>,
  size: SmallBlock,
) {
  for conversion in Conversion.all() {
    damaged = model.convert(join(pieces), conversion)
    restored = collect(damaged, Candidate { conversion }, size)
    expect restored == collect(damaged, Candidate { conversion })
    expect model.convert(restored, conversion) == damaged
  }
}

test "a stream says where it's stuck" {
  candidate = Candidate { conversion: Conversion { line_endings: :lf_to_crlf } }
  expect collect("a\r\nbc\nd", candidate, each(1..9)) fails Stuck { offset: 5 }
}
