import ./checksum { Algorithm }
import ./model { Piece, join }

fn expected_of(original: [u8], algorithm: Algorithm = :crc32) -> Expected {
  Expected { algorithm, size: original.size, checksum: algorithm.checksum(original) }
}

test "a converted file is restored" (pieces: List<Piece>, algorithm: Algorithm) {
  original = join(pieces)
  for conversion in Conversion.all() {
    if conversion.line_endings is some(endings) and not model.is_reversible(original, endings) {
      continue
    }

    damaged = model.convert(original, conversion)
    found = search(damaged, expected_of(original, algorithm))
    expect found.any(candidate => stream.collect(damaged, candidate) == original)
  }
}

test "the right length isn't enough, and nor is the right checksum" {
  expect search("a\r\n", expected_of("b\n")).is_empty()
  expect search("a\r\n", Expected { ..expected_of("a\n"), size: 3 }).is_empty()
}

test "two restorations that both fit are both returned" {
  damaged = model.colliding_text('\n').replace("\n", "\r\n")
  found = search(damaged, expected_of(model.colliding_text('\n')))
  expect found.map(candidate => stream.collect(damaged, candidate))
    == [model.colliding_text('\n'), model.colliding_text('\r')]
}

test "two explanations of the same bytes are one restoration, and the simpler is kept" {
  needless = Candidate { conversion: Conversion { line_endings: :lf_to_cr } }
  expect distinct_restorations("a", [needless, Candidate {}], expected_of("a")) == [Candidate {}]
}
