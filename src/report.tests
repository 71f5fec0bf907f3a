import ./layer { Layer }
import ./model

test "the warning starts at odds of 1 in 10,000" {
  expect coincidence_warning(:crc32, each(0, 1, (1 << 32) / 10_001)) == ""
  expect coincidence_warning(:crc32, (1 << 32) / 10_000).contains("for up to 1 file in 10,000.")
  expect coincidence_warning(:crc32, 1 << 32).contains("for most files.")
  expect coincidence_warning(:crc64xz, 1 << 32) == ""
}

test "a lone restoration is uncertain just when its caution gives 1 file in 100 or worse" {
  algorithm = each(Algorithm.all)
  odds = each(1, 2, 99, 100, 101, 102, 10_000)
  flips_tried = Int.of((i128(1) << algorithm.width) / odds + each(0, 1)) else return
  candidate = Candidate { flip: if each(false, true) { :early(model.bit_at(0)) } else { none } }
  restorations: List<Explanation> = [Explanation { layer: Layer.whole("a"), candidate }]
  findings = Findings { restorations, flips_tried, outer_wrapper: none }
  expected = Expected { algorithm, size: 1, checksum: 0 }
  text = mismatch("a", expected, findings, Verdict(findings, algorithm))

  is_doubted = text.contains("for most files.")
    or List.filled_by(100, i => i + 1).any(n => text.contains("1 file in {n}."))
  expect text.contains("\nUncertain: ") == is_doubted
  expect text.contains("\nExplained: ") == not is_doubted
}

// The tests of quotes read them through these two.
pub fn describe_flip_at(offset: Size, file: [u8]) -> Text {
  bit = Change { offset, mask: 1 }
  describe(:flipped(:early(bit)), Explanation {
    layer: Layer.whole(file),
    candidate: Candidate { flip: :early(bit) },
  })
}

pub fn describe_flip_unquoted(bit: Change, was: u8) -> Text {
  describe_flip(bit, "the original", was)
}
