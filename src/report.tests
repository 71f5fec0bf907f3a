test "the warning starts at odds of 1 in 10,000" {
  expect coincidence_warning(:crc32, each(0, 1, (1 << 32) / 10_001)) == ""
  expect coincidence_warning(:crc32, (1 << 32) / 10_000).contains("for up to 1 file in 10,000.")
  expect coincidence_warning(:crc32, 1 << 32).contains("for most files.")
  expect coincidence_warning(:crc64xz, 1 << 32) == ""
}

fn describe_flip_at(offset: Size, file: [u8]) -> Text {
  bit = Change { offset, mask: 1 }
  describe(:flipped(:early(bit)), file, Candidate { flip: :early(bit) })
}

test "binary data isn't quoted" {
  expect describe_flip_at(1, [0, 'a', 0xff])
    == "A bit flipped at offset 1 of the original: 0x60 '`' became 0x61 'a'."
}

test "a quote starts and ends with whole characters" {
  side = "é".repeat(14)
  expect describe_flip_at(41, "{"é".repeat(20)} b {"é".repeat(20)}")
    .ends_with("Line 1 was: {side} c {side}\n      Line 1 now: {side} b {side}")
}
