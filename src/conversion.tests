import ./model { Piece, join }

fn Conversion.undo_all(self, input: [u8]) -> List<u8>? {
  var output = List.filled(output_room(input.size), u8(0))
  progress = @undo(input, input.size, edit output)
  if progress.is_stuck { none } else { copy output[..progress.produced] }
}

test "line endings, by hand" {
  expect Conversion { line_endings: :lf_to_crlf }.undo_all("a\r\nb\r\r\n\r") == "a\nb\r\n\r".bytes
  expect Conversion { line_endings: :lf_to_crlf }.undo_all("a\r\nb\n") is none
  expect Conversion { line_endings: :crlf_to_lf }.undo_all("a\n\n") == "a\r\n\r\n".bytes
}

test "misread text, by hand" {
  expect Conversion { misreadings: :once(:latin_1) }.undo_all("rÃ©sumÃ©") == "résumé".bytes
  expect Conversion { misreadings: :once(:windows_1252) }.undo_all("itâ€™s") == "it’s".bytes
  expect Conversion { misreadings: :once(:latin_1) }.undo_all("itâ€™s") is none
  expect Conversion { misreadings: :twice(:windows_1252, :windows_1252) }.undo_all("ÃƒÂ©")
    == "é".bytes
}

test "a conversion that destroyed nothing is undone" (pieces: List<Piece>) {
  original = join(pieces)
  for conversion in Conversion.all() {
    if conversion.line_endings is some(endings) and not model.is_reversible(original, endings) {
      continue
    }

    expect conversion.undo_all(model.convert(original, conversion)) == original
  }
}

test "whatever is undone converts back, and has the predicted size" (pieces: List<Piece>) {
  damaged = join(pieces)
  for conversion in Conversion.all() {
    restored = conversion.undo_all(damaged) else continue
    expect model.convert(restored, conversion) == damaged
    expect conversion.restored_size(histogram(damaged)) == restored.size
  }
}

test "a histogram counts each byte" (bytes: List<u8>) {
  for value, count in histogram(bytes) { expect count == bytes.count(byte => byte == value) }
}

test "a flipped bit changes the size by no more than the search allows for" {
  for conversion in Conversion.all() {
    for byte in 0..=255 {
      for bit in 0..8 {
        flipped = u8(byte ^ (1 << bit))
        expect conversion.weight(flipped) - conversion.weight(u8(byte)) <= max_flip_growth
      }
    }
  }
}

test "no token is longer than the search allows for" {
  for conversion in Conversion.all() {
    for byte in 0..=255 {
      expect model.convert([u8(byte)], conversion).size <= max_token_size
    }
  }
}
