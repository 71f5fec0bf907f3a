import ./model

test "every byte comes back from one misreading and from two" {
  for byte in 0..=255 {
    for first in Charset.all {
      once = model.misread([u8(byte)], first)
      expect first.undo(once, 0) == Decoded { byte: u8(byte), width: once.size }
      for second in Charset.all {
        twice = model.misread(once, second)
        expect undo_twice(first, second, twice, 0) == Decoded { byte: u8(byte), width: twice.size }
      }
    }
  }
}

test "nothing is undone that a misreading couldn't have written" {
  charset = each(Charset.all)
  for lead in 0x80..=0xff {
    for rest in 0..=0xffff by if lead == 0xe2 { 1 } else { 255 } {
      bytes = [u8(lead), u8(rest >> 8), u8.wrap(rest)]
      decoded = charset.undo(bytes, 0) else continue
      expect model.misread([decoded.byte], charset) == bytes[..decoded.width]
    }
  }
}

test "a character that's cut off isn't undone" {
  expect Charset.windows_1252.undo("™".bytes[..each(0..3)], 0) is none
  expect undo_twice(:windows_1252, :windows_1252, "â„¢".bytes[..each(0..7)], 0) is none
}
