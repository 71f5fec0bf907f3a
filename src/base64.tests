import ./wrapper_model

test "either alphabet is decoded, with or without padding and line breaks" {
  expect decode(each("+/8=", "+/8", "-_8=", "-_8", "\r\n+\n/\r8\n=\n\n")) == [0xfb, 0xff]
  expect decode(each("QQ==", "QQ", "QQ=\r\n=")) == "A".bytes
}

test "nothing is skipped or guessed" {
  text = each(
    // No bytes
    "",
    "\r\n",
    "=",
    "====",
    // Mixed alphabets
    "+_8=",
    "-/8",
    "++++____",
    // Wrong padding
    "QQ=",
    "QQ===",
    "QUI==",
    "QUJD=",
    "QUJD====",
    "QQ==QQ==",
    "=QQ=",
    // Bits left over
    "QR==",
    "QR",
    "QUJ=",
    "QUJ",
    "Q",
    "QUJDQ",
    // Stray bytes
    "QU JD",
    "QUJD\t",
    "QUJD\0",
    "\u{feff}QUJD",
  )
  expect decode(text) is none and variant(text) is none
}

type SmallBlock = Int where 1 <= it <= 9

test "any encoding is decoded, wherever its lines and blocks end" (
  first: u8,
  rest: List<u8>,
  style: wrapper_model.Base64Style,
  size: SmallBlock,
) {
  expect decode(style.encode([first] + rest), size) == [first] + rest
}

test "every short text is judged as the model judges it" {
  characters = ["", "A", "E", "Q", "B", "+", "_", "=", "\n", " "]
  var texts: List<Text> = [""]
  for _ in 0..5 {
    texts = texts.flat_map(text => characters.map(last => text + last))
  }

  for text in Set.of(texts) {
    contents = wrapper_model.from_base64(text)
    expect decode(text, 3) == contents and (variant(text) is none) == (contents is none)
  }
}

test "a data URL has up to 200 printable characters before its marker" {
  media_type = each("", "text/plain;charset=utf-8", " ~", ";base64", "x".repeat(200))
  expect url_prefix_size("data:{media_type};base64,QQ==") == media_type.size + 13
  expect url_prefix_size("data:{each("x".repeat(201), "a,b", "\n", "\u{7f}", "é")};base64,QQ")
    is none
}

test "other URLs have no prefix" {
  file = each("data:,QQ", "data:base64,QQ", "data:;base64", "DATA:;base64,QQ", "\ndata:;base64,QQ")
  expect url_prefix_size(file) is none
}
