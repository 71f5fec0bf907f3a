import ./wrapper_model { FormStyle, Scrap }

fn contents(file: [u8]) -> List<List<u8>>? {
  parts(file).map(found => found.map(part => copy file[part.start..part.end]))
}

test "each part's content is found, even if it's empty" {
  file = "--b\r\nA: 1\r\nB: 2\r\n\r\none\r\n\r\n--b\r\n:\r\n\r\n\r\n--b--{each("", "\r\n")}"
  expect contents(file) == [copy "one\r\n".bytes, []]
}

test "a boundary has 1 to 70 printable characters" {
  boundary = each("-", " ", "~", "a:b", "x".repeat(70), "", "x".repeat(71), "a\tb", "a\nb", "é")
  is_allowed = boundary is "-" | " " | "~" | "a:b" or boundary.size == 70
  expect (parts("--{boundary}\r\n:\r\n\r\nx\r\n--{boundary}--") is not none) == is_allowed
}

test "whatever else resembles a boundary is content" {
  content = each(
    "x\n--b\r\ny",
    "x\r\n--b\ny",
    "x\r\n--b2\r\ny",
    "x\r\n--b \r\ny",
    "x\r\n--b--\r\ny",
  ) + each("", "\r\n--b", "\r\n--b--")
  start = each("", "--b\r\n:\r\n\r\n")
  expect contents("--b\r\n:\r\n\r\n{start}{content}\r\n--b--") == [concat([start, content])]
}

test "a form that isn't whole and well formed has no parts" {
  file = each(
    "--b\r\n--b--",
    "--b\r\n\r\n--b--",
    "--b\r\n\r\nno headers\r\n--b--",
    "--b\r\nA: 1\r\nno colon\r\n\r\nx\r\n--b--",
    "--b\r\nA: 1\r\n\r\n--b--",
    "--b\r\nA: 1\r\n\r\nx\r\n--b\r\nno colon\r\n\r\ny\r\n--b--",
    "--b\r\nA: 1\r\n\r\nx\r\n--b\r\n\r\n--b--",
    "--b\r\nA: 1\r\n\r\nx\r\n--b",
    "--b\r\nA: 1\r\n\r\nx\r\n--c--",
    "--b\r\nA: 1\r\n\r\nx\r\n--b--\n",
    "--b\r\nA: 1\r\n\r\nx\r\n--b--\r\n\r\n",
    "\r\n--b\r\nA: 1\r\n\r\nx\r\n--b--",
    "--b\nA: 1\n\nx\n--b--",
  )
  expect parts(file) is none
}

test "any form gives back what was put in it" (style: FormStyle, scraps: List<Scrap>) {
  content = wrapper_model.join(scraps)
  if style.wrap(content) is some(file) { expect contents(file) == style.contents(content) }
}

test "a form with a byte lost, added or changed is judged as the model judges it" (
  style: FormStyle,
  scraps: List<Scrap>,
  scrap: Scrap,
) {
  file = style.wrap(wrapper_model.join(scraps)) else return
  for at in 0..file.size {
    for (added, rest) in [("", at + 1), (scrap.text, at), (scrap.text, at + 1)] {
      damaged = concat([file[..at], added, file[rest..]])
      expect contents(damaged) == wrapper_model.form_contents(damaged)
    }
  }
}
