import ./wrapper_model { Scrap, Wrapping }

fn unwrap_all(file: [u8], max_mishaps: Int) -> List<(List<Wrapper>, List<u8>)> {
  all(file, max_mishaps).map(layer => (copy layer.wrappers, copy layer.bytes()))
}

fn texts(file: [u8], max_mishaps: Int) -> List<Text> {
  all(file, max_mishaps).map(layer => layer.bytes().utf8_lossy())
}

test "a file that isn't a wrapper is its only layer" {
  file = each("", "plain text", "data:;base64,", "data:;base64,data:;base64,QQ", "--b\r\n")
  expect texts(file, 4) == [file]
}

test "at most two wrappers come off, and each is a mishap" {
  layers: List<Text> = ["VVZFOVBRPT0=", "UVE9PQ==", "QQ=="]
  expect texts(layers[0], 0) == layers[..1] and texts(layers[0], 1) == layers[..2]
  expect texts(layers[0], each(2, 3, 9)) == layers
}

test "every part of a form is opened" {
  file = "--b\r\n:\r\n\r\ndata:;base64,QQ\r\n--b\r\n:\r\n\r\n--c\r\n:\r\n\r\nx\r\n--c--\r\n--b--"
  expect unwrap_all(file, 4)[3..] == [
    ([Wrapper.data_url, :form_part(1, 2)], copy "A".bytes),
    ([Wrapper.form_part(1, 1), :form_part(2, 2)], copy "x".bytes),
  ]
}

test "whatever is wrapped once or twice is a layer, and the layers are the model's" (
  scraps: List<Scrap>,
  inner: Wrapping,
  outer: Wrapping?,
) {
  content = wrapper_model.join(scraps)
  (file, wrappers) = wrapper_model.wrap(content, inner, outer) else return
  expect unwrap_all(file, 2).has((wrappers, content))
  expect unwrap_all(file, 2) == wrapper_model.layers(file)
}
