// The file itself, and each thing that's inside one or two of its wrappers. Any of them may be what
// was uploaded.
import ./base64
import ./form

const max_wrappers = 2

// A form's parts are numbered from 1.
pub type Wrapper = base64 | data_url | form_part(number: Size, count: Size)

// The parts of a form aren't copied. They share the file, or the base64 that was decoded for them.
pub type Layer {
  pub readonly wrappers: List<Wrapper>,  // These are in the order that they were put on.
  source: Source,
  start: Size,
  end: Size,
} where start <= end <= source.bytes().size

type Source = file([u8]) | decoded(Frozen<List<u8>>)

fn Source.bytes(self) -> [u8] {
  match self {
    :file(bytes) => bytes
    :decoded(bytes) => bytes.value
  }
}

pub fn Layer.whole(file: [u8]) -> Layer {
  Layer { wrappers: [], source: :file(file), start: 0, end: file.size }
}

pub fn Layer.bytes(self) -> [u8] { @source.bytes()[@start..@end] }

// Which part of the outer wrapper this is, and which of the inner one. Base64 has just one.
pub fn Layer.part_numbers(self) -> (Size, Size) {
  (part_number(@wrappers.last()), part_number(@wrappers.first()))
}

fn part_number(wrapper: Wrapper?) -> Size {
  if wrapper is some(:form_part(number, _)) { number } else { 1 }
}

// Whether this wrapper, put around these contents, can give exactly this file.
spec fn Wrapper.wraps(self, contents: [u8], file: [u8]) -> Bool {
  opaque

  match self {
    :base64 => base64.encodes(file, contents)
    :data_url => any size in 0..=file.size {
      base64.is_url_prefix(file[..size]) and base64.encodes(file[size..], contents)
    }
    :form_part(number, count) => any parts: List<form.Part> {
      form.is_form(file, parts)
        and parts.size == count
        and parts.get(number - 1) is some(part)
        and file.slice(part.start, part.end) == contents
    }
  }
}

// Whether putting the layer's wrappers back on can give exactly this file.
pub spec fn Layer.is_inside(self, file: [u8]) -> Bool {
  opaque

  match @wrappers {
    [] => @bytes() == file
    [only] => only.wraps(@bytes(), file)
    [inner, outer] => any middle: Layer {
      inner.wraps(@bytes(), middle.bytes()) and outer.wraps(middle.bytes(), file)
    }
    else => false
  }
}

// Returns the whole file first. Each wrapper counts as a mishap.
pub fn all(file: [u8], max_mishaps: Int) -> List<Layer> {
  claim result.first() is some(first) and identical(first, Layer.whole(file))
  claim result[0].wrappers.is_empty() and result[0].bytes() == file
  claim every layer in result { layer.is_inside(file) }
  claim every layer in result { layer.wrappers.size <= max(max_mishaps, 0) }

  var layers: List<Layer> = [Layer.whole(file)], opened = 0
  while opened < layers.size and layers[opened].wrappers.size < min(max_wrappers, max_mishaps) {
    layers.append(layers[opened].unwrapped())
    opened += 1
  }

  layers
}

// Returns the wrapper that the whole file is, given all of its layers. Every layer but the file
// itself is inside that wrapper, so the last will do, and a layer lists its outer wrapper last.
pub fn outer_wrapper(layers: [Layer]) -> Wrapper? { layers.last()?.wrappers.last() }

// Returns what's just inside this layer, which is nothing unless all of it is a wrapper.
fn Layer.unwrapped(take self) -> List<Layer> {
  if form.parts(@bytes()) is some(parts) {
    return List.filled_by(parts.size, i => Layer {
      wrappers: [Wrapper.form_part(i + 1, parts.size)] + @wrappers,
      source: @source,
      start: @start + parts[i].start,
      end: @start + parts[i].end,
    })
  }

  prefix_size = base64.url_prefix_size(@bytes())
  contents = base64.decode(@bytes()[(prefix_size else 0)..]) else return []
  wrapper: Wrapper = if prefix_size is none { :base64 } else { :data_url }
  size = contents.size
  [
    Layer {
      wrappers: [wrapper] + @wrappers,
      source: :decoded(Frozen.of(contents)),
      start: 0,
      end: size,
    },
  ]
}
