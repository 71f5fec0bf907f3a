import ./candidate { Mishap }
import ./charset { Charset }
import ./checksum { Algorithm }
import ./conversion { LineEndings }
import ./edges { FinalNewline, Padding }
import ./exhaustive
import ./model { Piece, join }
import ./wrapper_model { Wrapping }

fn expected_of(original: [u8], algorithm: Algorithm = :crc32) -> Expected {
  Expected { algorithm, size: original.size, checksum: algorithm.checksum(original) }
}

fn bytes_of(found: Explanation) -> List<u8> { stream.collect(found.layer.bytes(), found.candidate) }

fn unwrapped(file: [u8], candidate: Candidate) -> Explanation {
  Explanation { layer: Layer.whole(file), candidate }
}

fn chain_of(found: Explanation) -> exhaustive.Chain {
  exhaustive.Chain { mishaps: found.candidate.mishaps(), wrappers: found.layer.wrappers }
}

// Whether doing the explanation's mishaps to its restoration gives what its wrappers hold.
fn is_true_to(found: Explanation, file: [u8]) -> Bool {
  damaged = model.replay(bytes_of(found), found.candidate.mishaps()) else return false
  wrapper_model.layers(file).has((found.layer.wrappers, damaged))
}

// Damages the original, and checks every rule of the search with a chain of just that length.
fn check_story(original: [u8], mishaps: [Mishap], algorithm: Algorithm = :crc32) {
  damaged = model.replay(original, mishaps) else panic("those mishaps couldn't happen")
  check_search(original, damaged, mishaps.size, algorithm)
}

fn check_search(original: [u8], damaged: [u8], max_mishaps: Int, algorithm: Algorithm) {
  found = search(damaged, expected_of(original, algorithm), max_mishaps).restorations
  restorations = found.map(bytes_of)
  expect restorations.has(copy original)
  expect Set.of(restorations).size == restorations.size
  expect found.is_sorted_by(explanation => chain_of(explanation).size())
  for i, explanation in found {
    expect expected_of(restorations[i], algorithm) == expected_of(original, algorithm)
    expect is_true_to(explanation, damaged)
    expect chain_of(explanation).size() == explanation.mishap_count() <= max_mishaps
  }
}

table Filler   | byte: u8 {
  zero         | 0
  letter       | 'a'
  lf           | '\n'
  cr           | '\r'
  erased       | 0xff
  continuation | 0xa9
}

// What may happen to a file. The mark's mishap goes anywhere in the chain, and the padding anywhere
// after the loss of a final newline.
data Story {
  line_endings: LineEndings?,
  misread: Charset?,
  misread_again: Charset?,
  is_mark_added: Bool?,
  mark_position: u8,
  newline: FinalNewline,
  padding: (Filler, u8)?,
  padding_position: u8,
}

// Returns those of the story's mishaps that can happen to this file without destroying information.
fn Story.mishaps(self, original: [u8]) -> List<Mishap> {
  var wanted = List<Mishap>(), mishaps = List<Mishap>(), bytes = copy original
  if @newline is :lf_lost | :crlf_lost | :cr_lost { wanted.push(:final_newline(@newline)) }
  earliest_padding = wanted.size
  if @line_endings is some(endings) { wanted.push(:line_endings(endings)) }
  if @misread is some(charset) { wanted.push(:misread(charset)) }
  if @misread_again is some(charset) { wanted.push(:misread(charset)) }
  if @newline is :lf_added | :crlf_added | :cr_added { wanted.push(:final_newline(@newline)) }
  if @padding is some((filler, extra)) {
    position = wanted.size - Int(@padding_position) % (wanted.size - earliest_padding + 1)
    wanted.insert(position, :padded(Padding { byte: filler.byte, count: 1 + Int(extra) }))
  }

  if @is_mark_added is some(is_added) {
    wanted.insert(
      Int(@mark_position) % (wanted.size + 1),
      if is_added { :mark_added } else { :mark_lost },
    )
  }

  for i, mishap in wanted {
    if mishap is :line_endings(endings) and not model.is_reversible(bytes, endings) { continue }
    if mishap is :padded(padding) and model.completes_crlf(bytes, padding, wanted[i..]) { continue }
    bytes = model.apply(bytes, mishap) else continue
    mishaps.push(mishap)
  }

  mishaps
}

test "any story is undone" (pieces: List<Piece>, story: Story, algorithm: Algorithm) {
  original = join(pieces)
  check_story(original, story.mishaps(original), algorithm)
}

test "any story that starts with a flipped bit is undone" (
  pieces: List<Piece>,
  position: u16,
  story: Story,
  algorithm: Algorithm,
) {
  original = join(pieces + [:letter])
  flip: Mishap = :flipped(:early(model.bit_at(Int(position) % (8 * original.size))))
  check_story(original, [flip] + story.mishaps(try model.apply(original, flip)), algorithm)
}

test "simpler explanations come first, whatever order they were found in" {
  file = model.colliding_text('\n').replace("\n", "\r\n")
  first = Candidate { conversion: Conversion { line_endings: :cr_to_crlf } }
  second = Candidate {
    conversion: Conversion { line_endings: :lf_to_crlf, misreadings: :once(:latin_1) },
  }

  expected = expected_of(model.colliding_text('\n'))
  fitting = [second, Candidate {}, first]
    .filter(candidate => fits(file, candidate, expected))
    .map(candidate => unwrapped(file, candidate))
  expect distinct_restorations(fitting, :crc32).map(found => found.candidate) == [first, second]
}

// Checks the story once for each bit of the damaged file, with that bit flipped at the end.
fn check_every_late_flip(original: [u8], mishaps: [Mishap], algorithm: Algorithm = :crc32) {
  damaged = model.replay(original, mishaps) else panic("those mishaps couldn't happen")
  for position in 0..8 * damaged.size {
    check_story(original, mishaps + [:flipped(:late(model.bit_at(position)))], algorithm)
  }
}

test "a flipped bit is found in a mark, a final newline or padding" {
  padding: Mishap = :padded(Padding { byte: each(0, '\n'), count: each(1, 2, 4) })
  check_every_late_flip("a\0", [:mark_added, :final_newline(:crlf_added), padding])
}

test "a flipped bit is found anywhere in text that was misread" {
  first = each(Charset.all)
  check_every_late_flip("é’Üa", [:misread(first)])
  check_every_late_flip("é’Üa", [:misread(first), :misread(each(Charset.all))])
}

test "a flipped bit is found anywhere in a file whose line endings were converted" {
  endings = each(LineEndings.all)
  original = each("a-$*$$J", "$", "$\u{8a}").replace("$", endings.original)
  check_every_late_flip(original, [:line_endings(endings)], each(Algorithm.all))
}

test "any story that ends with a flipped bit is undone" (
  pieces: List<Piece>,
  position: u16,
  story: Story,
  algorithm: Algorithm,
) {
  original = join(pieces + [:letter])
  mishaps = story.mishaps(original)
  bit = model.bit_at(Int(position) % (8 * (try model.replay(original, mishaps)).size))
  check_story(original, mishaps + [:flipped(:late(bit))], algorithm)
}

// This doesn't use `FinalNewline`, so it notices a line ending that's missing there.
test "a final newline of any style can come or go, with or without a conversion" {
  endings = each(LineEndings.all)
  (without, ended) = ("a{endings.original}b", "a{endings.original}b{endings.original}")
  (original, edited) = if each(true, false) { (ended, without) } else { (without, ended) }
  file = if each(true, false) {
    model.convert_line_endings(edited, endings)
  } else {
    copy edited.bytes
  }

  found = search(file, expected_of(original), 3).restorations
  expect found.any(explanation => bytes_of(explanation) == original.bytes)
}

test "a flipped bit is found in the CR of a CRLF" {
  flip: Mishap = :flipped(:late(Change { offset: 1, mask: u8(1) << each(0..8) }))
  check_story("a\nb\n", [:line_endings(:lf_to_crlf), flip])
}

test "only as much padding is removed as was added" {
  check_story("ab\0\0", [:padded(Padding { byte: 0, count: 3 })])
  check_story("", [:padded(Padding { byte: 0x1a, count: 128 })])
  check_story("a\n", [:line_endings(:lf_to_crlf), :padded(Padding { byte: '\n', count: 2 })])
  check_story("a\r\n", [:padded(Padding { byte: 0, count: 2 }), :line_endings(:crlf_to_lf)])
}

test "blank lines that were added before the line endings were converted are removed" {
  check_story("a\nb\n", [:padded(Padding { byte: '\n', count: 3 }), :line_endings(:lf_to_crlf)])
}

test "a flipped bit is found anywhere in padding that was converted" {
  endings = each(LineEndings.lf_to_crlf, LineEndings.cr_to_crlf, LineEndings.lf_to_crcrlf)
  padding: Mishap = :padded(Padding { byte: endings.original[0], count: each(1..=3) })
  check_every_late_flip("é{endings.original}", [padding, :line_endings(endings)])
  check_every_late_flip("é", [padding, :line_endings(endings), :final_newline(:lf_added)])
}

test "padding is found after text that looks like more of it" {
  // Misread, 0xc3 becomes 0xc3 0x83, and those two are one bit apart.
  mishaps: List<Mishap> = [:misread(:latin_1), :padded(Padding { byte: 0x83, count: each(1, 3) })]
  check_story([0xc3, 0xc3, 0xc3], mishaps)
  check_every_late_flip([0xc3, 0xc3, 0xc3, 0xc3], mishaps)
  check_every_late_flip("\n**", [
    :line_endings(:lf_to_crlf),
    :padded(Padding { byte: '\n', count: 2 }),
  ])
}

test "padding is found under a newline or a misreading" {
  padding: Mishap = :padded(Padding { byte: each(0, 0x80, 0xff), count: each(1..=3) })
  check_every_late_flip("é\n", [padding, :final_newline(:lf_added)])
  check_every_late_flip("é\n", [padding, :misread(:windows_1252)])
  check_every_late_flip("é\n", [:misread(:latin_1), padding, :misread(:windows_1252)])
}

test "a single byte of padding is found when it's misread twice and then hit" {
  padding: Mishap = :padded(Padding { byte: each(0x82, 0xff), count: 1 })
  check_every_late_flip("a", [padding, :misread(each(Charset.all)), :misread(each(Charset.all))])
}

test "a byte-order mark is found under any misreadings" {
  (first, second) = (each(Charset.all), each(Charset.all))
  var mishaps: List<Mishap> = [:misread(first), :misread(second)]
  mishaps.insert(each(0..=2), :mark_added)
  check_story("résumé’s\n", mishaps)
}

test "a chain that's longer than the limit isn't tried" {
  expect search("a\r\n\0", expected_of("a\n"), 1).restorations.is_empty()
  expect search("a\r\n\0", expected_of("a\n"), 2).restorations.size == 1
}

test "the right length isn't enough, and nor is the right checksum" {
  expect search("a\r\n", expected_of("b\n"), 4).restorations.is_empty()
  expect search("a\r\n", Expected { ..expected_of("a\n"), size: 3 }, 4).restorations.is_empty()
}

test "two restorations that both fit are both returned" {
  damaged = model.colliding_text('\n').replace("\n", "\r\n")
  found = search(damaged, expected_of(model.colliding_text('\n')), 4).restorations
  expect found.map(bytes_of) == [model.colliding_text('\n'), model.colliding_text('\r')]
}

test "two explanations of the same bytes are one restoration, and the simpler is kept" {
  needless = Candidate { conversion: Conversion { line_endings: :lf_to_cr } }
  fitting = [unwrapped("a", needless), unwrapped("a", Candidate {})]
  expect distinct_restorations(fitting, :crc32).map(found => found.candidate) == [Candidate {}]
}

test "a flipped bit is placed in the original, even if that takes another character set" {
  found = search([0xc2, 0x99], expected_of([0xb9]), 2).restorations
  expect found.map(explanation => explanation.candidate.mishaps())
    == [[Mishap.flipped(:early(Change { offset: 0, mask: 0x20 })), :misread(:latin_1)]]
}

// Asks for each file that this one could have been. The search has to offer just the restorations
// that an exhaustive one does, each with a true explanation that's as simple as any.
//
// Most of them differ only in which bit of the original flipped. All such bits are found in one
// way, so this takes one bit of each byte.
fn check_originals(file: [u8], max_mishaps: Int, algorithm: Algorithm, bit: Int) {
  chains = exhaustive.originals(file, max_mishaps)
  for expected, fitting in chains.keys().group_by(original => expected_of(original, algorithm)) {
    if fitting is [only]
        and chains[only].mishaps.first() is some(:flipped(:early(flip)))
        and flip.mask != u8(1) << bit {
      continue
    }

    found = search(file, expected, max_mishaps).restorations
    restorations = found.map(bytes_of)
    expect restorations.sorted() == fitting.sorted()
    expect found.is_sorted_by(explanation => chain_of(explanation).rank())
    for i, explanation in found {
      expect is_true_to(explanation, file)
      expect chain_of(explanation).rank() <= chains[restorations[i]].rank()
    }
  }
}

test "every file of up to two awkward bytes agrees with an exhaustive search" {
  set_time_limit(120s)
  awkward: List<List<u8>> = [[], ['\n'], ['\r'], ['*'], [0x82], [0xc2], [0xc6]]
  check_originals(each(awkward) + each(awkward), 3, :crc32, 5)
}

type ShortPiece = Piece where it is not :words
type ShortText = List<ShortPiece> where it.size <= 2

test "a small damaged file agrees with an exhaustive search" (
  pieces: ShortText,
  story: Story,
  position: u16?,
  algorithm: Algorithm,
  bit: u8,
) {
  set_time_limit(120s)
  original = join(pieces)
  short = Story { ..story, padding: story.padding.map(((filler, extra)) => (filler, extra % 3)) }
  var file = try model.replay(original, short.mishaps(original))
  if position is some(n) and not file.is_empty() {
    file = try model.apply(file, :flipped(:late(model.bit_at(Int(n) % (8 * file.size)))))
  }

  check_originals(file, 4, algorithm, Int(bit) % 8)
}

test "an ambiguous file agrees with an exhaustive search" {
  set_time_limit(120s)
  check_originals(model.four_way_file, 2, :crc32, 5)
}

test "the search goes on after a fit, to chains of every length that's allowed" {
  (max_mishaps, count) = each((1, 1), (2, 3), (3, 3), (4, 4))
  file = model.four_way_file
  found = search(file, expected_of(model.four_restorations[0]), max_mishaps).restorations
  expect found.map(explanation => bytes_of(explanation).utf8_lossy())
    == model.four_restorations[..count]
}

test "any story is undone inside one or two wrappers" (
  pieces: List<Piece>,
  story: Story,
  flip: (u16, Bool)?,
  inner: Wrapping,
  outer: Wrapping?,
  algorithm: Algorithm,
) {
  original = join(pieces + [:letter])
  var mishaps = story.mishaps(original)
  if flip is some((position, true)) {
    early: Mishap = :flipped(:early(model.bit_at(Int(position) % (8 * original.size))))
    mishaps = [early] + story.mishaps(try model.apply(original, early))
  } else if flip is some((position, false)) {
    size = (try model.replay(original, mishaps)).size
    mishaps.push(:flipped(:late(model.bit_at(Int(position) % (8 * size)))))
  }

  damaged = try model.replay(original, mishaps)
  (file, wrappers) = wrapper_model.wrap(damaged, inner, outer) else return
  check_search(original, file, mishaps.size + wrappers.size, algorithm)
}

test "an original that's itself a wrapper is restored, even from inside another" (
  pieces: List<Piece>,
  own: Wrapping,
  story: Story,
  upload: Wrapping,
) {
  (original, _) = wrapper_model.wrap(join(pieces), own, none) else return
  mishaps = story.mishaps(original)
  check_story(original, mishaps)
  (file, _) = wrapper_model.wrap(try model.replay(original, mishaps), upload, none) else return
  check_search(original, file, mishaps.size + 1, :crc32)
}

test "a wrapped file agrees with an exhaustive search" {
  set_time_limit(120s)
  (file, max_mishaps) = each(
    ("w6kNCg==\r\n", 3),
    ("UVE9PQo", 3),
    ("data:;base64,YQo=", 2),
    ("--b\r\n:\r\n\r\na\n\r\n--b\r\n:\r\n\r\nYQ\r\n--b--", 2),
  )
  check_originals(file, max_mishaps, :crc32, 5)
}

fn form_of(boundary: Str, parts: [Text]) -> Text {
  parts.map(part => "--{boundary}\r\n:\r\n\r\n{part}\r\n").join("") + "--{boundary}--"
}

// These two words have the same CRC-32.
fn words_in(parts: [Text]) -> List<Text> {
  file = form_of("b", parts)
  search(file, expected_of("plumless"), 4).restorations.map(found => bytes_of(found).utf8_lossy())
}

test "a tie goes to fewer wrappers, and then to the earlier part" {
  encoded = "cGx1bWxlc3M="
  expect words_in(["plumless", "buckeroo"]) == ["plumless", "buckeroo"]
  expect words_in(["buckeroo\0", "plumless\n"]) == ["buckeroo", "plumless"]
  expect words_in([encoded, "buckeroo\n"]) == ["buckeroo", "plumless"]
  expect words_in([form_of("c", ["", "", "buckeroo"]), encoded]) == ["buckeroo", "plumless"]
  expect words_in([form_of("c", ["buckeroo", "plumless"])]) == ["buckeroo", "plumless"]

  // This isn't a tie, since a flipped bit comes last.
  expect words_in(["Buckeroo", encoded]) == ["plumless", "buckeroo"]
}
