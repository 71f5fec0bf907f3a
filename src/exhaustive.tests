// A search that prunes nothing: it takes back one mishap at a time, in every order that NOTES.md
// promises to find. It has none of the real search's code, and only suits very small files.
import ./candidate { Mishap }
import ./charset { Charset }
import ./conversion { LineEndings }
import ./edges { FinalNewline, Padding }
import ./layer { Wrapper }
import ./model
import ./wrapper_model

pub data Chain { mishaps: List<Mishap>, wrappers: List<Wrapper> = [] }

pub fn Chain.size(self) -> Int { @mishaps.size + @wrappers.size }

// Where the mishaps leave a tie, fewer wrappers come first, and then the earlier part.
pub fn Chain.rank(self) -> (Int, Bool, Bool, Int, List<Size>) {
  (_, has_flip, has_late_flip) = rank(@mishaps)
  parts = @wrappers.reversed().filter_map(wrapper => {
    if wrapper is :form_part(number, _) { number } else { none }
  })

  (@size(), has_flip, has_late_flip, @wrappers.size, parts)
}

// Returns every file that a chain could have turned into this one, with the simplest such chain.
pub fn originals(file: [u8], max_mishaps: Int) -> Map<List<u8>, Chain> {
  var found = Map<List<u8>, Chain>()
  for (wrappers, contents) in wrapper_model.layers(file) {
    if wrappers.size > max_mishaps { continue }
    var inside = Map<List<u8>, List<Mishap>>()
    extend_back(contents, [], max_mishaps - wrappers.size, edit inside)
    for original, mishaps in inside {
      chain = Chain { mishaps, wrappers }
      edit simplest = found.get_or_insert(original, chain)
      if chain.rank() < simplest.rank() { simplest = chain }
    }
  }

  found
}

// Lower is simpler: fewer mishaps, then no flipped bit, and then one that's in the original.
fn rank(chain: [Mishap]) -> (Int, Bool, Bool) {
  (
    chain.size,
    chain.any(mishap => mishap is :flipped(_)),
    chain.any(mishap => mishap is :flipped(:late(_))),
  )
}

fn extend_back(
  bytes: [u8],
  chain: List<Mishap>,
  max_mishaps: Int,
  edit found: Map<List<u8>, List<Mishap>>,
) {
  edit simplest = found.get_or_insert(bytes, chain)
  if rank(chain) < rank(simplest) { simplest = chain }
  if chain.size == max_mishaps or chain.first() is some(:flipped(:early(_))) { return }
  for mishap in suspects(bytes, chain) {
    if not can_precede(mishap, chain) { continue }
    earlier = guess_before(bytes, mishap) else continue

    // Padding can't complete a byte-order mark. NOTES.md gives that limit.
    if mishap is :padded(_) and chain.has(:mark_lost) and earlier.size < 3 { continue }
    if mishap is :padded(padding) and model.completes_crlf(earlier, padding, chain) { continue }
    if earlier != bytes and model.apply(earlier, mishap) == bytes {
      extend_back(earlier, [mishap] + chain, max_mishaps, edit found)
    }
  }
}

// Returns the mishaps that could have been the last to happen to these bytes.
fn suspects(bytes: [u8], chain: [Mishap]) -> List<Mishap> {
  var all: List<Mishap> = [:mark_added, :mark_lost]
  for endings in LineEndings.all { all.push(:line_endings(endings)) }
  for charset in Charset.all { all.push(:misread(charset)) }
  for newline in FinalNewline.all { all.push(:final_newline(newline)) }
  for count in 1..=bytes.size {
    all.push(:padded(Padding { byte: bytes[bytes.size - 1], count }))
  }

  if chain.any(mishap => mishap is :flipped(_)) { return all }
  for position in 0..8 * bytes.size {
    all.push(:flipped(:early(model.bit_at(position))))
    if chain.is_empty() { all.push(:flipped(:late(model.bit_at(position)))) }
  }

  all
}

type Kind = line_endings | misread | mark | final_newline | padding | flip

table kind(mishap: Mishap) -> Kind {
  :line_endings(_)          => :line_endings
  :misread(_)               => :misread
  :mark_added or :mark_lost => :mark
  :final_newline(_)         => :final_newline
  :padded(_)                => :padding
  :flipped(_)               => :flip
}

// The first and last stages of a chain at which a mishap can happen.
table stages(mishap: Mishap) -> (Int, Int) {
  :flipped(:early(_))                              => (0, 0)
  :mark_added or :mark_lost                        => (1, 5)
  :final_newline(:lf_lost | :crlf_lost | :cr_lost) => (1, 1)
  :line_endings(_)                                 => (2, 2)
  :padded(_)                                       => (2, 5)
  :misread(_)                                      => (3, 3)
  :final_newline(_)                                => (4, 4)
  :flipped(:late(_))                               => (6, 6)
}

fn can_precede(mishap: Mishap, chain: [Mishap]) -> Bool {
  limit = if mishap is :misread(_) { 2 } else { 1 }
  chain.count(later => kind(later) == kind(mishap)) < limit
    and chain.all(later => stages(mishap).0 <= stages(later).1)
}

// This can be wrong, since each guess is checked by doing the mishap to it.
fn guess_before(bytes: [u8], mishap: Mishap) -> List<u8>? {
  match mishap {
    :line_endings(endings) => bytes.replace(endings.damaged, endings.original)
    :misread(charset) => {
      var earlier = List<u8>()
      for char in (try bytes.utf8()).chars {
        earlier.push(u8(try characters[Int(charset)].find(char)))
      }

      earlier
    }
    :mark_added => model.apply(bytes, :mark_lost)
    :mark_lost => model.apply(bytes, :mark_added)
    :final_newline(newline) =>
      concat([try bytes.strip_suffix(newline.in_file), newline.in_original])
    :padded(padding) => copy bytes[..bytes.size - padding.count]
    :flipped(_) => model.apply(bytes, mishap)
  }
}

// What each character set takes each byte for.
const characters: List<List<Char>> = Charset.all.map(charset => {
  model.misread(List.filled_by(256, byte => u8(byte)), charset).utf8_lossy().char_list()
})

test "the originals of a small file, by hand" {
  found = originals("a\r\n", 1)
  expect found.get("a\n".bytes) == Chain { mishaps: [:line_endings(:lf_to_crlf)] }
  expect found.get("a".bytes) == Chain { mishaps: [:final_newline(:crlf_added)] }
  expect found.get("c\r\n".bytes) == Chain { mishaps: [:flipped(:early(model.bit_at(1)))] }
  expect not found.has("c\n".bytes) and originals("a\r\n", 2).has("c\n".bytes)
}
