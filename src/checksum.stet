// The cyclic checksums that a file can be checked against.
import codec
import crc

// Each polynomial has its bits reversed, like the registers that it's used with.
pub table Algorithm | title: Str    | width: Int | polynomial: u64 {
  crc32             | "CRC-32"      | 32         | 0xedb8_8320
  crc32c            | "CRC-32C"     | 32         | 0x82f6_3b78
  crc64xz           | "CRC-64/XZ"   | 64         | 0xc96c_5795_d787_0f42
  crc64nvme         | "CRC-64/NVME" | 64         | 0x9a6c_9329_ac4b_c9b5
  cksum             | "cksum"       | 32         | 0xedb8_8320
}

// What the undamaged file is known to have had.
pub data Expected { algorithm: Algorithm, size: Size, checksum: u64 }

const nvme_tables = crc.Crc64.of(Algorithm.crc64nvme.polynomial)
const cksum_tables = crc.HighCrc.of(0x04c1_1db7, 32)

// The checksum by its definition, a bit at a time. It's none for the two algorithms whose library
// code has no proof.
pub spec fn Algorithm.defined_checksum(self, bytes: [u8]) -> u64? {
  match self {
    :crc32 => u64(crc.crc32_of(0, bytes))
    :crc32c => u64(crc.crc32c_of(0, bytes))
    :crc64xz => crc.crc64_of(0, bytes)
    :crc64nvme | :cksum => none
  }
}

// Whether the algorithm has that definition.
pub spec fn Algorithm.is_defined(self) -> Bool { @defined_checksum([]) is not none }

// Whether these bytes have the expected length, and the expected checksum where that's defined.
pub spec fn Expected.describes(self, bytes: [u8]) -> Bool {
  bytes.size == @size and if @algorithm.defined_checksum(bytes) is some(sum) { sum == @checksum }
}

// Whether a stream of these bytes leaves this register.
pub spec fn Algorithm.leaves(self, bytes: [u8], register: u64) -> Bool {
  match self {
    :crc32 => register == u64(~crc.crc32_of(0, bytes))
    :crc32c => register == u64(~crc.crc32c_of(0, bytes))
    :crc64xz => register == ~crc.crc64_of(0, bytes)
    :crc64nvme | :cksum => true
  }
}

pub fn Expected.matches(self, bytes: [u8]) -> Bool {
  claim if result { @describes(bytes) }
  claim if @algorithm.is_defined() and @describes(bytes) { result }

  bytes.size == @size and @algorithm.checksum(bytes) == @checksum
}

pub fn Algorithm.checksum(self, bytes: [u8]) -> u64 {
  claim if @defined_checksum(bytes) is some(sum) { result == sum }

  @finish(@update(@start(), bytes), bytes.size)
}

// A register is the state of a checksum partway through a stream. It goes from `start`, through
// `update` for each piece, to `finish`.
pub fn Algorithm.start(self) -> u64 {
  claim @leaves([], result)

  if self is :cksum { 0 } else { @all_ones() }
}

pub fn Algorithm.update(self, register: u64, bytes: [u8]) -> u64 {
  match self {
    :crc32 => ~crc.crc32(~u32(register), bytes)
    :crc32c => ~crc.crc32c(~u32(register), bytes)
    :crc64xz => ~crc.crc64(~register, bytes)
    :crc64nvme => nvme_tables.update_raw(register, bytes)

    // cksum takes the high bit first. Keeping its register reversed makes it shift like the others.
    :cksum => cksum_tables.update_raw(u32(register).reverse_bits(), bytes).reverse_bits()
  }
}

// A stream that has all of the bytes ends with their checksum.
pub proof fn finishes(algorithm: Algorithm, bytes: [u8], register: u64, size: Size) {
  about algorithm.leaves(bytes, register), algorithm.finish(register, size)
  claim if algorithm.leaves(bytes, register) and algorithm.defined_checksum(bytes) is some(sum) {
    algorithm.finish(register, size) == sum
  } by {
    // Each algorithm inverts a register of its own width, and the search is quicker one at a time.
    cases algorithm
  }
}

pub fn Algorithm.finish(self, register: u64, size: Size) -> u64 {
  if self is not :cksum { return register ^ @all_ones() }
  ~u32(@update(register, size_bytes(size))).reverse_bits()
}

// Returns how the register differs from the one that gives the expected checksum, and how many
// bytes after the end of the stream that's measured.
pub fn Expected.register_difference(self, register: u64) -> (u64, Size) {
  difference = @algorithm.finish(register, @size) ^ @checksum
  if @algorithm is not :cksum { return (difference, 0) }
  (u32(difference).reverse_bits(), size_bytes(@size).size)
}

fn Algorithm.all_ones(self) -> u64 { u64.max_value() >> (64 - @width) }

// cksum also covers the file's size, low byte first and in as few bytes as it takes.
fn size_bytes(size: Size) -> List<u8> {
  copy u64(size).le_bytes()[..u64(size).bit_width().ceil_div(8)]
}

// Reads a checksum the way that tools print it: in decimal for cksum, and otherwise in hex, or in
// the base64 of cloud storage services.
pub fn Algorithm.parse(self, text: Str) -> u64? {
  if text.ends_with("=") {
    bytes = try codec.from_base64(text)
    if bytes.size * 8 != @width { return none }
    return if @width == 64 { bytes.load_be64(0) } else { u64(bytes.load_be32(0)) }
  }

  value = match text.lower_ascii().strip_prefix("0x") {
    some(digits) => try digits.bytes.parse_digits_u64(16)
    none => try text.bytes.parse_digits_u64(if self is :cksum { 10 } else { 16 })
  }

  if value <= @all_ones() { value } else { none }
}

pub fn Algorithm.format(self, checksum: u64) -> Text {
  if self is :cksum { "{checksum}" } else { checksum.hex(@width / 4) }
}
