fn syndrome_of(bytes: [u8], expected: Expected) -> u64 {
  of(expected, expected.algorithm.update(expected.algorithm.start(), bytes), bytes.size)
}

test "a stream that starts from its syndrome has the right checksum" (
  algorithm: Algorithm,
  bytes: List<u8>,
  checksum: u32,
) {
  syndrome = syndrome_of(bytes, Expected { algorithm, size: bytes.size, checksum })
  register = algorithm.update(algorithm.start() ^ syndrome, bytes)
  expect algorithm.finish(register, bytes.size) == checksum
}

test "every bit of a file is found, and no bit of a file that's right" {
  algorithm = each(Algorithm.all)
  var bytes = List.filled_by(each(0, 1, 2, 8, 37), i => u8.wrap(i * 77))
  expected = Expected { algorithm, size: bytes.size, checksum: algorithm.checksum(bytes) }
  expect find_changes(algorithm, syndrome_of(bytes, expected), bytes.size).is_empty()
  for position in 0..8 * bytes.size {
    bit = Change { offset: position / 8, mask: u8(1) << (position % 8) }
    bytes[bit.offset] ^= bit.mask
    expect find_changes(algorithm, syndrome_of(bytes, expected), bytes.size) == [bit]
    bytes[bit.offset] ^= bit.mask
  }
}

test "any change to one byte is found" (algorithm: Algorithm, position: u16, mask: u8) {
  var bytes = List.filled(3000, u8('a'))
  expected = Expected { algorithm, size: bytes.size, checksum: algorithm.checksum(bytes) }
  change = Change { offset: Int(position) % bytes.size, mask }
  bytes[change.offset] ^= mask
  found = find_changes(algorithm, syndrome_of(bytes, expected), bytes.size)
  expect if mask == 0 { found.is_empty() } else { found == [change] }
}

test "in a file of more than 512 MiB, CRC-32 can't tell some bits apart" {
  expect flips_like_the_first((1 << 29) - 1) == [Change { offset: 0, mask: 1 }]
  expect flips_like_the_first(1 << 29)
    == [Change { offset: 0, mask: 1 }, Change { offset: (1 << 29) - 1, mask: 0x80 }]
}

fn flips_like_the_first(size: Size) -> List<Change> {
  find_changes(:crc32, 1, size).filter(change => change.mask.is_power_of_two())
}
