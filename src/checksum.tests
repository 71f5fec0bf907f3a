test "each algorithm gives its published check value" {
  expect Algorithm.crc32.checksum("123456789") == 0xcbf4_3926
  expect Algorithm.crc32c.checksum("123456789") == 0xe306_9283
  expect Algorithm.crc64xz.checksum("123456789") == 0x995d_c9bb_df19_39fa
  expect Algorithm.crc64nvme.checksum("123456789") == 0xae8b_1486_0a79_9888
  expect Algorithm.cksum.checksum("123456789") == 930_766_865
  expect Algorithm.cksum.checksum("") == 4_294_967_295
}

test "a stream can be cut anywhere" (algorithm: Algorithm, first: List<u8>, second: List<u8>) {
  register = algorithm.update(algorithm.update(algorithm.start(), first), second)
  expect algorithm.finish(register, first.size + second.size) == algorithm.checksum(first + second)
}

test "a checksum reads back as it was printed" (algorithm: Algorithm, bytes: List<u8>) {
  checksum = algorithm.checksum(bytes)
  expect algorithm.parse(algorithm.format(checksum)) == checksum
}

test "checksums are read in hex, base64, and decimal for cksum" {
  expect Algorithm.crc32.parse(each("cbf43926", "0xCBF43926", "y/Q5Jg==")) == 0xcbf4_3926
  expect Algorithm.crc64nvme.parse("rosUhgp5mIg=") == 0xae8b_1486_0a79_9888
  expect Algorithm.cksum.parse("10") == 10 and Algorithm.cksum.parse("0x10") == 16
}

test "a checksum that's malformed or too wide is refused" {
  expect Algorithm.crc32.parse(each("", "0x", "-1", "xyz", "1cbf43926", "rosUhgp5mIg=", "="))
    is none
  expect Algorithm.cksum.parse(each("4294967296", "ab")) is none
}
