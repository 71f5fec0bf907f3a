// Works backward from a wrong checksum to the byte that would put it right.
//
// A CRC is linear, and each bit of input multiplies its register by x, modulo the polynomial. So
// there's one change to the starting register that would make a stream end with the right checksum.
// Here that's called the syndrome. Carried forward k bytes, it's the change that's needed there,
// and if that fits in the register's lowest byte, changing byte k of the stream makes it.
import ./checksum { Algorithm, Expected }

// The bits that differ in one byte of a file. A flip is a change of just one bit.
pub data Change { offset: Size, mask: u8 }

// Returns the syndrome of a stream that left this register. It's 0 if the
// checksum is right.
pub fn of(expected: Expected, register: u64, stream_size: Size) -> u64 {
  claim if expected.algorithm.finish(register, expected.size) == expected.checksum { result == 0 }

  algorithm = expected.algorithm
  (difference, trailer_size) = expected.register_difference(register)
  rewind = power(algorithm, over_x(algorithm, one(algorithm)), 8 * (stream_size + trailer_size))
  multiply(algorithm, difference, rewind)
}

// Returns each change to one byte that would give a stream of this size the right checksum, in
// order. Besides the real one, there are about 255 by chance for every 2^width bytes.
//
// This is a discrete logarithm by baby steps and giant steps, so it takes time in proportion to the
// square root of the size, and never reads the stream.
pub fn find_changes(algorithm: Algorithm, syndrome: u64, size: Size) -> List<Change> {
  stride = min(16 * size.isqrt(), size) + 1

  // If two of these are equal, the syndrome repeats far sooner than a change to one byte does. Then
  // there's none to find, so it doesn't matter which distance is kept.
  var distances = Map<u64, Int>(), carried = syndrome
  for distance in 0..stride {
    distances[carried] = distance
    for _ in 0..8 { carried = times_x(algorithm, carried) }
  }

  // Each of a byte's bits, carried back from `start` to the beginning of the stream.
  var bits = List.filled_by(8, bit => u64(1) << bit), found = List<Change>()
  giant_step = power(algorithm, over_x(algorithm, one(algorithm)), 8 * stride)
  for start in 0..size by stride {
    // In Gray code order, each of the 255 masks is one bit from the last.
    var sum = u64(0)
    for index in 1..256 {
      sum ^= bits[u8(index).trailing_zeros()]
      if distances.get(sum) is some(distance) and start + distance < size {
        mask = u8(index ^ (index >> 1))
        found.push(Change {
          offset: start + distance,
          mask: if algorithm is :cksum { mask.reverse_bits() } else { mask },
        })
      }
    }

    for edit bit in bits { bit = multiply(algorithm, bit, giant_step) }
  }

  found.sorted_by(change => change.offset)
}

// A register's top bit is its constant term.
fn one(algorithm: Algorithm) -> u64 { u64(1) << (algorithm.width - 1) }

fn times_x(algorithm: Algorithm, value: u64) -> u64 {
  (value >> 1) ^ (algorithm.polynomial * (value & 1))
}

fn over_x(algorithm: Algorithm, value: u64) -> u64 {
  if value & one(algorithm) == 0 { value << 1 } else { ((value ^ algorithm.polynomial) << 1) | 1 }
}

fn multiply(algorithm: Algorithm, a: u64, b: u64) -> u64 {
  claim if a == 0 { result == 0 }

  var product = u64(0)
  for bit in 0..algorithm.width {
    product = times_x(algorithm, product) ^ (b * ((a >> bit) & 1))
  }

  product
}

fn power(algorithm: Algorithm, base: u64, exponent: Int) -> u64 {
  var product = one(algorithm)
  for bit in reverse 0..u64(exponent).bit_width() {
    product = multiply(algorithm, product, product)
    if (exponent >> bit) & 1 == 1 { product = multiply(algorithm, product, base) }
  }

  product
}
