// Works backward from a wrong checksum to the bit that would put it right.
//
// A CRC is linear, and each bit of input multiplies its register by x, modulo the polynomial. So
// there's one change to the starting register that would make a stream end with the right checksum.
// Here that's called the syndrome. Carried forward k bits, it's the change that's needed there, and
// if that's just the lowest bit, flipping bit k of the stream makes it.
import ./checksum { Algorithm, Expected }

// The bits that differ in one byte of a file. A flip is a change of just one bit.
pub data Change { offset: Size, mask: u8 }

// Returns the syndrome of a stream that left this register. It's 0 if the
// checksum is right.
pub fn of(expected: Expected, register: u64, stream_size: Size) -> u64 {
  algorithm = expected.algorithm
  (difference, trailer_size) = expected.register_difference(register)
  rewind = power(algorithm, over_x(algorithm, one(algorithm)), 8 * (stream_size + trailer_size))
  multiply(algorithm, difference, rewind)
}

// Returns each bit whose flip would give a stream of this size the right checksum. There can be
// several, once the stream has more bits than the polynomial's period.
//
// This is a discrete logarithm by baby steps and giant steps, so it takes time in proportion to the
// square root of the size, and never reads the stream.
pub fn find_bits(algorithm: Algorithm, syndrome: u64, size: Size) -> List<Change> {
  bit_count = 8 * size
  stride = bit_count.isqrt() + 1

  // These are distinct, since the shortest period, 2^31 - 1, is longer than any stride.
  var distances = Map<u64, Int>(), needed = u64(1)
  for distance in 0..stride {
    distances[needed] = distance
    needed = over_x(algorithm, needed)
  }

  giant_step = power(algorithm, times_x(algorithm, one(algorithm)), stride)
  var found = List<Change>(), carried = syndrome
  for start in 0..bit_count by stride {
    if distances.get(carried) is some(distance) and start + distance < bit_count {
      position = start + distance
      shift = if algorithm is :cksum { 7 - position % 8 } else { position % 8 }
      found.push(Change { offset: position / 8, mask: u8(1) << shift })
    }

    carried = multiply(algorithm, carried, giant_step)
  }

  found
}

// A register's top bit is its constant term.
fn one(algorithm: Algorithm) -> u64 { u64(1) << (algorithm.width - 1) }

fn times_x(algorithm: Algorithm, value: u64) -> u64 {
  (value >> 1) ^ (algorithm.polynomial * (value & 1))
}

fn over_x(algorithm: Algorithm, value: u64) -> u64 {
  if value & one(algorithm) == 0 { value << 1 } else { ((value ^ algorithm.polynomial) << 1) | 1 }
}

fn multiply(algorithm: Algorithm, a: u64, b: u64) -> u64 {
  var product = u64(0)
  for bit in 0..algorithm.width {
    product = times_x(algorithm, product) ^ (b * ((a >> bit) & 1))
  }

  product
}

fn power(algorithm: Algorithm, base: u64, exponent: Int) -> u64 {
  var product = one(algorithm)
  for bit in reverse 0..u64(exponent).bit_width() {
    product = multiply(algorithm, product, product)
    if (exponent >> bit) & 1 == 1 { product = multiply(algorithm, product, base) }
  }

  product
}
