// Writes a restored file. Nothing else in the program writes one.
import io
import ./candidate { Candidate }
import ./checksum { Expected }
import ./stream { Stuck }

// Fails if anything has that name already, so the original can't be replaced by any route.
pub fn write(path: Path, file: [u8], candidate: Candidate, expected: Expected) {
  bytes = stream.collect(file, candidate) catch Stuck(_) { panic("it was streamed before") }
  if not expected.matches(bytes) { panic("the search offered a restoration that doesn't fit") }
  io.save_new(path, bytes)
}
