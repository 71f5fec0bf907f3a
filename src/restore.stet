// Writes a restored file. Nothing else in the program writes one.
import file_trees
import io
import ./candidate { Candidate }
import ./checksum { Expected }
import ./stream { Stuck }

// Fails if anything has that name already, so the original can't be replaced by any route.
pub fn write(path: Path, file: [u8], candidate: Candidate, expected: Expected) {
  bytes = stream.collect(file, candidate) catch Stuck(_) { panic("it was streamed before") }
  if not expected.matches(bytes) { panic("the search offered a restoration that doesn't fit") }
  io.save_new(path, bytes)
}

// Whether this file is what an interrupted save left behind. A later save may remove such a file.
pub fn is_leftover(path: Path) -> Bool {
  // A pipe has no name.
  real_path = io.real_path(path) catch io.Error { reason: :missing, .. } { return false }
  file_trees.is_unfinished(real_path.cut_last('/').1 else real_path)
}
