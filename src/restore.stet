// Writes a restored file. Nothing else in the program writes one.
import file_details
import file_trees
import io
import unix { ProcessControl }
import ./checksum { Expected }
import ./explanation { Explanation }
import ./stream { Stuck }

// Fails if anything has that name already, so the original can't be replaced by any route.
pub fn write(path: Path, explanation: Explanation, expected: Expected, is_public: Bool) {
  bytes = stream.collect(explanation.layer.bytes(), explanation.candidate) catch Stuck(_) {
    panic("it was streamed before")
  }

  if not expected.matches(bytes) { panic("the search offered a restoration that doesn't fit") }
  if is_public {
    io.save_new(path, bytes)
  } else {
    // The user's umask could take the owner's own rights out of 0600, as 0277 does.
    _ = ProcessControl.umask(0o077)
    io.save_new_private(path, bytes)
  }
}

// Whether this is a regular file that both its group and all others can read. It takes the open
// file, since the name may lead to another one by now.
pub fn is_public(original: io.File) -> Bool {
  details = file_details.metadata_of(original)
  details.kind is :file and details.mode & 0o040 != 0 and details.mode & 0o004 != 0
}

// Whether this file is what an interrupted save left behind. A later save may remove such a file.
pub fn is_leftover(path: Path) -> Bool {
  // A pipe has no name.
  real_path = io.real_path(path) catch io.Error { reason: :missing, .. } { return false }
  file_trees.is_unfinished(real_path.cut_last('/').1 else real_path)
}
