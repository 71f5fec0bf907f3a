// FILE, the damaged file that the user named. Messages call it "your original", but in the code,
// the original is always the undamaged file.
import file_details
import io
import unix { Metadata }

// FILE's name, and the file that was read from it. The name may lead to another file by now.
pub data Input { path: Path, details: Metadata, contents: [u8] }

// Whether a regular file that was just found counts as FILE, and so has to be left alone. A hidden
// file is found through its folder, and has no `found_path`.
pub fn Input.may_be(
  self,
  found: Metadata,
  found_path: Path?,
  read_found: fn() -> List<u8> fails io.Error,
) -> Bool {
  // FILE can be saved again between any two lookups, and then only the names are the same.
  if found_path is some(path) and @real_path() is some(own) and resolve(path) == own { return true }

  // It can also have been saved again during the search, so its name is looked up afresh.
  named = file_details.metadata(@path, follow: true)
  if found.is_same_file(@details) or named is some(now) and found.is_same_file(now) { return true }

  // A pipe doesn't say where its bytes came from, so any file that has them may be their source.
  @details.kind is not :file and found.size == @contents.size and read_found() == @contents
}

// Whether it's a regular file that both its group and all others can read.
pub fn Input.is_public(self) -> Bool {
  @details.kind is :file and @details.mode & 0o040 != 0 and @details.mode & 0o004 != 0
}

// Returns none for a pipe, which has no name, and for a file that has gone.
pub fn Input.real_path(self) -> Text? { resolve(@path) }

fn resolve(path: Path) -> Text? {
  io.real_path(path) catch io.Error { reason: :missing, .. } { return none }
}
