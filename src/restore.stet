// Writes a restored file. Nothing else in the program writes one.
import file_changes { SaveOptions }
import file_details
import file_trees
import io
import unix { Metadata, ProcessControl }
import ./checksum { Expected }
import ./explanation { Explanation }
import ./leftover
import ./stream { Stuck }

pub type Written = created | replaced
pub type OutputIsOriginal {}
pub type OriginalIsLeftover {}

// FILE's name, and the file that was read from it. The name may lead to another file by now.
pub data Original { path: Path, details: Metadata, contents: [u8] }

// Whether a regular file that was just found counts as FILE.
fn Original.may_be(self, found: Metadata, read_found: fn() -> List<u8> fails io.Error) -> Bool {
  named = file_details.metadata(@path, follow: true)
  if found.is_same_file(@details) or named is some(now) and found.is_same_file(now) { return true }

  // A pipe doesn't say where its bytes came from, so any file that has them may be the original.
  @details.kind is not :file and found.size == @contents.size and read_found() == @contents
}

// Fails if anything has that name already, unless it's a regular file and `force` is true. The
// original is never replaced or removed.
pub fn write(
  path: Path,
  explanation: Explanation,
  expected: Expected,
  original: Original,
  force: Bool,
) -> Written {
  source = original.details
  bytes = stream.collect(explanation.layer.bytes(), explanation.candidate) catch Stuck(_) {
    panic("it was streamed before")
  }

  if not expected.matches(bytes) { panic("the search offered a restoration that doesn't fit") }

  if is_leftover(original.path) { fail OriginalIsLeftover {} }

  // A name that can't be written is refused here, since that clears nothing away.
  is_refused = file_details.metadata(path, follow: false) is some(taken)
    and not (force and taken.kind is :file)
  if is_refused { fail io.error(path, :exists) }

  // FILE may also have been piped in from a hidden file, or moved to one.
  if leftover.any(path, (found, read_found) => original.may_be(found, read_found)) {
    fail OriginalIsLeftover {}
  }

  // Trying a new file first lets `force` replace one that another run has only just created.
  create(path, bytes, source) catch error {
    if not force or error.reason is not :exists { fail error }
    existing = file_details.metadata(path, follow: false) else fail error
    if existing.kind is not :file { fail error }

    // The names are compared too, since FILE can be saved again between any two lookups.
    is_same_name = real_path(original.path) is some(name) and real_path(path) == name
    if is_same_name or original.may_be(existing, () => io.read(path)) { fail OutputIsOriginal {} }

    overwrite(path, bytes, source, existing)
    return :replaced
  }

  :created
}

fn create(path: Path, bytes: [u8], source: Metadata) {
  if is_public(source) {
    io.save_new(path, bytes)
  } else {
    // The user's umask could take the owner's own rights out of 0600, as 0277 does.
    _ = ProcessControl.umask(0o077)
    io.save_new_private(path, bytes)
  }
}

// The file keeps its mode, unless that would let others read a private file's restoration.
fn overwrite(path: Path, bytes: [u8], source: Metadata, existing: Metadata) {
  if is_public(source) {
    // This inherits the old file's permissions. The mode is only used if that file has just gone.
    replace_file(path, bytes, SaveOptions { overwrite: :read_only, mode: 0o666 })
  } else {
    // This inherits nothing, since the old file may have another owner, or be readable by now.
    mode = if existing.mode & 0o044 == 0 { existing.mode & 0o777 } else { 0o600 }

    // The user's umask mustn't change the mode. A save can't ask for 0, but the umask can leave it.
    _ = ProcessControl.umask(0o777 - mode)
    replace_file(path, bytes, SaveOptions {
      overwrite: :any_file,
      mode: if mode == 0 { 0o600 } else { mode },
    })
  }
}

// Replaces the file in one step. `io.save` would follow a link that has just taken the name, and
// refuse a read-only file.
fn replace_file(path: Path, bytes: [u8], options: SaveOptions) {
  file_details.with_parent(path, (folder, name) => {
    file_changes.save_many((edit batch) => batch.stage(folder, name, options, add => add(bytes)))
  })
}

// Whether this is a regular file that both its group and all others can read.
fn is_public(details: Metadata) -> Bool {
  details.kind is :file and details.mode & 0o040 != 0 and details.mode & 0o004 != 0
}

// Whether this file is what an interrupted save left behind. A later save may remove such a file.
pub fn is_leftover(path: Path) -> Bool {
  name = real_path(path) else return false
  file_trees.is_unfinished(name.cut_last('/').1 else name)
}

// Returns none for a pipe, which has no name, and for a file that has gone.
fn real_path(path: Path) -> Text? {
  io.real_path(path) catch io.Error { reason: :missing, .. } { return none }
}
