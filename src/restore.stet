// Writes a restored file. Nothing else in the program writes one.
import file_changes { SaveOptions }
import file_details
import io
import unix { Metadata, ProcessControl }
import ./checksum { Expected }
import ./explanation { Explanation }
import ./input { Input }
import ./leftover
import ./stream

pub type Written = created | replaced
pub type OutputIsInput {}
pub type InputIsLeftover {}

// Fails if anything has that name already, unless it's a regular file and `force` is true. FILE is
// never replaced or removed.
pub fn write(
  path: Path,
  explanation: Explanation,
  expected: Expected,
  input: Input,
  force: Bool,
) -> Written {
  bytes = stream.again(() => stream.collect(explanation.layer.bytes(), explanation.candidate))
  if not expected.matches(bytes) { panic("the search offered a restoration that doesn't fit") }

  if leftover.has_hidden_name(input) { fail InputIsLeftover {} }

  // A name that can't be written is refused first, since that clears no hidden file away.
  _ = file_to_replace(path, force)
  if leftover.may_hold(path, input) { fail InputIsLeftover {} }

  // Another program can take or free the name at any moment, so what was just seen isn't relied on.
  // Creating the file decides whether the name is free, and if not, it's looked up again.
  if create(path, bytes, input) { return :created }
  existing = file_to_replace(path, force) else fail io.error(path, :exists)
  if input.may_be(existing, path, () => io.read(path)) { fail OutputIsInput {} }

  overwrite(path, bytes, input, existing)
  :replaced
}

// Returns what has this name, or none if it's free. Fails unless `force` lets that be replaced.
fn file_to_replace(path: Path, force: Bool) -> Metadata? {
  existing = try file_details.metadata(path, follow: false)
  if not (force and existing.kind is :file) { fail io.error(path, :exists) }
  existing
}

// Returns false if the name is taken.
fn create(path: Path, bytes: [u8], input: Input) -> Bool {
  {
    if input.is_public() {
      io.save_new(path, bytes)
    } else {
      // The user's umask could take the owner's own rights out of 0600, as 0277 does.
      _ = ProcessControl.umask(0o077)
      io.save_new_private(path, bytes)
    }
  } catch io.Error { reason: :exists, .. } {
    return false
  }

  true
}

// The file keeps its mode, unless that would let others read a private file's restoration.
fn overwrite(path: Path, bytes: [u8], input: Input, existing: Metadata) {
  if input.is_public() {
    // This inherits the old file's permissions. The mode is only used if that file has just gone.
    replace_file(path, bytes, SaveOptions { overwrite: :read_only, mode: 0o666 })
  } else {
    // This inherits nothing, since the old file may have another owner, or be readable by now.
    mode = if existing.mode & 0o044 == 0 { existing.mode & 0o777 } else { 0o600 }

    // The user's umask mustn't change the mode. A save can't ask for 0, but the umask can leave it.
    _ = ProcessControl.umask(0o777 - mode)
    replace_file(path, bytes, SaveOptions {
      overwrite: :any_file,
      mode: if mode == 0 { 0o600 } else { mode },
    })
  }
}

// Replaces the file in one step. `io.save` would follow a link that has just taken the name, and
// refuse a read-only file.
fn replace_file(path: Path, bytes: [u8], options: SaveOptions) {
  file_details.with_parent(path, (folder, name) => {
    file_changes.save_many((edit batch) => batch.stage(folder, name, options, add => add(bytes)))
  })
}
