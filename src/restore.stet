// Writes a restored file. Nothing else in the program writes one.
import file_changes { SaveOptions }
import file_details
import io
import unix { Metadata, ProcessControl }
import ./checksum { Expected }
import ./explanation { Explanation }
import ./input { Input }
import ./leftover
import ./stream { Stuck }

pub type Written = created | replaced
pub type OutputIsInput {}
pub type InputIsLeftover {}

// Fails if anything has that name already, unless it's a regular file and `force` is true. FILE is
// never replaced or removed.
pub fn write(
  path: Path,
  explanation: Explanation,
  expected: Expected,
  input: Input,
  force: Bool,
) -> Written {
  bytes = stream.collect(explanation.layer.bytes(), explanation.candidate) catch Stuck(_) {
    panic("it was streamed before")
  }

  if not expected.matches(bytes) { panic("the search offered a restoration that doesn't fit") }

  if leftover.has_hidden_name(input) { fail InputIsLeftover {} }

  // A name that can't be written is refused here, since that clears nothing away.
  is_refused = file_details.metadata(path, follow: false) is some(taken)
    and not (force and taken.kind is :file)
  if is_refused { fail io.error(path, :exists) }

  if leftover.may_hold(path, input) { fail InputIsLeftover {} }

  // Trying a new file first lets `force` replace one that another run has only just created.
  create(path, bytes, input) catch error {
    if not force or error.reason is not :exists { fail error }
    existing = file_details.metadata(path, follow: false) else fail error
    if existing.kind is not :file { fail error }

    if input.may_be(existing, path, () => io.read(path)) { fail OutputIsInput {} }

    overwrite(path, bytes, input, existing)
    return :replaced
  }

  :created
}

fn create(path: Path, bytes: [u8], input: Input) {
  if input.is_public() {
    io.save_new(path, bytes)
  } else {
    // The user's umask could take the owner's own rights out of 0600, as 0277 does.
    _ = ProcessControl.umask(0o077)
    io.save_new_private(path, bytes)
  }
}

// The file keeps its mode, unless that would let others read a private file's restoration.
fn overwrite(path: Path, bytes: [u8], input: Input, existing: Metadata) {
  if input.is_public() {
    // This inherits the old file's permissions. The mode is only used if that file has just gone.
    replace_file(path, bytes, SaveOptions { overwrite: :read_only, mode: 0o666 })
  } else {
    // This inherits nothing, since the old file may have another owner, or be readable by now.
    mode = if existing.mode & 0o044 == 0 { existing.mode & 0o777 } else { 0o600 }

    // The user's umask mustn't change the mode. A save can't ask for 0, but the umask can leave it.
    _ = ProcessControl.umask(0o777 - mode)
    replace_file(path, bytes, SaveOptions {
      overwrite: :any_file,
      mode: if mode == 0 { 0o600 } else { mode },
    })
  }
}

// Replaces the file in one step. `io.save` would follow a link that has just taken the name, and
// refuse a read-only file.
fn replace_file(path: Path, bytes: [u8], options: SaveOptions) {
  file_details.with_parent(path, (folder, name) => {
    file_changes.save_many((edit batch) => batch.stage(folder, name, options, add => add(bytes)))
  })
}
