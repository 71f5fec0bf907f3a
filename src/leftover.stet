// Finds the hidden files that stopped saves have left, and that the next save of a name may remove.
import fnv
import io
import system { Disk, OpenFile }
import unix { FileInfo, Metadata }

// How much of a long name goes into its hidden name.
const max_start_size = 222

// Whether `is_wanted` is true of any that's beside `path`. It's given the file's details, and a
// function that reads it.
pub fn any(
  path: Path,
  is_wanted: fn(Metadata, fn() -> List<u8> fails io.Error) -> Bool fails io.Error,
) -> Bool {
  name = path.name() else return false
  folder = match FileInfo.open_parent(path, :read) {
    :ok(handle) => handle
    :failed(reason) => fail io.error(path, reason)
  }

  // A save only goes on to the next hidden name if something is in the way of this one.
  var number = 1
  loop {
    hidden = hidden_name(name.bytes, number)
    details = match FileInfo.stat(folder.entry(hidden), false) {
      :ok(found) => found
      :failed(:missing) => return false
      :failed(reason) => fail io.error(path, reason)
    }

    if details.kind is :file and is_wanted(details, () => read(folder, hidden)) { return true }
    number += 1
  }
}

fn read(folder: OpenFile, name: [u8]) -> List<u8> {
  claim never uses files except [Disk.open, io.File.read_all]
  claim before Disk.open(_, mode, _) { mode is :read }

  shown = system.decode_file_name(name)
  match Disk.open(folder.entry(name), :read, :default) {
    :ok(handle) => io.File.of(handle, shown).read_all()
    :failed(reason) => fail io.Error { path: shown, reason }
  }
}

// std doesn't say what it calls these files, and the folder may not be listed. So this repeats its
// choice, and the tests compare the two.
fn hidden_name(name: [u8], number: Int) -> List<u8> {
  var end = min(name.size, max_start_size)
  while max_start_size - 3 < end < name.size and name[end] & 0xc0 == 0x80 { end -= 1 }
  suffix = if number == 1 { "" } else { "-{number}" }
  concat([".", name[..end], ".{fnv.hash_64(name.lower_ascii()).hex(16)}{suffix}.saving~"])
}
