// A save that's stopped leaves a hidden file, which the next save of that name may remove. This
// module finds out whether that could remove FILE.
import file_trees
import fnv
import io
import system { Disk, OpenFile }
import unix { FileInfo }
import ./charset { max_char_tail }
import ./input { Input }

// How much of a long name goes into its hidden name.
const max_start_size = 222

// Whether FILE's own name is of the kind that a save gives its hidden file.
pub fn has_hidden_name(input: Input) -> Bool {
  path = input.real_path() else return false
  file_trees.is_unfinished(path.cut_last('/').1 else path)
}

// Whether a hidden file that a save to `path` may remove counts as FILE. Whatever FILE's name is,
// it may have been piped in from there, or moved there during the search.
pub fn may_hold(path: Path, input: Input) -> Bool {
  name = path.name() else return false
  folder = match FileInfo.open_parent(path, :read) {
    :ok(handle) => handle
    :failed(reason) => fail io.error(path, reason)
  }

  // A save only goes on to the next hidden name if something is in the way of this one.
  var number = 1
  loop {
    hidden = hidden_name(name.bytes, number)
    details = match FileInfo.stat(folder.entry(hidden), false) {
      :ok(found) => found
      :failed(:missing) => return false
      :failed(reason) => fail io.error(path, reason)
    }

    if details.kind is :file and input.may_be(details, none, () => read(folder, hidden)) {
      return true
    }

    number += 1
  }
}

fn read(folder: OpenFile, name: [u8]) -> List<u8> {
  claim never uses files except [Disk.open, io.File.read_all]
  claim before Disk.open(_, mode, _) { mode is :read }

  shown = system.decode_file_name(name)
  match Disk.open(folder.entry(name), :read, :default) {
    :ok(handle) => io.File.of(handle, shown).read_all()
    :failed(reason) => fail io.Error { path: shown, reason }
  }
}

// std doesn't say what it calls these files, and the folder may not be listed. So this repeats its
// choice, and the tests compare the two.
fn hidden_name(name: [u8], number: Int) -> List<u8> {
  // A long name is cut between characters, so the cut moves back by one character's tail at most.
  var end = min(name.size, max_start_size)
  while max_start_size - max_char_tail < end < name.size and name[end] & 0xc0 == 0x80 { end -= 1 }
  suffix = if number == 1 { "" } else { "-{number}" }
  concat([".", name[..end], ".{fnv.hash_64(name.lower_ascii()).hex(16)}{suffix}.saving~"])
}
