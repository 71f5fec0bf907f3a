// The command line: reads the file, prints the report, and decides whether to write a restoration.
import cli
import file_details
import io
import printf
import unix { FileInfo }
import ./checksum { Algorithm, Expected }
import ./input { Input }
import ./leftover
import ./report
import ./restore
import ./search { search }
import ./stream
import ./verdict { Verdict, may_well_be_chance }

// The only way that this program changes the disk is by creating a file under a name that's free,
// or by replacing one. That also removes what an interrupted save of the same name left behind.
claim never uses files except [
  io.open,
  io.File.read_all,
  io.read,
  file_details.metadata_of,
  file_details.metadata,
  io.real_path,
  FileInfo.open_parent,
  FileInfo.stat,
  leftover.read,
  io.save_new,
  io.save_new_private,
  restore.replace_file,
]

// Works out which mishaps made FILE fail its checksum, and undoes them when it can.
data Options {
  file: cli.File,
  length: Size,  // the length that the file should have, in bytes
  checksum: Text,  // the checksum that it should have: hex or base64, or decimal for cksum
  algorithm: Algorithm = :crc32,  // the kind of checksum
  max_mishaps: Number = 4,  // the longest chain of mishaps to try
  out: cli.File?,  // write the restored file here, which must be a new name without --force
  pick: Number?,  // which restoration to write, if there are several or it's uncertain
  force: Bool,  // let --out replace a regular file, other than FILE itself
}
  where pick is none or out is not none, "--pick needs --out",
    not force or out is not none, "--force needs --out"

type Number = Int where it >= 1, "has to be at least 1"

Options is cli.Cli {
  file as "FILE",
  length as "-l --length BYTES",
  checksum as "-c --checksum SUM",
  algorithm as "-a --algorithm",
  max_mishaps as "-m --max-mishaps N",
  out as "-o --out NEW",
  pick as "-p --pick N",
  force as "-f --force"
}

table Outcome | exit_code: u8 {
  settled     | 0
  unexplained | 1
  failed      | 2
  needs_pick  | 3
}

type NoSuchRestoration { number: Number }

// Returns the position of the restoration to write. It never chooses among several by itself, nor
// one that's uncertain.
fn chosen(verdict: Verdict, pick: Number?) -> Size? {
  claim if pick is none { (result is not none) == (verdict is :explained) }
  claim if pick is some(number) {
    (result is not none) == (number <= verdict.restoration_count())
  }

  claim if result is some(index) {
    index < verdict.restoration_count() and index + 1 == (pick else 1)
  }

  match pick {
    some(number) => if number <= verdict.restoration_count() { number - 1 } else { none }
    none => if verdict is :explained { 0 } else { none }
  }
}

// Whether the mode of the open FILE was found out, and showed it to be public or, if not, private.
spec fn was_found_public(options: Options, is_public: Bool) -> Bool {
  any io.open(path) returned opened {
    path == options.file.path() and any file_details.metadata_of<io.File>(asked) returned details {
      group_and_others_may_read = details.mode & 0o040 != 0 and details.mode & 0o004 != 0
      asked == opened and is_public == (details.kind is :file and group_and_others_may_read)
    }
  }
}

// What has to hold before every write, whether or not it's private.
spec fn may_write(options: Options, expected: Expected, bytes: [u8]) -> Bool {
  fits = expected.describes(bytes)
    and bytes.size == expected.size
    and expected.algorithm.checksum(bytes) == expected.checksum

  // The save never gets the chance to clear FILE away.
  spares_input = any leftover.may_hold(path, input) returned false {
    options.out is some(out)
      and path == out.path()
      and input.path == options.file.path()
      and any leftover.has_hidden_name(named) returned false { named.path == options.file.path() }
  }

  // If several restorations fit, or the only one is uncertain, the user has to have picked it.
  is_decided = options.pick is not none or any search(_, _, _) returned found {
    found.restorations.size == 1 and not may_well_be_chance(found, expected.algorithm)
  }

  // What's written is the restoration that has the chosen number.
  is_chosen = any search(_, _, _) returned found {
    found.restorations.get((options.pick else 1) - 1) is some(picked)
      and picked.restored() is some(whole)
      and bytes == whole
  }

  fits and spares_input and is_decided and is_chosen
}

// Whether the name itself was found to be a regular file, and a different one from both the open
// FILE and whatever FILE's name was found to lead to.
spec fn was_found_replaceable(options: Options, target: Path) -> Bool {
  any file_details.metadata(name, follow) returned some(existing) {
    name == target
      and not follow
      and existing.kind is :file
      and any io.open(path) returned opened {
        path == options.file.path()
          and any file_details.metadata_of<io.File>(asked) returned details {
            asked == opened
              and (existing.device != details.device or existing.inode != details.inode)
          }
      }
      and any file_details.metadata(file_name, is_followed) returned named {
        file_name == options.file.path()
          and is_followed
          and if named is some(now) { existing.device != now.device or existing.inode != now.inode }
      }
  }
}

fn run(options: Options, expected: Expected) -> Outcome {
  claim before io.save_new(_, bytes, _) { may_write(options, expected, bytes) }
  claim before io.save_new_private(_, bytes, _) { may_write(options, expected, bytes) }
  claim before restore.replace_file(_, bytes, _) { may_write(options, expected, bytes) }

  // Nothing is replaced without --force, and then only the file that --out names.
  claim before restore.replace_file(path, _, _) {
    options.force and options.out is some(out) and path == out.path()
  }

  // FILE isn't replaced, and nor is a link or anything else that isn't a regular file.
  claim before restore.replace_file(path, _, _) { was_found_replaceable(options, path) }

  // No name is looked up until the restoration is ready, since the search can take a long time.
  claim before file_details.metadata(_, _) { stream.collect returned _ }

  // Only a public FILE's restoration inherits the old file's permissions. Any other gets a mode
  // that lets nobody else read it.
  claim before restore.replace_file(_, _, how) {
    if how.overwrite is :read_only {
      was_found_public(options, true)
    } else {
      was_found_public(options, false)
        and how.overwrite is :any_file
        and how.mode & 0o040 == 0
        and how.mode & 0o004 == 0
    }
  }

  // Nothing that other users might read is created, unless they can all read FILE.
  claim before io.save_new(_, _, _) { was_found_public(options, true) }

  // A private file isn't a fallback for a public FILE, or for one whose mode is unknown.
  claim before io.save_new_private(_, _, _) { was_found_public(options, false) }

  // FILE is opened once, so the mode is that of the file whose bytes were read.
  claim io.open.calls.size <= 1

  // A file that isn't intact is searched as the user asked, and the whole report is printed.
  claim if succeeds {
    any io.File.read_all(handle, _) returned file {
      any io.open(path) returned opened { path == options.file.path() and opened == handle }
        and (expected.matches(file) or any search(searched, wanted, limit) returned found {
          searched == file
            and wanted == expected
            and limit == options.max_mishaps
            and any io.write_stdout(text) returned _ {
              text == report.mismatch(file, expected, found, Verdict(found, expected.algorithm))
            }
        })
    }
  }

  claim if succeeds {
    (result is :needs_pick)
      == (options.pick is none and any search(_, _, _) returned found {
        found.restorations.size > 1 or may_well_be_chance(found, expected.algorithm)
      })
  }

  claim if succeeds {
    (result is :unexplained) == any search(_, _, _) returned found { found.restorations.is_empty() }
  }

  // A file that's asked for is written, unless there was nothing to restore or no one restoration.
  claim if succeeds and result is :settled and options.out is some(out) {
    search never called
      or any io.save_new(path, _, _) returned _ { path == out.path() }
      or any io.save_new_private(path, _, _) returned _ { path == out.path() }
      or any restore.replace_file(path, _, _) returned _ { path == out.path() }
  }

  claim if succeeds { result is not :failed }

  opened = io.open(options.file.path())
  file = opened.read_all()
  if expected.matches(file) {
    io.write_stdout(report.intact(expected))
    if options.out is not none {
      io.write_stdout("There's nothing to restore, so nothing was written.\n")
    }

    return :settled
  }

  findings = search(file, expected, options.max_mishaps)
  verdict = Verdict(findings, expected.algorithm)
  io.write_stdout(report.mismatch(file, expected, findings, verdict))
  if verdict is :unexplained { return :unexplained }
  choice = chosen(verdict, options.pick)
  out = options.out else return if choice is none { :needs_pick } else { :settled }

  index = choice else {
    if options.pick is some(number) { fail NoSuchRestoration { number } }
    io.write_stdout("\nNothing was written. Choose a restoration with --pick.\n")
    return :needs_pick
  }

  details = file_details.metadata_of(opened)
  input = Input { path: options.file.path(), details, contents: file }
  written = restore.write(out.path(), findings.restorations[index], expected, input, options.force)
  name = printf.replace_control_chars(out.text())
  remark = if written is :replaced { ", replacing the file that was there" } else { "" }
  io.write_stdout("\nWrote restoration {index + 1} to {name}{remark}.\n")
  :settled
}

fn main() -> u8 {
  claim before run(options, expected) {
    expected.algorithm == options.algorithm
      and expected.size == options.length
      and options.algorithm.parse(options.checksum) == expected.checksum
  }

  claim (result == 3) == (run returned :needs_pick)
  claim (result == 1) == (run returned :unexplained)
  claim if run called { (result == 0) == (run returned :settled) }

  options = cli.read<Options>("mismatch") catch e { return cli.report(e) }
  algorithm = options.algorithm
  checksum = algorithm.parse(options.checksum) else return cli.report(
    cli.invalid("mismatch", "--checksum isn't a valid {algorithm.name} value")
  )

  outcome = run(options, Expected { algorithm, size: options.length, checksum }) catch e {
    code = Outcome.failed.exit_code
    return match e {
      NoSuchRestoration(pick) => io.report(code, "mismatch: there's no restoration {pick.number}")
      restore.InputIsLeftover(_) => io.report(
        code,
        "mismatch: FILE is an unfinished save, which --out could remove. Rename it first",
      )
      restore.OutputIsInput(_) => io.report(
        code,
        "mismatch: --out already exists and holds your original, which --force never replaces",
      )
      io.Error(error) => io.report(code, "mismatch: {error}")
    }
  }

  outcome.exit_code
}
