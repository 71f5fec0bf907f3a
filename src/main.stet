// The command line, and all that touches files.
import cli
import io
import ./checksum { Algorithm, Expected }
import ./report
import ./search { search }

// Works out which mishaps made FILE fail its checksum, and undoes them when it can.
data Options {
  file: cli.File,
  length: Size,  // the length that the file should have, in bytes
  checksum: Text,  // the checksum that it should have: hex or base64, or decimal for cksum
  algorithm: Algorithm = :crc32,  // the kind of checksum
}

Options is cli.Cli {
  file as "FILE",
  length as "-l --length BYTES",
  checksum as "-c --checksum SUM",
  algorithm as "-a --algorithm"
}

table Outcome | exit_code: u8 {
  settled     | 0
  unexplained | 1
  failed      | 2
  ambiguous   | 3
}

fn run(options: Options, expected: Expected) -> Outcome {
  file = io.read(options.file.path())
  if expected.matches(file) {
    io.write_stdout(report.intact(expected))
    return :settled
  }

  restorations = search(file, expected)
  io.write_stdout(report.mismatch(file, expected, restorations))
  match restorations.size {
    0 => :unexplained
    1 => :settled
    else => :ambiguous
  }
}

fn main() -> u8 {
  options = cli.read<Options>("mismatch") catch e { return cli.report(e) }
  algorithm = options.algorithm
  checksum = algorithm.parse(options.checksum) else return cli.report(
    cli.invalid("mismatch", "--checksum isn't a valid {algorithm.name} value")
  )

  outcome = run(options, Expected { algorithm, size: options.length, checksum }) catch e {
    return io.report(Outcome.failed.exit_code, "mismatch: {e}")
  }

  outcome.exit_code
}
