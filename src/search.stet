// Finds the restorations that have the expected length and checksum.
//
// One pass counts the file's bytes, which gives every candidate's length. Only candidates of the
// right length are streamed.
import parallel
import ./candidate { Candidate }
import ./checksum { Expected }
import ./conversion { Conversion, histogram }
import ./stream { Stuck }

// Returns the candidates that fit.
pub fn search(file: [u8], expected: Expected) -> List<Candidate> {
  counts = histogram(file)
  var candidates = List<Candidate>()
  for conversion in Conversion.all() {
    if conversion.has_traces(counts) and conversion.restored_size(counts) == expected.size {
      candidates.push(Candidate { conversion })
    }
  }

  verdicts = parallel.map(candidates, candidate => fits(file, candidate, expected))
  var found = List<Candidate>()
  for i, candidate in candidates {
    if verdicts[i] { found.push(candidate) }
  }

  found
}

// Streams the whole restoration, and compares its length and checksum.
fn fits(file: [u8], candidate: Candidate, expected: Expected) -> Bool {
  algorithm = expected.algorithm
  tally = stream.tally(file, candidate, algorithm) catch Stuck(_) { return false }
  tally.size == expected.size and algorithm.finish(tally.register, tally.size) == expected.checksum
}
