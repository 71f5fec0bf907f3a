// Finds the restorations that have the expected length and checksum.
//
// One pass counts the file's bytes, which gives every candidate's length. Only candidates of the
// right length are streamed.
import parallel
import ./candidate { Candidate }
import ./checksum { Expected }
import ./conversion { Conversion, histogram }
import ./edges
import ./stream { Stuck }

// Returns one candidate for each restoration that fits: the simplest that gives those bytes. The
// simplest come first.
pub fn search(file: [u8], expected: Expected, max_mishaps: Int) -> List<Candidate> {
  counts = histogram(file)
  longest_padding = edges.longest_padding(file)
  var candidates = List<Candidate>()
  for conversion in Conversion.all() {
    if not conversion.has_traces(counts) { continue }
    excess = conversion.restored_size(counts) - expected.size
    for found in edges.find(file, longest_padding, conversion, excess) {
      candidate = Candidate { conversion, edges: found }
      if candidate.mishap_count() <= max_mishaps { candidates.push(candidate) }
    }
  }

  distinct_restorations(file, candidates, expected)
}

// Nothing is offered without passing through here.
fn distinct_restorations(
  file: [u8],
  proposals: [Candidate],
  expected: Expected,
) -> List<Candidate> {
  ranked = proposals.sorted_by(candidate => candidate.complexity())
  verdicts = parallel.map(ranked, candidate => fits(file, candidate, expected))
  var kept = List<Candidate>()
  for i, candidate in ranked {
    if verdicts[i] and not kept.any(other => is_repeat(file, candidate, other)) {
      kept.push(candidate)
    }
  }

  kept
}

fn is_repeat(file: [u8], first: Candidate, second: Candidate) -> Bool {
  stream.same_bytes(file, first, second) catch Stuck(_) { panic("both were streamed before") }
}

// Streams the whole restoration, and compares its length and checksum.
fn fits(file: [u8], candidate: Candidate, expected: Expected) -> Bool {
  algorithm = expected.algorithm
  tally = stream.tally(file, candidate, algorithm) catch Stuck(_) { return false }
  tally.size == expected.size and algorithm.finish(tally.register, tally.size) == expected.checksum
}
