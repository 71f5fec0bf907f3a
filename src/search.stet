// Finds the restorations that have the expected length and checksum.
//
// One pass counts the file's bytes, which gives every candidate's length. Only candidates of the
// right length are streamed.
import parallel
import ./candidate { Candidate, Flip }
import ./checksum { Algorithm, Expected }
import ./conversion { Conversion, histogram }
import ./edges
import ./stream { Stuck }
import ./syndrome

pub data Findings {
  // One candidate for each restoration that fits: the simplest that gives those bytes. The simplest
  // come first.
  restorations: List<Candidate>,

  // How many single-bit changes were considered. Each had a small chance of fitting by accident.
  flips_tried: Int,
}

pub fn search(file: [u8], expected: Expected, max_mishaps: Int) -> Findings {
  candidates = candidates_of_size(file, expected.size, max_mishaps)
  trials = parallel.map(candidates, candidate => {
    may_flip = candidate.flip is none and candidate.mishap_count() < max_mishaps
    try_candidate(file, candidate, expected, may_flip)
  })

  Findings {
    restorations: distinct_restorations(
      file,
      trials.flat_map(trial => copy trial.proposals),
      expected,
    ),
    flips_tried: trials.sum(trial => trial.flips_tried),
  }
}

fn candidates_of_size(file: [u8], size: Size, max_mishaps: Int) -> List<Candidate> {
  counts = histogram(file)
  runs = edges.runs(file)
  var candidates = List<Candidate>()
  for conversion in Conversion.all() {
    if not conversion.has_traces(counts) { continue }
    excess = conversion.restored_size(counts) - size
    for cut in edges.find(file, runs, conversion, excess) {
      candidate = Candidate {
        conversion,
        edges: cut.edges,
        flip: cut.flip.map(bit => Flip.late(bit)),
      }

      if cut.savings == excess and candidate.mishap_count() <= max_mishaps {
        candidates.push(candidate)
      }
    }
  }

  candidates
}

data Trial { proposals: List<Candidate> = [], flips_tried: Int = 0 }

// Streams a candidate once, and proposes it, or else the flipped bits that would make it fit.
fn try_candidate(file: [u8], candidate: Candidate, expected: Expected, may_flip: Bool) -> Trial {
  tally = stream.tally(file, candidate, expected.algorithm) catch Stuck(_) { return Trial {} }
  error = syndrome.of(expected, tally.register, tally.size)
  if error == 0 { return Trial { proposals: [candidate] } }
  if not may_flip { return Trial {} }

  bits = syndrome.find_bits(expected.algorithm, error, tally.size)
  Trial {
    proposals: bits.map(bit => Candidate { ..candidate, flip: :early(bit) }),
    flips_tried: 8 * tally.size,
  }
}

// Nothing is offered without passing through here.
fn distinct_restorations(
  file: [u8],
  proposals: [Candidate],
  expected: Expected,
) -> List<Candidate> {
  fitting = parallel.filter(proposals, candidate => fits(file, candidate, expected))
  if fitting.size < 2 { return fitting }
  ranked = fitting.sorted_by(candidate => candidate.complexity())

  // A second checksum tells nearly all different restorations apart, so few pairs are compared.
  second: Algorithm = if expected.algorithm is :crc64xz { :crc64nvme } else { :crc64xz }
  fingerprints = parallel.map(ranked, candidate => fingerprint(file, candidate, second))
  var kept = List<Size>()
  for i, candidate in ranked {
    is_new = not kept.any(
      k => fingerprints[k] == fingerprints[i] and is_repeat(file, ranked[k], candidate)
    )
    if is_new { kept.push(i) }
  }

  kept.map(i => ranked[i])
}

fn fingerprint(file: [u8], candidate: Candidate, algorithm: Algorithm) -> u64 {
  tally = stream.tally(file, candidate, algorithm) catch Stuck(_) {
    panic("it was streamed before")
  }

  tally.register
}

fn is_repeat(file: [u8], first: Candidate, second: Candidate) -> Bool {
  stream.same_bytes(file, first, second) catch Stuck(_) { panic("both were streamed before") }
}

// Streams the whole restoration, and compares its length and checksum.
fn fits(file: [u8], candidate: Candidate, expected: Expected) -> Bool {
  algorithm = expected.algorithm
  tally = stream.tally(file, candidate, algorithm) catch Stuck(_) { return false }
  tally.size == expected.size and algorithm.finish(tally.register, tally.size) == expected.checksum
}
