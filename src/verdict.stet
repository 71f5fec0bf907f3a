// What the search's findings amount to. The report, the exit code and what may be written all
// follow from it.
import ./checksum { Algorithm }
import ./coincidence
import ./search { Findings }

pub type Verdict =
  | unexplained
  | explained
  | uncertain  // One restoration fits, but that may well be a coincidence.
  | ambiguous(count: Size)

pub fn Verdict.new(findings: Findings, algorithm: Algorithm) -> Verdict {
  claim (result is :uncertain) == may_well_be_chance(findings, algorithm)
  claim (result is :ambiguous(_)) == (findings.restorations.size > 1)
  claim (result is :unexplained) == findings.restorations.is_empty()
  claim result.restoration_count() == findings.restorations.size

  match findings.restorations {
    [] => :unexplained
    [only] => {
      has_flip = only.candidate.flip is not none
      is_doubtful = has_flip and coincidence.is_too_likely(algorithm, findings.flips_tried)
      if is_doubtful { :uncertain } else { :explained }
    }
    else => :ambiguous(findings.restorations.size)
  }
}

pub fn Verdict.restoration_count(self) -> Size {
  match self {
    :unexplained => 0
    :explained | :uncertain => 1
    :ambiguous(count) => count
  }
}

// Whether there's just one restoration, it needs a flipped bit, and so many bits were tried that
// the odds of a chance fit round down to 1 in 100 or worse.
pub spec fn may_well_be_chance(findings: Findings, algorithm: Algorithm) -> Bool {
  checksums = if algorithm.width == 32 { 0x1_0000_0000 } else { i128(1) << 64 }
  findings.restorations is [only]
    and only.candidate.flip is not none
    and 101 * i128(findings.flips_tried) > checksums
}
