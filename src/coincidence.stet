// How likely it is that a flipped bit fits the checksum only by chance.
import ./checksum { Algorithm }
import ./search { Findings }

// Whether there's just one restoration, it needs a flipped bit, and so many bits were tried that
// the odds of a chance fit round down to 1 in 100 or worse.
pub spec fn may_well_be_chance(findings: Findings, algorithm: Algorithm) -> Bool {
  checksums = if algorithm.width == 32 { 0x1_0000_0000 } else { i128(1) << 64 }
  findings.restorations is [only]
    and only.candidate.flip is not none
    and 101 * i128(findings.flips_tried) > checksums
}

// Returns N if a wrong bit can fit for up to 1 file in N, or none if no bit was tried.
pub fn odds(algorithm: Algorithm, flips_tried: Int) -> i128? {
  if flips_tried > 0 { (i128(1) << algorithm.width) / flips_tried } else { none }
}

// Whether the only restoration is too likely to be a coincidence to be written unless it's picked.
pub fn is_uncertain(findings: Findings, algorithm: Algorithm) -> Bool {
  claim result == may_well_be_chance(findings, algorithm)

  findings.restorations is [only]
    and only.candidate.flip is not none
    and odds(algorithm, findings.flips_tried) is some(files)
    and files <= 100
}
