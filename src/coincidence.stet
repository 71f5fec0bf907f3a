// How likely it is that a flipped bit fits the checksum only by chance.
import ./checksum { Algorithm }
import ./search { Findings }

// Whether there's just one restoration, it needs a flipped bit, and so many bits were tried that
// the odds of a chance fit round down to 1 in 100 or worse.
pub spec fn may_well_be_chance(findings: Findings, algorithm: Algorithm) -> Bool {
  checksums = if algorithm.width == 32 { 0x1_0000_0000 } else { i128(1) << 64 }
  findings.restorations is [only]
    and only.candidate.flip is not none
    and 101 * i128(findings.flips_tried) > checksums
}
