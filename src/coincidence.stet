// How likely it is that a flipped bit fits the checksum only by chance. Odds of N mean that a wrong
// bit can fit for up to 1 file in N, so lower odds are worse.
import ./checksum { Algorithm }

// At these odds or worse, the report has a caution.
const caution_odds = 10_000

// At these or worse, a lone restoration with a flipped bit is uncertain.
const uncertain_odds = 100

// Returns the odds, if they're bad enough for a caution.
pub fn odds_for_caution(algorithm: Algorithm, flips_tried: Int) -> Int? {
  files = try odds(algorithm, flips_tried)
  if files <= caution_odds { Int(files) } else { none }
}

pub fn is_too_likely(algorithm: Algorithm, flips_tried: Int) -> Bool {
  odds(algorithm, flips_tried) is some(files) and files <= uncertain_odds
}

// Returns none if no bit was tried.
fn odds(algorithm: Algorithm, flips_tried: Int) -> i128? {
  if flips_tried > 0 { (i128(1) << algorithm.width) / flips_tried } else { none }
}
