// A guess at what happened to a file. It holds none of the file's bytes.
import ./charset { Charset }
import ./conversion { Conversion, LineEndings }

pub data Candidate { conversion: Conversion = Conversion {} }

pub type Mishap = line_endings(LineEndings) | misread(Charset)

// Returns the mishaps in an order that turns the restoration into the damaged file.
pub fn Candidate.mishaps(self) -> List<Mishap> {
  var mishaps = List<Mishap>()
  if @conversion.line_endings is some(endings) { mishaps.push(:line_endings(endings)) }
  for charset in @conversion.doubling.charsets() { mishaps.push(:misread(charset)) }
  mishaps
}

pub fn Candidate.mishap_count(self) -> Int { @conversion.mishap_count() }

// Simpler candidates have lower numbers.
pub fn Candidate.complexity(self) -> Int { @mishap_count() }
