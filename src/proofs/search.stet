// Lemmas and invariants for the claim that a chain with no padding or flipped bit is never missed.
part of search

// Whether this candidate has to become a lead.
spec fn is_due(file: [u8], candidate: Candidate, size: Size, max_mishaps: Int) -> Bool {
  is_evident(file, candidate, max_mishaps)
    and restoration(file, candidate) is some(bytes)
    and bytes.size == size
}

spec fn has_lead(leads: [Lead], candidate: Candidate) -> Bool {
  any lead in leads { lead.candidate == candidate and lead.shortfall == 0 }
}

// A conversion that left a trace in the file isn't ruled out by its histogram.
proof fn shows_in_counts(
  file: [u8],
  counts: conversion.Histogram,
  candidate: Candidate,
  max_mishaps: Int,
) {
  require conversion.is_histogram(counts, file), is_evident(file, candidate, max_mishaps)
  claim candidate.conversion.misreadings.has_traces(counts)
  claim if candidate.conversion.line_endings is some(endings) { counts[endings.key] > 0 }

  if file.first_where(byte => byte >= 0x80) is some(high) { prove counts[0x80..][high - 0x80] > 0 }
}

// The file's weight, less what the edges save, is the size of the restoration.
proof fn size_is_predicted(file: [u8], candidate: Candidate) {
  require candidate.flip is none, candidate.edges.is_shown_by(file)
  claim if restoration(file, candidate) is some(bytes) {
    bytes.size
      == candidate.conversion.total_weight(file)
        - candidate.edges.bare_savings(candidate.conversion)
  }

  (start, end) =
    (candidate.edges.mark.in_file.size, file.size - candidate.edges.newline.in_file.size)
  conversion.weight_is_size(candidate.conversion, file[..end], start)
  prove file
    == candidate.edges.mark.in_file.bytes
      + file[..end][start..]
      + candidate.edges.newline.in_file.bytes
}

spec fn Lead.is_bare(self) -> Bool {
  @shortfall == 0 and @candidate.flip is none and @candidate.edges.padding is none
}

// Two newlines of one length are cut off in the same place, but the file ends with only one of
// them.
spec fn Lead.is_true_to(self, file: [u8]) -> Bool {
  if @candidate.flip is none and @candidate.edges.padding is none {
    @candidate.edges.is_shown_by(file)
  }
}

// No other chain that cuts the file in the same places is ranked as high.
proof fn bare_lead_wins(bare: Lead, other: Lead, file: [u8]) {
  require bare.is_true_to(file), other.is_true_to(file)
  require bare.is_bare(), other.rank() <= bare.rank()
  claim if other.footprint(file.size) returns footprint and footprint == bare.footprint(file.size) {
    other.candidate == bare.candidate and other.shortfall == 0
  }
}
