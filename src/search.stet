// Finds the restorations that have the expected length and checksum.
//
// One pass counts the file's bytes, which gives every candidate's length. Only candidates of the
// right length are streamed. What's inside the file's wrappers is searched in the same way.
part proofs/search

import parallel
import ./candidate { Candidate, Flip }
import ./checksum { Algorithm, Expected }
import ./conversion { Conversion, histogram }
import ./edges
import ./explanation { Explanation, is_as_simple }
import ./late_flips
import ./layer { Layer, Wrapper }
import ./restoration { restoration }
import ./stream { Stuck }
import ./syndrome { Change }

pub data Findings {
  // One explanation for each restoration that fits: the simplest that gives those bytes. The
  // simplest come first.
  restorations: List<Explanation>,

  // How many single-bit changes were considered. Each had a small chance of fitting by accident.
  flips_tried: Int,

  // The wrapper that the whole file is, whether or not anything in it fits.
  outer_wrapper: Wrapper?,
}

pub fn search(file: [u8], expected: Expected, max_mishaps: Int) -> Findings {
  claim every found in result.restorations { fits(found.layer.bytes(), found.candidate, expected) }
  claim every found in result.restorations {
    restores(found.layer.bytes(), found.candidate, expected)
  }

  claim every found in result.restorations { found.layer.is_inside(file) }
  claim is_simplest_first(result.restorations)
  claim are_different(result.restorations)

  // Looking inside never costs an answer that searching just the file itself would give.
  claim every candidate in search_layer(file, expected, max_mishaps).candidates {
    offers(result.restorations, Explanation { layer: Layer.whole(file), candidate })
  }

  // In each layer, a chain with no padding and no flipped bit is never missed, however many others
  // fit too.
  claim every layer in layer.all(file, max_mishaps) {
    every candidate: Candidate {
      if expected.algorithm.is_defined()
          and is_evident(layer.bytes(), candidate, max_mishaps - layer.wrappers.size)
          and restores(layer.bytes(), candidate, expected) {
        offers(result.restorations, Explanation { layer, candidate })
      }
    }
  }

  // Whatever following a lead turns up is offered if it fits, even with padding or a flipped bit.
  claim every layer in layer.all(file, max_mishaps) {
    every lead in find_leads(layer.bytes(), expected.size, max_mishaps - layer.wrappers.size) {
      every candidate in follow(layer.bytes(), lead, expected).proposals {
        if fits(layer.bytes(), candidate, expected) {
          offers(result.restorations, Explanation { layer, candidate })
        }
      }
    }
  }

  layers = layer.all(file, max_mishaps)
  fitting = parallel.map(
    layers,
    layer => search_layer(layer.bytes(), expected, max_mishaps - layer.wrappers.size),
  )
  outer_wrapper = layer.outer_wrapper(layers)
  spec searched = layers
  restorations = distinct_restorations(explanations(layers, fitting), expected.algorithm)
  prove every i, layer in searched {
    every candidate in fitting[i].candidates {
      offers(restorations, Explanation { layer, candidate })
    }
  }

  prove every i, layer in searched {
    every lead in find_leads(layer.bytes(), expected.size, max_mishaps - layer.wrappers.size) {
      every candidate in follow(layer.bytes(), lead, expected).proposals {
        if fits(layer.bytes(), candidate, expected) { fitting[i].candidates.has(candidate) }
      }
    }
  }

  Findings { restorations, flips_tried: fitting.sum(found => found.flips_tried), outer_wrapper }
}

// Pairs each candidate with the layer that it fits.
fn explanations(take layers: List<Layer>, fitting: [Fitting]) -> List<Explanation> {
  from layers
  require layers.size == fitting.size
  claim every found in result {
    any i, layer in layers {
      identical(found.layer, layer) and fitting[i].candidates.has(found.candidate)
    }
  }

  claim every i, layer in layers {
    every candidate in fitting[i].candidates {
      any found in result { identical(found, Explanation { layer, candidate }) }
    }
  }

  var all = List<Explanation>()
  for i, layer in layers {
    all.append(fitting[i].candidates.map(candidate => Explanation { layer, candidate }))
  }

  all
}

// The candidates for one layer that were checked, and fit.
data Fitting { candidates: List<Candidate>, flips_tried: Int }

// Returns only the proposals that fit, so that a form's many parts don't pile up the rest. From
// here down, `file` is one layer's bytes.
fn search_layer(file: [u8], expected: Expected, max_mishaps: Int) -> Fitting {
  claim every candidate in result.candidates { fits(file, candidate, expected) }
  claim every candidate in result.candidates { restores(file, candidate, expected) }
  claim every candidate: Candidate {
    if expected.algorithm.is_defined()
        and is_evident(file, candidate, max_mishaps)
        and restores(file, candidate, expected) {
      result.candidates.has(candidate)
    }
  }

  claim every lead in find_leads(file, expected.size, max_mishaps) {
    every candidate in follow(file, lead, expected).proposals {
      if fits(file, candidate, expected) { result.candidates.has(candidate) }
    }
  }

  leads = find_leads(file, expected.size, max_mishaps)
  trials = parallel.map(leads, lead => follow(file, lead, expected))
  proposals = trials.flat_map(trial => copy trial.proposals)
  Fitting {
    candidates: parallel.filter(proposals, candidate => fits(file, candidate, expected)),
    flips_tried: trials.sum(trial => trial.flips_tried),
  }
}

// What it means to fit, in terms that the search doesn't use.
spec fn restores(file: [u8], candidate: Candidate, expected: Expected) -> Bool {
  restoration(file, candidate) is some(bytes) and expected.describes(bytes)
}

// Whether this is a short chain with no padding or flipped bit, and each of its mishaps could have
// left a trace in the file.
spec fn is_evident(file: [u8], candidate: Candidate, max_mishaps: Int) -> Bool {
  opaque

  Candidate { conversion, edges: cut, flip } = candidate
  candidate.mishaps().size <= max_mishaps
    and flip is none
    and cut.is_shown_by(file)
    and (conversion.misreadings is :not_misread or file.any(byte => byte >= 0x80))
    and if conversion.line_endings is some(endings) { file.has(endings.key) }
}

spec fn is_simplest_first(explanations: [Explanation]) -> Bool {
  every j in 0..explanations.size {
    every i in 0..j { is_as_simple(explanations[i], explanations[j]) }
  }
}

spec fn are_different(explanations: [Explanation]) -> Bool {
  every j in 0..explanations.size {
    every i in 0..j { not is_same(explanations[i], explanations[j]) }
  }
}

// Whether this explanation's bytes are offered, with one that's at least as simple.
spec fn offers(offered: [Explanation], explanation: Explanation) -> Bool {
  any other in offered {
    is_same(other, explanation) and is_as_simple(other, explanation)
  }
}

spec fn is_same(first: Explanation, second: Explanation) -> Bool {
  first.restored() is some(a) and second.restored() is some(b) and a == b
}

// A candidate that's worth streaming. It's `shortfall` bytes too short, which is 0 unless a flipped
// bit may be added to its chain.
data Lead { candidate: Candidate, shortfall: Int, may_flip: Bool }

fn find_leads(file: [u8], size: Size, max_mishaps: Int) -> List<Lead> {
  claim every candidate: Candidate {
    if is_due(file, candidate, size, max_mishaps) { has_lead(result, candidate) }
  }

  counts = histogram(file)
  runs = edges.runs(file)
  var leads = List<Lead>()
  conversions = Conversion.all()
  for i, conversion in conversions {
    invariant every due: Candidate {
      if is_due(file, due, size, max_mishaps) and conversions[..i].has(due.conversion) {
        has_lead(leads, due)
      }
    }

    prove every due: Candidate {
      if is_due(file, due, size, max_mishaps) and due.conversion == conversion {
        conversion.misreadings.has_traces(counts)
      }
    } by {
      shows_in_counts(file, counts, due, max_mishaps)
    }

    if not conversion.misreadings.has_traces(counts) { continue }
    has_endings = conversion.line_endings.map(endings => counts[endings.key] > 0) else true
    excess = conversion.restored_size(counts) - size
    cuts = edges.find(file, runs, conversion, excess)
    prove every due: Candidate {
      if is_due(file, due, size, max_mishaps) and due.conversion == conversion {
        has_endings
          and due.mishap_count() <= max_mishaps
          and cuts.has(edges.Cut { edges: due.edges, flip: none, savings: excess })
      }
    } by {
      size_is_predicted(file, due)
    }

    for k, cut in cuts {
      invariant every due: Candidate {
        if is_due(file, due, size, max_mishaps)
            and (conversions[..i].has(due.conversion)
              or (due.conversion == conversion
                and cuts[..k].has(edges.Cut { edges: due.edges, flip: none, savings: excess }))) {
          has_lead(leads, due)
        }
      }

      candidate = Candidate {
        conversion,
        edges: cut.edges,
        flip: cut.flip.map(bit => Flip.late(bit)),
      }

      if candidate.mishap_count() > max_mishaps { continue }
      shortfall = cut.savings - excess
      may_flip = candidate.flip is none and candidate.mishap_count() < max_mishaps

      // A file's only line ending may be what the flip hit.
      if (shortfall == 0 and has_endings) or (may_flip and conversion.mishap_count() > 0) {
        leads.push(Lead { candidate, shortfall, may_flip })
      }
    }
  }

  without_repeats(leads, file)
}

// Several chains can cut the file in the same places, as a byte of padding and a final newline do.
// Only the simplest needs to be streamed, and of those two, the newline says more.
fn without_repeats(leads: [Lead], file: [u8]) -> List<Lead> {
  proved require every lead in leads { lead.is_true_to(file) }
  claim every lead in leads {
    if lead.is_bare() { has_lead(result, lead.candidate) }
  }

  var seen = Set<Footprint>(), kept = List<Lead>()
  ranked = leads.sorted_by(lead => lead.rank())
  for i, lead in ranked {
    invariant every j, other in ranked {
      if other.is_bare() and (j < i or seen.has(other.footprint(file.size))) {
        has_lead(kept, other.candidate)
      }
    }

    footprint = lead.footprint(file.size)
    prove every j in i..ranked.size {
      if ranked[j].is_bare() and ranked[j].footprint(file.size) == footprint {
        lead.candidate == ranked[j].candidate and lead.shortfall == 0
      }
    } by {
      bare_lead_wins(ranked[j], lead, file)
    }

    if not seen.has(footprint) { kept.push(lead) }
    seen.add(footprint)
  }

  kept
}

fn Lead.rank(self) -> ((Int, Int), Bool) {
  (@candidate.rank(), @candidate.edges.padding is not none)
}

// All that decides what a lead streams, and how that's followed up.
data Footprint { conversion: Conversion, body: (Int, Int), put_back: (Text, Text), shortfall: Int }

fn Lead.footprint(self, file_size: Size) -> Footprint {
  Candidate { conversion, edges: cut, .. } = @candidate
  Footprint {
    conversion,
    body: (cut.body_start(), cut.body_end(file_size)),
    put_back: (cut.mark.in_original, cut.newline.in_original),
    shortfall: @shortfall,
  }
}

// What following one lead turned up. Its proposals haven't been checked, and may not fit.
data Trial { proposals: List<Candidate> = [], flips_tried: Int = 0 }

// Streams a lead once, and proposes it, or else the flipped bits that would make it fit.
fn follow(file: [u8], lead: Lead, expected: Expected) -> Trial {
  claim if lead.shortfall == 0
      and expected.algorithm.is_defined()
      and restores(file, lead.candidate, expected) {
    result.proposals.has(lead.candidate)
  }

  Lead { candidate, shortfall, may_flip } = lead
  tally = stream.tally(file, candidate, expected.algorithm) catch Stuck(stuck) {
    if not may_flip { return Trial {} }
    flips = late_flips.that_stop_undo(file, candidate, stuck.offset, shortfall)
    return Trial { proposals: with_late_flips(candidate, flips), flips_tried: flips.size }
  }

  error = syndrome.of(expected, tally.register, tally.size)
  if shortfall != 0 {
    swept = stream.again(() => {
      late_flips.that_change_length(file, candidate, expected.algorithm, error, shortfall)
    })

    return Trial { proposals: with_late_flips(candidate, swept.flips), flips_tried: swept.suspects }
  }

  if error == 0 { return Trial { proposals: [candidate] } }
  if not may_flip { return Trial {} }

  changes = syndrome.find_changes(expected.algorithm, error, tally.size)
  early = changes.filter(change => change.mask.is_power_of_two())
  wider = changes.filter(change => not early.has(change))
  late = stream.again(() => late_flips.that_change_byte(file, candidate, wider))
  Trial {
    proposals: early.map(bit => Candidate { ..candidate, flip: :early(bit) })
      + with_late_flips(candidate, late),
    flips_tried: 8 * tally.size,
  }
}

fn with_late_flips(candidate: Candidate, flips: [Change]) -> List<Candidate> {
  flips.map(bit => Candidate { ..candidate, flip: :late(bit) })
}

// Keeps the simplest explanation of each restoration, whichever layers they came from.
fn distinct_restorations(
  take fitting: List<Explanation>,
  algorithm: Algorithm,
) -> List<Explanation> {
  proved require every found in fitting { found.restored() is not none }
  claim every found in result { fitting.has(found) }
  claim is_simplest_first(result)
  claim are_different(result)
  claim every found in fitting { offers(result, found) }

  if fitting.size < 2 { return fitting }
  ranked = fitting.sorted_by(found => found.rank())
  prove is_simplest_first(ranked)

  // A second checksum tells nearly all different restorations apart, so few pairs are compared.
  second: Algorithm = if algorithm is :crc64xz { :crc32c } else { :crc64xz }
  fingerprints =
    parallel.map(ranked, found => fingerprint(found.layer.bytes(), found.candidate, second))
  var kept = List<Size>()
  for i, found in ranked {
    invariant every k in kept { k < i }
    invariant every b in 0..kept.size {
      every a in 0..b {
        kept[a] < kept[b] and not is_same(ranked[kept[a]], ranked[kept[b]])
      }
    }

    invariant every j in 0..i {
      any k in kept { k <= j and is_same(ranked[k], ranked[j]) }
    }

    is_new = not kept.any(k => fingerprints[k] == fingerprints[i] and is_repeat(ranked[k], found))
    if is_new { kept.push(i) }
  }

  kept.map(i => ranked[i])
}

fn fingerprint(file: [u8], candidate: Candidate, algorithm: Algorithm) -> u64 {
  claim restoration(file, candidate) is some(bytes) and algorithm.leaves(bytes, result)

  stream.again(() => stream.tally(file, candidate, algorithm)).register
}

fn is_repeat(first: Explanation, second: Explanation) -> Bool {
  claim if first.restored() is not none and second.restored() is not none {
    result == is_same(first, second)
  }

  stream.again(() => {
    stream.same_bytes(first.layer.bytes(), first.candidate, second.layer.bytes(), second.candidate)
  })
}

// Streams the whole restoration, and compares its length and checksum.
fn fits(file: [u8], candidate: Candidate, expected: Expected) -> Bool {
  claim if result { restores(file, candidate, expected) }
  claim if expected.algorithm.is_defined() and restores(file, candidate, expected) { result }

  // The checksum is compared even where `restores` has no definition of it.
  claim if result {
    any stream.tally(_, _, used) returned tally {
      used == expected.algorithm and used.finish(tally.register, tally.size) == expected.checksum
    }
  }

  algorithm = expected.algorithm
  tally = stream.tally(file, candidate, algorithm) catch Stuck(_) { return false }
  tally.size == expected.size and algorithm.finish(tally.register, tally.size) == expected.checksum
}
