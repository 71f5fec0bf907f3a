// A whole chain of mishaps: a candidate for one layer of the file, and then that layer's wrappers.
import ./candidate { Candidate, has_flip }
import ./layer { Layer }
import ./restoration { restoration }

pub data Explanation { layer: Layer, candidate: Candidate }

// The bytes that it stands for.
pub spec fn Explanation.restored(self) -> [u8]? { restoration(@layer.bytes(), @candidate) }

pub fn Explanation.mishap_count(self) -> Int { @candidate.mishap_count() + @layer.wrappers.size }

// Extends the candidate's rank. Each wrapper counts as a mishap, and the wrappers break any tie.
pub fn Explanation.rank(self) -> (Int, Int, Size, (Size, Size)) {
  (mishaps, flip_rank) = @candidate.rank()
  (mishaps + @layer.wrappers.size, flip_rank, @layer.wrappers.size, @layer.part_numbers())
}

// The order that's promised, in terms of the chains that the user is shown: fewer mishaps first,
// and among chains of one length, those with a flipped bit last, and a late one last of all. Then
// come fewer wrappers, and then the earlier part.
pub spec fn is_as_simple(first: Explanation, second: Explanation) -> Bool {
  opaque

  standing(first) <= standing(second)
}

spec fn standing(explanation: Explanation) -> (Int, Bool, Bool, Int, (Size, Size)) {
  Explanation { layer, candidate } = explanation
  chain = candidate.mishaps()
  (
    chain.size + layer.wrappers.size,
    has_flip(chain),
    candidate.flip is some(:late(_)),
    layer.wrappers.size,
    (part_at_depth(layer, 1), part_at_depth(layer, layer.wrappers.size)),
  )
}

// The number that the report gives this wrapper's part, counting wrappers from the outside.
spec fn part_at_depth(layer: Layer, depth: Int) -> Size {
  wrapper = layer.wrappers.get(layer.wrappers.size - depth)
  if wrapper is some(:form_part(number, _)) { number } else { 1 }
}

pub proof fn rank_is_simplicity(first: Explanation, second: Explanation) {
  about is_as_simple
  claim if first.rank() <= second.rank() { is_as_simple(first, second) }
}
