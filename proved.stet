// This file is only here for the proofs, and the package's users can't import it.
import ./fuzzypatch { Hunk, Patched }

// A function that takes a closure is proved for the closures that it's given. This one is given any
// relation at all, so no proof can lean on what real equality is like.
pub fn apply_with_any_relation(
  target: [Int],
  hunks: [Hunk<Int>],
  distance: Size,
  relation: Set<(Int, Int)>,
) -> Patched<Int> {
  fuzzypatch.apply(target, hunks, distance, (a, b) => relation.has((a, b)))
}
