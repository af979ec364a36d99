// This file is only here for the proofs, and the package's users can't import it.
import ./fuzzypatch { Growth, Hunk, Patched }

// A function that takes a closure is proved for the closures that it's given. This one is given any
// relation at all, so no proof can lean on what real equality is like.
pub fn apply_with_any_relation(
  target: [Int],
  hunks: [Hunk<Int>],
  distance: Size,
  relation: Set<(Int, Int)>,
) -> Patched<Int> {
  fuzzypatch.apply(target, hunks, distance, (a, b) => relation.has((a, b)))
}

// The same for elements that own memory, such as a file's lines.
pub fn apply_to_lines(
  target: [Text],
  hunks: [Hunk<Text>],
  distance: Size,
  relation: Set<(Text, Text)>,
) -> Patched<Text> {
  fuzzypatch.apply(target, hunks, distance, (a, b) => relation.has((a, b)))
}

// A hunk that's made from an edit makes just that edit to the original, whatever its context and
// budgets, and however repetitive the original is.
pub fn edit_by_patching(
  original: [Int],
  start: Size,
  end: Size,
  insert: [Int],
  context: Size,
  budget: Size,
  removal_budget: Size?,
  distance: Size,
) -> List<Int> {
  require start <= end <= original.size
  claim result == original[..start] + insert + original[end..]

  hunk = Hunk.from_edit(original, start, end, insert, context, budget, removal_budget)
  fuzzypatch.apply(original, [hunk], distance, (a, b) => a == b).items
}

// The same for making a patch, which is also given any set of separators.
pub fn make_with_any_relation(
  original: [Int],
  revised: [Int],
  relation: Set<(Int, Int)>,
  context: Size,
  budget: Size,
  removal_budget: Size?,
  separators: Set<Int>,
  gap: Size,
  growth: Growth?,
) -> List<Hunk<Int>> {
  fuzzypatch.make_patch(
    original,
    revised,
    (a, b) => relation.has((a, b)),
    context,
    budget,
    removal_budget,
    element => separators.has(element),
    gap,
    growth,
  )
}
