// This file is only here for the proofs, and the package's users can't import it.
import ./fuzzypatch { Growth, Hunk, Outcome, Patched, is_unmoved, spliced, turns_into }

// A function that takes a closure is proved for the closures that it's given. This one is given any
// relation at all, so no proof can lean on what real equality is like.
pub fn apply_with_any_relation(
  target: [Int],
  hunks: [Hunk<Int>],
  distance: Size,
  relation: Set<(Int, Int)>,
  skip_applied: Bool,
) -> Patched<Int> {
  fuzzypatch.apply(target, hunks, distance, (a, b) => relation.has((a, b)), skip_applied)
}

// The same for elements that own memory, such as a file's lines.
pub fn apply_to_lines(
  target: [Text],
  hunks: [Hunk<Text>],
  distance: Size,
  relation: Set<(Text, Text)>,
  skip_applied: Bool,
) -> Patched<Text> {
  fuzzypatch.apply(target, hunks, distance, (a, b) => relation.has((a, b)), skip_applied)
}

// A hunk that's made from an edit makes just that edit to the original, whatever its context and
// budgets, and however repetitive the original is.
pub fn edit_by_patching(
  original: [Int],
  start: Size,
  end: Size,
  insert: [Int],
  context: Size,
  budget: Size,
  removal_budget: Size?,
  distance: Size,
  skip_applied: Bool,
) -> List<Int> {
  require start <= end <= original.size
  claim result == original[..start] + insert + original[end..]

  hunk = Hunk.from_edit(original, start, end, insert, context, budget, removal_budget)
  fuzzypatch.apply(original, [hunk], distance, (a, b) => a == b, skip_applied).items
}

pub data Settings {
  context: Size,
  budget: Size,
  removal_budget: Size?,
  gap: Size,
  growth: Growth?,
  distance: Size,
  skip_applied: Bool,
}

// Making a patch is proved for any relation too, and for any set of separators.
pub fn round_trip_with_any_relation(
  original: [Int],
  revised: [Int],
  relation: Set<(Int, Int)>,
  separators: Set<Int>,
  settings: Settings,
) -> Patched<Int> {
  round_trip(
    original,
    revised,
    (a, b) => relation.has((a, b)),
    element => separators.has(element),
    settings,
  )
}

pub fn round_trip_of_lines(
  original: [Text],
  revised: [Text],
  relation: Set<(Text, Text)>,
  separators: Set<Text>,
  settings: Settings,
) -> Patched<Text> {
  round_trip(
    original,
    revised,
    (a, b) => relation.has((a, b)),
    element => separators.has(element),
    settings,
  )
}

// A patch that's applied to its original gives the revision, so long as each element equals itself.
fn round_trip<T: Copy>(
  original: [T],
  revised: [T],
  equal: pure fn(T, T) -> Bool,
  is_separator: pure fn(T) -> Bool,
  settings: Settings,
) -> Patched<T> {
  claim if every element in original { equal(element, element) } {
    is_like(result.items, revised, equal) and every outcome in result.outcomes {
      outcome is :applied(place) and place.offset == 0 and place.errors == 0
    }
  }

  Settings { context, budget, removal_budget, gap, growth, distance, skip_applied } = settings
  hunks = fuzzypatch.make_patch(
    original, revised, equal, context, budget, removal_budget, is_separator, gap, growth,
  )
  patched = fuzzypatch.apply(original, hunks, distance, equal, skip_applied)
  prove if every element in original { equal(element, element) } {
    is_like(patched.items, revised, equal)
  } by {
    unmoved_hunks_give_the_revision(
      hunks, patched.outcomes, patched.order, hunks.size, original.size, revised.size, original,
      revised, equal,
    )
  }

  patched
}

// Each item is the revision's own, or is equal to it.
spec fn is_like<T>(items: [T], revised: [T], equal: pure fn(T, T) -> Bool) -> Bool {
  items.size == revised.size
    and every i, item in items { identical(item, revised[i]) or equal(item, revised[i]) }
}

// The first `count` hunks are the ones in the order.
proof fn unmoved_hunks_give_the_revision<T>(
  hunks: [Hunk<T>],
  outcomes: [Outcome],
  order: [Size],
  count: Int,
  old_size: Int,
  new_size: Int,
  original: [T],
  revised: [T],
  equal: pure fn(T, T) -> Bool,
) {
  require 0 <= count <= hunks.size == outcomes.size
  require every i, outcome in outcomes { is_unmoved(outcome, hunks[i]) }
  require (every index in order { index < count }) and every index in 0..count { order.has(index) }
  require every i in 0..order.size {
    every j in 0..i { order[j] < order[i] }
  }

  require turns_into(hunks[..count], old_size, new_size, original, revised, equal)
  decreases count
  claim 0 <= new_size <= revised.size
  claim is_like(spliced(original, hunks, outcomes, order, old_size), revised[..new_size], equal)

  hunk = hunks.get(count - 1) else return
  new_start = new_size - (old_size - hunk.end()) - hunk.insert.size
  unmoved_hunks_give_the_revision(
    hunks,
    outcomes,
    order[..order.size - 1],
    count - 1,
    hunk.position,
    new_start,
    original,
    revised,
    equal,
  )
}
