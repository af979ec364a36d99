// Finds the edits between two versions, and makes hunks of them.

part of fuzzypatch

// These edits are counted in units.
fn find_edits<T>(versions: Versions<T>, equal: pure fn(T, T) -> Bool) -> List<Edit> {
  claim never panics except ["deep recursion"]
  claim terminates
  claim are_the_best_edits(result, versions, equal)

  script.moved_late(fewest.find_edits(versions, equal), versions, equal)
}

// Returns the edit that each hunk makes, counted in elements.
fn edits_for_hunks<T>(
  versions: Versions<T>,
  gap: Size,
  equal: pure fn(T, T) -> Bool,
) -> List<Edit> {
  claim never panics except ["deep recursion"]
  claim terminates
  claim script.is_patch(result, versions.original.items, versions.revised.items, equal)

  found = find_edits(versions, equal)
  apart = found.map(change => change.in_elements(versions))
  proof script.a_script_makes_a_patch(found, apart, versions, equal)
  edits = script.joined(apart, gap)
  proof script.joining_keeps_a_patch(
    edits, apart, gap, versions.original.items, versions.revised.items, equal,
  )
  edits
}

fn context_for<T>(
  change: Edit,
  original: [T],
  context: Size,
  growth: Growth?,
  equal: pure fn(T, T) -> Bool,
) -> Size {
  proved require change.old_start <= change.old_end <= original.size
  claim never panics
  claim terminates
  claim is_grown(result, change.old_start, change.old_end, original, context, growth, equal)

  Growth { largest_context, distance } = growth else return context
  if largest_context <= context { return context }

  // The right place may drift by the distance one way, while the search goes as far the other.
  rivals.context_size(
    original,
    change.old_start,
    change.old_end,
    context,
    largest_context,
    2 * distance,
    equal,
  )
}

fn hunk_for<T: Copy>(
  change: Edit,
  original: [T],
  revised: [T],
  context: Size,
  budget: Size,
  removal_budget: Size?,
) -> Hunk<T> {
  insert = revised[change.new_start..change.new_end]
  var hunk = Hunk.from_edit(
    original, change.old_start, change.old_end, insert, context, budget, removal_budget,
  )

  // With more errors than this, a short hunk would match just anywhere.
  hunk.budget = min(budget, (hunk.before.size + hunk.remove.size + hunk.after.size) / 2)
  hunk
}

// The claims on `make_patch` are written in terms of these definitions, which are never compiled.

// The edits turn the original's units into the revision's, and no way changes fewer. Something is
// kept between them, and any that only inserts or only removes is as late as it can go.
spec fn are_the_best_edits<T>(
  edits: [Edit],
  versions: Versions<T>,
  equal: pure fn(T, T) -> Bool,
) -> Bool {
  script.is_script(edits, versions, equal)
    and script.changed(edits) == script.fewest_changes(versions, equal)
    and script.are_further_apart_than(edits, 0)
    and every change in edits { change.is_late(versions, equal) }
}

// This is the smallest size from `context` up at which original[start..end] has no rival, or else
// the largest that's allowed.
pub spec fn is_grown<T>(
  size: Int,
  start: Int,
  end: Int,
  original: [T],
  context: Size,
  growth: Growth?,
  equal: pure fn(T, T) -> Bool,
) -> Bool {
  Growth { largest_context, distance } = growth else return size == context
  largest = max(largest_context, context)
  context <= size <= largest
    and (size == largest or not rivals.has_rival(original, start, end, size, 2 * distance, equal))
    and every smaller in context..size {
      rivals.has_rival(original, start, end, smaller, 2 * distance, equal)
    }
}
