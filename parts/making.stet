// Finds the edits between two versions, and makes hunks of them.

part of fuzzypatch

// These edits are counted in elements.
fn find_edits<T>(versions: Versions<T>, equal: pure fn(T, T) -> Bool) -> List<Edit> {
  edits = script.moved_late(fewest.find_edits(versions, equal), versions, equal)
  edits.map(change => change.in_elements(versions))
}

fn context_for<T>(
  change: Edit,
  original: [T],
  context: Size,
  growth: Growth?,
  equal: pure fn(T, T) -> Bool,
) -> Size {
  Growth { largest_context, distance } = growth else return context
  if largest_context <= context { return context }

  // The right place may drift by the distance one way, while the search goes as far the other.
  rivals.context_size(
    original,
    change.old_start,
    change.old_end,
    context,
    largest_context,
    2 * distance,
    equal,
  )
}

fn hunk_for<T: Copy>(
  change: Edit,
  original: [T],
  revised: [T],
  context: Size,
  budget: Size,
  removal_budget: Size?,
) -> Hunk<T> {
  insert = revised[change.new_start..change.new_end]
  var hunk = Hunk.from_edit(
    original, change.old_start, change.old_end, insert, context, budget, removal_budget,
  )

  // With more errors than this, a short hunk would match just anywhere.
  hunk.budget = min(budget, (hunk.before.size + hunk.remove.size + hunk.after.size) / 2)
  hunk
}
