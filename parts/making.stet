// Finds the edits between two versions, and makes hunks of them.

part of fuzzypatch

// Returns the fewest edits, each as late as it can go. They're counted in units.
fn best_edits<T>(versions: Versions<T>, equal: pure fn(T, T) -> Bool) -> List<Edit> {
  claim never panics except ["deep recursion"]
  claim terminates
  claim are_the_best_edits(result, versions, equal)

  script.moved_late(fewest.find_edits(versions, equal), versions, equal)
}

// Returns the edit that each hunk makes, counted in elements.
fn edits_for_hunks<T>(
  versions: Versions<T>,
  gap: Size,
  equal: pure fn(T, T) -> Bool,
) -> List<Edit> {
  claim never panics except ["deep recursion"]
  claim terminates
  claim script.is_patch(result, versions.original.items, versions.revised.items, equal)
  claim every change in result { change.is_of_whole_units(versions) }

  // They're the best edits, joined just where they're within the gap.
  claim {
    best = best_edits(versions, equal)
    are_the_best_edits(best, versions, equal)
      and script.is_joining(
        result,
        best.map(change => change.in_elements(versions)),
        best.size,
        gap,
      )
  }

  found = best_edits(versions, equal)
  apart = found.map(change => change.in_elements(versions))
  proof script.a_script_makes_a_patch(found, apart, versions, equal)
  edits = script.joined(apart, gap)
  proof script.joining_keeps_a_patch(
    edits, apart, gap, versions.original.items, versions.revised.items, equal,
  )
  proof script.joining_keeps_units_whole(edits, apart, gap, versions)
  edits
}

// Returns how many elements of context the edit gets on each side.
fn context_for<T>(
  change: Edit,
  original: [T],
  revised: [T],
  context: Size,
  growth: Growth?,
  equal: pure fn(T, T) -> Bool,
) -> Size {
  proved require change.is_inside(original.size, revised.size)
  claim never panics
  claim terminates

  Growth { largest_context, distance } = growth else return context
  site = Site<T> {
    original,
    start: change.old_start,
    end: change.old_end,
    insert: revised[change.new_start..change.new_end],
    // The right place may drift by the distance one way, while the search goes as far the other.
    radius: 2 * distance,
  }

  site.grown_context(context, max(largest_context, context), equal)
}

fn hunk_for<T: Copy>(
  change: Edit,
  original: [T],
  revised: [T],
  context: Size,
  budget: Size,
  removal_budget: Size?,
) -> Hunk<T> {
  proved require change.is_inside(original.size, revised.size)
  claim never panics
  claim makes(result, change, original, revised) and has_context(result, original, context)
  claim result.budget == min(budget, result.pattern().size / 2)
  claim result.removal_budget == removal_budget

  insert = revised[change.new_start..change.new_end]
  var hunk = Hunk.from_edit(
    original, change.old_start, change.old_end, insert, context, budget, removal_budget,
  )

  // With more errors than this, a short hunk would match just anywhere.
  hunk.budget = min(budget, (hunk.before.size + hunk.remove.size + hunk.after.size) / 2)
  hunk
}

// The claims on `make_patch` are written in terms of these definitions, which are never compiled.

// The edits turn the original's units into the revision's, and no way changes fewer. Something is
// kept between them, and any that only inserts or only removes is as late as it can go.
spec fn are_the_best_edits<T>(
  edits: [Edit],
  versions: Versions<T>,
  equal: pure fn(T, T) -> Bool,
) -> Bool {
  script.is_script(edits, versions, equal)
    and script.changed(edits) == script.fewest_changes(versions, equal)
    and script.are_further_apart_than(edits, 0)
    and every change in edits { change.is_late(versions, equal) }
}

// The hunks turn original[..old_size] into revised[..new_size]. Each inserts just what the revision
// has there, and the elements that they keep are equal to the revision's.
pub spec fn turns_into<T>(
  hunks: [Hunk<T>],
  old_size: Int,
  new_size: Int,
  original: [T],
  revised: [T],
  equal: pure fn(T, T) -> Bool,
) -> Bool {
  decreases hunks.size

  hunk = hunks.last() else return are_alike(0, old_size, 0, new_size, original, revised, equal)
  new_end = new_size - (old_size - hunk.end())
  new_start = new_end - hunk.insert.size
  are_alike(hunk.end(), old_size, new_end, new_size, original, revised, equal)
    and 0 <= new_start
    and identical(hunk.insert[..], revised[new_start..new_end])
    and turns_into(hunks[..hunks.size - 1], hunk.position, new_start, original, revised, equal)
}

spec fn makes<T>(hunk: Hunk<T>, change: Edit, original: [T], revised: [T]) -> Bool {
  change.is_inside(original.size, revised.size)
    and hunk.position == change.old_start
    and identical(hunk.remove[..], original[change.old_start..change.old_end])
    and identical(hunk.insert[..], revised[change.new_start..change.new_end])
}

spec fn splits_no_word<T>(
  change: Edit,
  original: [T],
  revised: [T],
  is_separator: pure fn(T) -> Bool,
) -> Bool {
  is_between_units(change.old_start, original, is_separator)
    and is_between_units(change.old_end, original, is_separator)
    and is_between_units(change.new_start, revised, is_separator)
    and is_between_units(change.new_end, revised, is_separator)
}

// The hunk has this many of the original's elements on each side, or as many as there are.
pub spec fn has_context<T>(hunk: Hunk<T>, original: [T], size: Int) -> Bool {
  0 <= size
    and hunk.end() <= original.size
    and identical(hunk.before[..], original[max(hunk.position - size, 0)..hunk.position])
    and identical(hunk.after[..], original[hunk.end()..min(hunk.end() + size, original.size)])
}

// The hunk has the context that was asked for, or just as much more as growth calls for.
pub spec fn has_its_context<T>(
  hunk: Hunk<T>,
  original: [T],
  context: Size,
  growth: Growth?,
  equal: pure fn(T, T) -> Bool,
) -> Bool {
  Growth { largest_context, distance } = growth else return has_context(hunk, original, context)
  if hunk.end() > original.size { return false }

  site = Site<T> {
    original,
    start: hunk.position,
    end: hunk.end(),
    insert: hunk.insert,
    radius: 2 * distance,
  }

  any size: Size {
    site.is_grown(size, context, max(largest_context, context), equal)
      and has_context(hunk, original, size)
  }
}
