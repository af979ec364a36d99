// Finds a way to turn one version into the other that changes the fewest units.

part proofs/fewest

import ./common { more_units_keep_no_less, most_kept }
import ./frontier { View, fewer_can_be_kept }
import ./script { Edit, changed, fewest_changes, is_kept, is_script, is_script_until }
import ./units { Versions }

// Returns the edits in order. They may touch each other.
pub fn find_edits<T>(versions: Versions<T>, equal: pure fn(T, T) -> Bool) -> List<Edit> {
  claim never panics except ["deep recursion"]
  claim terminates
  claim is_script(result, versions, equal) and changed(result) == fewest_changes(versions, equal)

  whole = Edit {
    old_start: 0,
    old_end: versions.original.count(),
    new_start: 0,
    new_end: versions.revised.count(),
  }

  var edits = List<Edit>()
  refine(whole, count_kept(versions, equal), edit edits, versions, equal)
  edits
}

// Returns the most units that any way keeps. The table grows until its corner reaches the end of
// both versions, and only its last row and its last column are stored.
fn count_kept<T>(versions: Versions<T>, equal: pure fn(T, T) -> Bool) -> Size {
  spec most = most_kept(0, 0, versions.original.count(), versions.revised.count(), versions, equal)
  claim never panics
  claim terminates
  claim result == most

  by_removals = View { x: 0, y: 0, is_backward: false, is_swapped: false }
  by_insertions = View { ..by_removals, is_swapped: true }
  (old_count, new_count) = (versions.original.count(), versions.revised.count())

  // No way keeps more than the limit.
  var removed: Size = 0, inserted: Size = 0, limit: Size = min(old_count, new_count)
  var row = by_removals.row(0, 0, limit, versions, equal)
  var column = copy row
  while row[inserted] < limit {
    invariant most <= limit == min(old_count - removed, new_count - inserted)
    invariant row.size == inserted + 1 and by_removals.is_row(row, removed, limit, versions, equal)
    invariant column.size == removed + 1
      and by_insertions.is_row(column, inserted, limit, versions, equal)
    decreases old_count - removed + new_count - inserted

    proof fewer_can_be_kept(
      by_removals,
      row[inserted] + 1,
      limit,
      removed,
      inserted,
      versions,
      equal,
    )
    if old_count - removed >= new_count - inserted {
      removed += 1
      limit = min(limit, old_count - removed)
      by_removals.advance(edit row, removed, limit, versions, equal)
      column.push(row[inserted])
    } else {
      inserted += 1
      by_insertions.advance(edit column, inserted, limit, versions, equal)
      row.push(column[removed])
    }
  }

  proof fewer_can_be_kept(by_removals, limit, row[inserted], removed, inserted, versions, equal)
  proof more_units_keep_no_less(
    removed + limit,
    inserted + limit,
    old_count,
    new_count,
    versions,
    equal,
  )
  limit
}

// Adds edits that do the region's job, but keep `kept` of its units. As in Hirschberg's algorithm,
// it finds the middle change and then does each side, so no table is stored.
fn refine<T>(
  region: Edit,
  kept: Size,
  edit edits: List<Edit>,
  versions: Versions<T>,
  equal: pure fn(T, T) -> Bool,
) {
  proved require can_keep(region, kept, versions, equal)
  proved require is_script_until(edits, region.old_start, region.new_start, versions, equal)
  decreases region.removed() + region.inserted()
  claim never panics except ["deep recursion"]
  claim terminates
  claim is_script_until(edits, region.old_end, region.new_end, versions, equal)
  claim changed(edits) == changed(old edits) + region.removed() + region.inserted() - 2 * kept

  if region.removed() == kept and region.inserted() == kept {
    proof all_are_kept(region.old_start, region.new_start, kept, versions, equal)
    return
  }

  if kept == 0 {
    edits.push(region)
    return
  }

  (middle, kept_before) = middle_change(region, kept, versions, equal)
  before = Edit { ..region, old_end: middle.old_start, new_end: middle.new_start }
  after = Edit { ..region, old_start: middle.old_end, new_start: middle.new_end }

  // allow(deep-input): each level halves the removals or the insertions
  refine(before, kept_before, edit edits, versions, equal)
  edits.push(middle)
  refine(after, kept - kept_before, edit edits, versions, equal)
}

// Returns the middle one of the region's removals, or of its insertions if there are more of those,
// and how many units are kept before it.
fn middle_change<T>(
  region: Edit,
  kept: Size,
  versions: Versions<T>,
  equal: pure fn(T, T) -> Bool,
) -> (Edit, Size) {
  proved require can_keep(region, kept, versions, equal)
    and max(region.removed(), region.inserted()) > kept
  claim never panics
  claim terminates
  claim is_split(region, kept, result.0, result.1, versions, equal)

  is_swapped = region.inserted() > region.removed()
  forward = View { x: region.old_start, y: region.new_start, is_backward: false, is_swapped }
  backward = View { x: region.old_end, y: region.new_end, is_backward: true, is_swapped }

  changes = max(region.removed(), region.inserted()) - kept
  others = min(region.removed(), region.inserted()) - kept
  half = changes / 2
  before = forward.row(half, others, kept, versions, equal)
  after = backward.row(changes - 1 - half, others, kept, versions, equal)

  proof the_rows_meet(region, kept, half, forward, backward, before, after, versions, equal)

  // On a tie the change goes early. Then the pieces of a pasted passage run into each other when
  // they're moved later, and don't stay scattered among units that happen to match.
  for column in 0..others + 1 {
    invariant every i in 0..column { before[i] + after[others - i] < kept }

    kept_before = kept - after[others - column]
    if kept_before > before[column] { continue }

    proof fewer_can_be_kept(forward, kept_before, before[column], half, column, versions, equal)
    (removed, inserted) = if is_swapped { (column, half) } else { (half, column) }
    old_start = region.old_start + removed + kept_before
    new_start = region.new_start + inserted + kept_before
    (old_end, new_end) = (old_start + Int(not is_swapped), new_start + Int(is_swapped))
    return (Edit { old_start, old_end, new_start, new_end }, kept_before)
  }

  panic("the region has a way to keep that many units")
}
