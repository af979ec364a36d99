// Finds a way to turn one version into the other that changes the fewest units.

import ./frontier { View }
import ./units { Versions }

// Returns the most units that any way keeps. The table grows until its corner reaches the end of
// both versions, and only its last row and its last column are stored.
fn count_kept<T>(versions: Versions<T>, equal: pure fn(T, T) -> Bool) -> Size {
  by_removals = View { x: 0, y: 0, is_backward: false, is_swapped: false }
  by_insertions = View { ..by_removals, is_swapped: true }
  (old_count, new_count) = (versions.original.count(), versions.revised.count())

  // No way keeps more than the limit.
  var removed: Size = 0, inserted: Size = 0, limit: Size = min(old_count, new_count)
  var row = by_removals.row(0, 0, limit, versions, equal)
  var column = copy row
  while row[inserted] < limit {
    if old_count - removed >= new_count - inserted {
      removed += 1
      limit = min(limit, old_count - removed)
      by_removals.advance(edit row, removed, limit, versions, equal)
      column.push(row[inserted])
    } else {
      inserted += 1
      by_insertions.advance(edit column, inserted, limit, versions, equal)
      row.push(column[removed])
    }
  }

  limit
}
