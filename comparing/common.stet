// Defines how many units two versions have in common. This is only for claims, and is never
// compiled.

part proofs/common

import ./units { Versions }

// The most units that can be kept in turning x0..x1 of the original into y0..y1 of the revision.
pub spec fn most_kept<T>(
  x0: Int,
  y0: Int,
  x1: Int,
  y1: Int,
  versions: Versions<T>,
  equal: pure fn(T, T) -> Bool,
) -> Int {
  decreases max(x1 - x0, 0) + max(y1 - y0, 0)
  claim 0 <= result <= max(min(x1 - x0, y1 - y0), 0)

  if x1 <= x0 or y1 <= y0 { return 0 }
  paired = most_kept(x0, y0, x1 - 1, y1 - 1, versions, equal)
    + if versions.are_equal(x1 - 1, y1 - 1, equal) { 1 } else { 0 }
  removed = most_kept(x0, y0, x1 - 1, y1, versions, equal)
  inserted = most_kept(x0, y0, x1, y1 - 1, versions, equal)
  max(paired, max(removed, inserted))
}
