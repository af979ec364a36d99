// Why each number in the table follows from its two neighbors.

part of frontier

// The definition's rule holds in every view.
proof fn one_step<T>(
  view: View,
  first: Int,
  second: Int,
  versions: Versions<T>,
  equal: pure fn(T, T) -> Bool,
) {
  require 0 <= first and 0 <= second
  claim view.common(first + 1, second + 1, versions, equal) == max(
    view.common(first, second, versions, equal)
      + if view.are_equal(first, second, versions, equal) { 1 } else { 0 },
    max(
      view.common(first, second + 1, versions, equal),
      view.common(first + 1, second, versions, equal),
    ),
  )

  (dx, dy) = if view.is_swapped { (second, first) } else { (first, second) }
  kept_from_the_front(view.x - 1 - dx, view.y - 1 - dy, view.x, view.y, versions, equal)
}

proof fn a_unit_adds_at_most_one<T>(
  view: View,
  first: Int,
  second: Int,
  versions: Versions<T>,
  equal: pure fn(T, T) -> Bool,
) {
  require 0 <= first and 0 <= second
  decreases first + second

  spec most = view.common(first, second, versions, equal) + 1
  claim view.common(first + 1, second, versions, equal) <= most
    and view.common(first, second + 1, versions, equal) <= most

  if first > 0 and second > 0 { one_step(view, first - 1, second - 1, versions, equal) }
  if second > 0 {
    one_step(view, first, second - 1, versions, equal)
    a_unit_adds_at_most_one(view, first, second - 1, versions, equal)
  }

  if first > 0 {
    one_step(view, first - 1, second, versions, equal)
    a_unit_adds_at_most_one(view, first - 1, second, versions, equal)
  }
}

pub proof fn fewer_can_be_kept<T>(
  view: View,
  fewer: Int,
  more: Int,
  changes: Int,
  column: Int,
  versions: Versions<T>,
  equal: pure fn(T, T) -> Bool,
) {
  require 0 <= fewer and -1 <= changes and -1 <= column
  decreases max(more - fewer, 0)
  claim if fewer <= more and view.can_keep(more, changes, column, versions, equal) {
    view.can_keep(fewer, changes, column, versions, equal)
  }

  if fewer < more and 0 <= changes and 0 <= column {
    one_step(view, changes + more - 1, column + more - 1, versions, equal)
    a_unit_adds_at_most_one(view, changes + more - 1, column + more - 1, versions, equal)
    fewer_can_be_kept(view, fewer, more - 1, changes, column, versions, equal)
  }
}

proof fn more_changes_keep_no_less<T>(
  view: View,
  left: Int,
  above: Int,
  changes: Int,
  column: Int,
  limit: Int,
  versions: Versions<T>,
  equal: pure fn(T, T) -> Bool,
) {
  require 0 <= left and 0 <= above and 0 <= changes and 0 <= column
  require view.is_furthest(left, changes, column - 1, limit, versions, equal)
  require view.is_furthest(above, changes - 1, column, limit, versions, equal)
  claim view.can_keep(max(left, above), changes, column, versions, equal)

  kept = max(left, above)
  if kept > 0 {
    one_step(view, changes + kept - 1, column + kept - 1, versions, equal)
  }
}

// To keep more, the last step would have to be a change, and neither neighbor got that far.
proof fn a_mismatch_is_the_furthest<T>(
  view: View,
  kept: Int,
  left: Int,
  above: Int,
  changes: Int,
  column: Int,
  limit: Int,
  versions: Versions<T>,
  equal: pure fn(T, T) -> Bool,
) {
  require 0 <= left <= kept and 0 <= above <= kept and 0 <= changes and 0 <= column
  require view.is_furthest(left, changes, column - 1, limit, versions, equal)
  require view.is_furthest(above, changes - 1, column, limit, versions, equal)
  require view.can_keep(kept, changes, column, versions, equal)
  require kept >= limit or not view.are_equal(changes + kept, column + kept, versions, equal)
  claim view.is_furthest(kept, changes, column, limit, versions, equal)

  one_step(view, changes + kept, column + kept, versions, equal)
  if column + kept > 0 {
    one_step(view, changes + kept, column + kept - 1, versions, equal)
  }

  fewer_can_be_kept(view, left + 1, kept + 1, changes, column - 1, versions, equal)
  fewer_can_be_kept(view, above + 1, kept + 1, changes - 1, column, versions, equal)
}
