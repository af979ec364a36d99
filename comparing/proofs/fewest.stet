// Why a region can always be split at its middle change.

part of fewest

// The region is inside the versions, and there's a way to keep this many of its units.
spec fn can_keep<T>(
  region: Edit,
  kept: Int,
  versions: Versions<T>,
  equal: pure fn(T, T) -> Bool,
) -> Bool {
  region.is_inside(versions.original.count(), versions.revised.count())
    and 0
      <= kept
      <= most_kept(
        region.old_start, region.new_start, region.old_end, region.new_end, versions, equal,
      )
}

// The middle changes one unit, and the two sides of it can keep as many as the region is meant to.
spec fn is_split<T>(
  region: Edit,
  kept: Int,
  middle: Edit,
  kept_before: Int,
  versions: Versions<T>,
  equal: pure fn(T, T) -> Bool,
) -> Bool {
  before = Edit { ..region, old_end: middle.old_start, new_end: middle.new_start }
  after = Edit { ..region, old_start: middle.old_end, new_start: middle.new_end }
  middle.is_inside(region.old_end, region.new_end)
    and middle.removed() + middle.inserted() == 1
    and can_keep(before, kept_before, versions, equal)
    and can_keep(after, kept - kept_before, versions, equal)
}

proof fn the_rows_meet<T>(
  region: Edit,
  kept: Int,
  half: Int,
  forward: View,
  backward: View,
  before: [Size],
  after: [Size],
  versions: Versions<T>,
  equal: pure fn(T, T) -> Bool,
) {
  spec is_swapped = region.inserted() > region.removed()
  spec changes = max(region.removed(), region.inserted()) - kept
  spec others = min(region.removed(), region.inserted()) - kept

  require can_keep(region, kept, versions, equal) and 0 <= half < changes
  require forward
    == View { x: region.old_start, y: region.new_start, is_backward: false, is_swapped }
  require backward == View { x: region.old_end, y: region.new_end, is_backward: true, is_swapped }
  require before.size == others + 1 and forward.is_row(before, half, kept, versions, equal)
  require after.size == others + 1
    and backward.is_row(after, changes - 1 - half, kept, versions, equal)

  claim any column in 0..=others { before[column] + after[others - column] >= kept }

  way = crossing(
    region.old_start, region.new_start, region.old_end, region.new_end, kept, half, is_swapped,
    versions, equal,
  )
  rest = others - way.column
  fewer_can_be_kept(forward, before[way.column] + 1, way.kept, half, way.column, versions, equal)
  fewer_can_be_kept(
    backward,
    after[rest] + 1,
    kept - way.kept,
    changes - 1 - half,
    rest,
    versions,
    equal,
  )

  // Each row reaches at least as far as that way does, so they meet in its column.
  prove before[way.column] + after[rest] >= kept
}

// How many changes to the second version, and how many kept units, come before some change.
spec data Crossing { column: Int, kept: Int }

// Follows a way that keeps `kept` units, back to the change that has `half` of its kind before it.
spec fn crossing<T>(
  x0: Int,
  y0: Int,
  x1: Int,
  y1: Int,
  kept: Int,
  half: Int,
  is_swapped: Bool,
  versions: Versions<T>,
  equal: pure fn(T, T) -> Bool,
) -> Crossing {
  decreases max(x1 - x0, 0) + max(y1 - y0, 0)

  claim {
    (first, second) = if is_swapped { (y1 - y0, x1 - x0) } else { (x1 - x0, y1 - y0) }
    x = x0 + result.kept + if is_swapped { result.column } else { half }
    y = y0 + result.kept + if is_swapped { half } else { result.column }
    if 0 <= kept <= most_kept(x0, y0, x1, y1, versions, equal)
        and 0 <= half < first - kept
        and 0 <= second {
      0 <= result.column <= second - kept
        and 0 <= result.kept <= kept
        and most_kept(x0, y0, x, y, versions, equal) >= result.kept
        and most_kept(x + Int(not is_swapped), y + Int(is_swapped), x1, y1, versions, equal)
          >= kept - result.kept
    }
  }

  (first, second) = if is_swapped { (y1 - y0, x1 - x0) } else { (x1 - x0, y1 - y0) }
  (dx, dy) = if is_swapped { (0, 1) } else { (1, 0) }
  if kept <= 0 or x1 <= x0 or y1 <= y0 { return Crossing { column: 0, kept: 0 } }
  if most_kept(x0, y0, x1 - dy, y1 - dx, versions, equal) >= kept {
    crossing(x0, y0, x1 - dy, y1 - dx, kept, half, is_swapped, versions, equal)
  } else if most_kept(x0, y0, x1 - dx, y1 - dy, versions, equal) < kept {
    crossing(x0, y0, x1 - 1, y1 - 1, kept - 1, half, is_swapped, versions, equal)
  } else if half < first - kept - 1 {
    crossing(x0, y0, x1 - dx, y1 - dy, kept, half, is_swapped, versions, equal)
  } else {
    Crossing { column: second - kept, kept }
  }
}

proof fn all_are_kept<T>(
  x: Int,
  y: Int,
  size: Int,
  versions: Versions<T>,
  equal: pure fn(T, T) -> Bool,
) {
  require 0 <= size <= most_kept(x, y, x + size, y + size, versions, equal)
  decreases size
  claim is_kept(x, y, x + size, y + size, versions, equal)

  if size > 0 { all_are_kept(x, y, size - 1, versions, equal) }
}
