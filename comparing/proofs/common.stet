// Facts about the units that two versions have in common.

part of common

// The definition peels off last units, but peeling off first ones gives the same answer.
pub proof fn kept_from_the_front<T>(
  x0: Int,
  y0: Int,
  x1: Int,
  y1: Int,
  versions: Versions<T>,
  equal: pure fn(T, T) -> Bool,
) {
  require x0 < x1 and y0 < y1
  decreases x1 - x0 + y1 - y0
  claim most_kept(x0, y0, x1, y1, versions, equal) == max(
    most_kept(x0 + 1, y0 + 1, x1, y1, versions, equal)
      + if versions.are_equal(x0, y0, equal) { 1 } else { 0 },
    max(
      most_kept(x0 + 1, y0, x1, y1, versions, equal),
      most_kept(x0, y0 + 1, x1, y1, versions, equal),
    ),
  )

  if x0 + 1 < x1 { kept_from_the_front(x0, y0, x1 - 1, y1, versions, equal) }
  if y0 + 1 < y1 { kept_from_the_front(x0, y0, x1, y1 - 1, versions, equal) }
  if x0 + 1 < x1 and y0 + 1 < y1 { kept_from_the_front(x0, y0, x1 - 1, y1 - 1, versions, equal) }
}

pub proof fn more_units_keep_no_less<T>(
  x: Int,
  y: Int,
  x1: Int,
  y1: Int,
  versions: Versions<T>,
  equal: pure fn(T, T) -> Bool,
) {
  require x <= x1 and y <= y1
  decreases x1 - x + y1 - y
  claim most_kept(0, 0, x, y, versions, equal) <= most_kept(0, 0, x1, y1, versions, equal)

  if x < x1 {
    more_units_keep_no_less(x, y, x1 - 1, y1, versions, equal)
  } else if y < y1 {
    more_units_keep_no_less(x, y, x1, y1 - 1, versions, equal)
  }
}
