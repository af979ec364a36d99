// Shows that each diagonal's number says just how much of the pattern is within the errors so far.

part of diagonals

// The diagonal pairs pattern[i] with an element of the target that it equals.
spec fn is_pair<T>(
  i: Int,
  diagonal: Int,
  target: [T],
  pattern: [T],
  equal: pure fn(T, T) -> Bool,
) -> Bool {
  0 <= i < pattern.size
    and 0 <= diagonal + i < target.size
    and equal(pattern[i], target[diagonal + i])
}

// The table's cell: the fewest errors of pattern[i..] where it starts on this diagonal. Outside the
// target, nothing matches.
spec fn cell<T>(
  i: Int,
  diagonal: Int,
  target: [T],
  pattern: [T],
  equal: pure fn(T, T) -> Bool,
) -> Int {
  decreases max(pattern.size - i, 0) + max(target.size - diagonal - i, 0)
  claim 0 <= result <= max(pattern.size - i, 0)

  if i >= pattern.size { return 0 }
  if diagonal + i >= target.size { return pattern.size - i }
  paired = cell(i + 1, diagonal, target, pattern, equal)
    + if is_pair(i, diagonal, target, pattern, equal) { 0 } else { 1 }
  deleted = cell(i + 1, diagonal - 1, target, pattern, equal) + 1
  inserted = cell(i, diagonal + 1, target, pattern, equal) + 1
  min(paired, min(deleted, inserted))
}

proof fn cell_is_fewest_errors<T>(
  i: Int,
  diagonal: Int,
  target: [T],
  pattern: [T],
  equal: pure fn(T, T) -> Bool,
) {
  require 0 <= i <= pattern.size and 0 <= diagonal + i <= target.size
  decreases pattern.size - i + target.size - diagonal - i
  claim cell(i, diagonal, target, pattern, equal)
    == fewest_errors(pattern[i..], target[diagonal + i..], equal)

  if i == pattern.size or diagonal + i == target.size { return }
  fewest_from_the_front(pattern[i..], target[diagonal + i..], equal)
  cell_is_fewest_errors(i + 1, diagonal, target, pattern, equal)
  cell_is_fewest_errors(i + 1, diagonal - 1, target, pattern, equal)
  cell_is_fewest_errors(i, diagonal + 1, target, pattern, equal)
}

// The diagonal's cells from `left` on are within the errors, and no others are.
spec fn is_left_over<T>(
  left: Int,
  diagonal: Int,
  errors: Int,
  target: [T],
  pattern: [T],
  equal: pure fn(T, T) -> Bool,
) -> Bool {
  0 <= left <= pattern.size + 1 and every i in 0..=pattern.size {
    (cell(i, diagonal, target, pattern, equal) <= errors) == (i >= left)
  }
}

spec fn are_left_over<T>(
  left_over: [Size],
  first: Int,
  errors: Int,
  target: [T],
  pattern: [T],
  equal: pure fn(T, T) -> Bool,
) -> Bool {
  every i, left in left_over {
    is_left_over(left, first + i, errors, target, pattern, equal)
  }
}

// Each count is the fewest errors at its start, or limit + 1 if that's less.
spec fn are_errors<T>(
  counts: [Size],
  target: [T],
  pattern: [T],
  first: Int,
  limit: Int,
  equal: pure fn(T, T) -> Bool,
) -> Bool {
  every i, count in counts {
    0 <= first + i <= target.size
      and count == min(fewest_errors(pattern, target[first + i..], equal), limit + 1)
  }
}

// The diagonal's elements match from `left` to `from`, and the one before them doesn't.
spec fn is_slide<T>(
  from: Int,
  left: Int,
  diagonal: Int,
  target: [T],
  pattern: [T],
  equal: pure fn(T, T) -> Bool,
) -> Bool {
  0 <= left <= from
    and (every i in left..from { is_pair(i, diagonal, target, pattern, equal) })
    and not is_pair(left - 1, diagonal, target, pattern, equal)
}

proof fn one_more_error<T>(
  below: Int,
  same: Int,
  above: Int,
  from: Int,
  left: Int,
  diagonal: Int,
  errors: Int,
  target: [T],
  pattern: [T],
  equal: pure fn(T, T) -> Bool,
) {
  require errors >= 0 and from == max(min(min(below, same) - 1, above), 0)
  require is_left_over(below, diagonal - 1, errors - 1, target, pattern, equal)
  require is_left_over(same, diagonal, errors - 1, target, pattern, equal)
  require is_left_over(above, diagonal + 1, errors - 1, target, pattern, equal)
  require is_slide(from, left, diagonal, target, pattern, equal)
  claim is_left_over(left, diagonal, errors, target, pattern, equal)

  prove every i in 0..=pattern.size {
    (cell(i, diagonal, target, pattern, equal) <= errors) == (i >= left)
  } by {
    cell_has_one_more_error(
      i, below, same, above, from, left, diagonal, errors, target, pattern, equal,
    )
  }
}

proof fn cell_has_one_more_error<T>(
  i: Int,
  below: Int,
  same: Int,
  above: Int,
  from: Int,
  left: Int,
  diagonal: Int,
  errors: Int,
  target: [T],
  pattern: [T],
  equal: pure fn(T, T) -> Bool,
) {
  require 0 <= i <= pattern.size
  require errors >= 0 and from == max(min(min(below, same) - 1, above), 0)
  require is_left_over(below, diagonal - 1, errors - 1, target, pattern, equal)
  require is_left_over(same, diagonal, errors - 1, target, pattern, equal)
  require is_left_over(above, diagonal + 1, errors - 1, target, pattern, equal)
  require is_slide(from, left, diagonal, target, pattern, equal)
  decreases pattern.size - i
  claim (cell(i, diagonal, target, pattern, equal) <= errors) == (i >= left)

  if i == pattern.size { return }
  cell_has_one_more_error(
    i + 1,
    below,
    same,
    above,
    from,
    left,
    diagonal,
    errors,
    target,
    pattern,
    equal,
  )
}

// A start is within the errors just when nothing on its diagonal is left over.
proof fn starts_are_matched<T>(
  left_over: [Size],
  first: Int,
  last: Int,
  margin: Int,
  errors: Int,
  target: [T],
  pattern: [T],
  equal: pure fn(T, T) -> Bool,
) {
  require 0 <= first <= last <= target.size and 0 <= margin < left_over.size - (last - first)
  require are_left_over(left_over, first - margin, errors, target, pattern, equal)
  claim every i in 0..=last - first {
    (left_over[margin + i] == 0) == (fewest_errors(pattern, target[first + i..], equal) <= errors)
  } by {
    cell_is_fewest_errors(0, first + i, target, pattern, equal)
  }
}
