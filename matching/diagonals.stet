// Finds the same matches as Bitap, by following the diagonals of the table of edit distances
// (Landau and Vishkin). It's for the long patterns on which Bitap is slow.
//
// Diagonal d pairs pattern[i] with target[d + i], so it's where the pattern lies if it starts at d.
// For each diagonal there's one number: how many of the pattern's first elements are left over when
// its end has been matched as far back as the errors so far allow. Each pass allows one more error,
// and the pattern matches at d once none is left over.
//
// A diagonal's number only falls, so its comparisons add up to the pattern's length and one for
// each pass. The diagonals are just those of the starts, and `limit` more on each side.

part proofs/diagonals

import ./distance { fewest_errors, fewest_from_the_front }

// The starts are taken in batches, so that memory doesn't grow with the window. A batch is wide
// enough that the diagonals on each side of it add little.
fn batch_size(limit: Size) -> Int { 4096 + 8 * limit }

// Calls `visit` for each start in `first..=last`, from the last to the first, at which the pattern
// matches with at most `limit` errors. It's given the start and the fewest errors of a match there.
pub fn each_match<T>(
  target: [T],
  pattern: [T],
  first: Size,
  last: Size,
  limit: Size,
  equal: pure fn(T, T) -> Bool,
  visit: fn(Int, Size),
) {
  require first <= last <= target.size and limit <= pattern.size

  // The batch has the errors of the starts from `batch_first` on.
  var batch = List<Size>(), batch_first = last + 1
  for start in reverse first..=last {
    invariant first <= batch_first <= start + 1 <= batch_first + batch.size
    invariant batch_first + batch.size <= last + 1
    invariant are_errors(batch, target, pattern, batch_first, limit, equal)

    if start < batch_first {
      batch_first = max(start + 1 - batch_size(limit), first)
      batch = count_errors(target, pattern, batch_first, start, limit, equal)
    }

    errors = batch[start - batch_first]
    if errors <= limit { visit(start, errors) }
  }
}

// Returns the fewest errors at each start in `first..=last`, or limit + 1 if that's less.
fn count_errors<T>(
  target: [T],
  pattern: [T],
  first: Size,
  last: Size,
  limit: Size,
  equal: pure fn(T, T) -> Bool,
) -> List<Size> {
  proved require first <= last <= target.size and limit <= pattern.size
  claim never panics
  claim terminates
  claim result.size == last - first + 1 and are_errors(result, target, pattern, first, limit, equal)

  // Before the first pass, not even the pattern's empty end has been matched.
  var counts = List<Size>.filled(last - first + 1, 0)
  var left_over = List<Size>.filled(counts.size + 2 * (limit + 1), pattern.size + 1)
  for errors in 0..limit + 1 {
    invariant left_over.size == counts.size + 2 * (limit + 1 - errors)
    invariant are_errors(counts, target, pattern, first, errors - 1, equal)

    // Each diagonal that can still reach a start is right for one error fewer.
    invariant are_left_over(
      left_over,
      first - (limit + 1 - errors),
      errors - 1,
      target,
      pattern,
      equal,
    )

    margin = limit - errors
    allow_an_error(edit left_over, first - margin, errors, target, pattern, equal)
    proof starts_are_matched(left_over, first, last, margin, errors, target, pattern, equal)
    for i in 0..counts.size { counts[i] += Int(left_over[margin + i] > 0) }
  }

  counts
}

// Works each diagonal out from itself and its two neighbors. The outermost two have only one
// neighbor, so they're dropped, and the list then begins with diagonal `first`. `_errors` is only
// for the proofs.
fn allow_an_error<T>(
  edit left_over: List<Size>,
  first: Int,
  _errors: Size,
  target: [T],
  pattern: [T],
  equal: pure fn(T, T) -> Bool,
) {
  proved require left_over.size >= 2 and -pattern.size <= first <= target.size
  proved require are_left_over(left_over, first - 1, _errors - 1, target, pattern, equal)
  claim never panics
  claim terminates
  claim left_over.size == old left_over.size - 2
  claim are_left_over(left_over, first, _errors, target, pattern, equal)

  size = left_over.size - 2
  for i in 0..size {
    deleted = left_over[i] - 1
    substituted = left_over[i + 1] - 1
    inserted = left_over[i + 2]
    from = max(min(min(deleted, substituted), inserted), 0)
    left = slide(target, pattern, first + i, from, equal)
    proof one_more_error(
      left_over[i],
      left_over[i + 1],
      left_over[i + 2],
      from,
      left,
      first + i,
      _errors,
      target,
      pattern,
      equal,
    )
    left_over[i] = left
  }

  left_over.truncate(size)
}

// Goes back along a diagonal for as long as its elements match, and returns how many are left.
inline fn slide<T>(
  target: [T],
  pattern: [T],
  diagonal: Int,
  from: Size,
  equal: pure fn(T, T) -> Bool,
) -> Size {
  proved require from <= pattern.size and diagonal.abs() <= 1 << 52
  claim never panics
  claim terminates
  claim is_slide(from, result, diagonal, target, pattern, equal)

  var left = from
  while left > 0
      and target.get(diagonal + left - 1) is some(found)
      and equal(pattern[left - 1], found) {
    left -= 1
  }

  left
}
