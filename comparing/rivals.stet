// Finds how much context tells an edit's place from the like places near it.
//
// A rival is another exact match of the edit's context and removal, `shift` elements later in the
// original. More context can only rule a rival out, so each shift needs looking at just once.

part of growing

// Returns the smallest context size in `least..=largest` that has no rival, if there's one.
fn Site.smallest_without_rival(
  self,
  least: Size,
  largest: Size,
  equal: pure fn(T, T) -> Bool,
) -> Size? {
  proved require @is_valid() and least <= largest
  claim never panics
  claim terminates
  claim if result is some(size) { least <= size <= largest and not @has_rival(size, equal) }
  claim every size in least..(result else largest + 1) { @has_rival(size, equal) }

  // The nearest go first, since in repetitive data the context that rules them out does the rest.
  var size = least
  for away in 1..min(@radius, @original.size) + 1 {
    invariant least <= size <= largest
    invariant every smaller in least..size { @has_rival(smaller, equal) }
    invariant every shift in 1 - away..away { shift == 0 or not @recurs_at(shift, size, equal) }

    size = try @smallest_without_rival_at(-away, size, largest, equal)
    size = try @smallest_without_rival_at(away, size, largest, equal)
  }

  size
}

// The same, for a single shift.
fn Site.smallest_without_rival_at(
  self,
  shift: Int,
  least: Size,
  largest: Size,
  equal: pure fn(T, T) -> Bool,
) -> Size? {
  proved require @is_valid() and least <= largest and shift.abs() <= @original.size
  claim never panics
  claim if result is some(size) {
    least <= size <= largest and not @recurs_at(shift, size, equal)
  }

  claim every size in least..(result else largest + 1) { @recurs_at(shift, size, equal) }

  first = max(@start - least, 0)
  last = min(@end + least, @original.size)
  if not is_repeated(@original, first, last, shift, equal) { return least }

  for size in least + 1..largest + 1 {
    invariant @recurs_at(shift, size - 1, equal)

    if is_broken_at(@original, @start - size, shift, equal)
        or is_broken_at(@original, @end + size - 1, shift, equal) {
      return size
    }
  }

  none
}

// This works inward from both ends, since a long removal from a run only differs at its edges.
fn is_repeated<T>(
  original: [T],
  start: Size,
  end: Size,
  shift: Int,
  equal: pure fn(T, T) -> Bool,
) -> Bool {
  proved require start <= end <= original.size and shift.abs() <= original.size
  claim never panics
  claim terminates
  claim result == has_copy_at(original, start, end, original, shift, equal)

  if start + shift < 0 or end + shift > original.size { return false }

  var low = start, high = end
  while low < high {
    invariant start <= low and high <= end
    invariant every at in start..end {
      low <= at < high or equal(original[at], original[at + shift])
    }

    high -= 1
    if not equal(original[low], original[low + shift])
        or not equal(original[high], original[high + shift]) {
      return false
    }

    low += 1
  }

  true
}

// The original has an element here, and no match for it at the shift.
fn is_broken_at<T>(original: [T], at: Int, shift: Int, equal: pure fn(T, T) -> Bool) -> Bool {
  element = original.get(at) else return false
  found = original.get(at + shift) else return true
  not equal(element, found)
}
