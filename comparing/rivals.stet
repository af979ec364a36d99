// Finds how much context tells an edit's place from the like places near it.
//
// A rival is another exact match of the edit's context and removal, `shift` elements later in the
// original. More context can only rule a rival out, so each shift needs looking at just once.

// Returns the smallest context size in `least..=largest` at which original[start..end] has no rival
// within `radius`, or else the largest.
pub fn context_size<T>(
  original: [T],
  start: Size,
  end: Size,
  least: Size,
  largest: Size,
  radius: Int,
  equal: pure fn(T, T) -> Bool,
) -> Size {
  // The nearest go first, since in repetitive data the context that rules them out does the rest.
  var size = least
  for away in 1..min(radius, original.size) + 1 {
    if size >= largest { break }
    size = outgrown(original, start, end, size, largest, -away, equal)
    size = outgrown(original, start, end, size, largest, away, equal)
  }

  size
}

// The same, for a single shift.
fn outgrown<T>(
  original: [T],
  start: Size,
  end: Size,
  least: Size,
  largest: Size,
  shift: Int,
  equal: pure fn(T, T) -> Bool,
) -> Size {
  first = max(start - least, 0)
  last = min(end + least, original.size)
  if not is_repeated(original, first, last, shift, equal) { return least }

  for size in least + 1..largest {
    if is_broken_at(original, start - size, shift, equal)
        or is_broken_at(original, end + size - 1, shift, equal) {
      return size
    }
  }

  largest
}

// This works inward from both ends, since a long removal from a run only differs at its edges.
fn is_repeated<T>(
  original: [T],
  start: Size,
  end: Size,
  shift: Int,
  equal: pure fn(T, T) -> Bool,
) -> Bool {
  if start + shift < 0 or end + shift > original.size { return false }

  var low = start, high = end
  while low < high {
    high -= 1
    if not equal(original[low], original[low + shift])
        or not equal(original[high], original[high + shift]) {
      return false
    }

    low += 1
  }

  true
}

// The original has an element here, and no match for it at the shift.
fn is_broken_at<T>(original: [T], at: Int, shift: Int, equal: pure fn(T, T) -> Bool) -> Bool {
  element = original.get(at) else return false
  found = original.get(at + shift) else return true
  not equal(element, found)
}
