// Finds how much context tells an edit's place from the like places near it.
//
// A rival is another exact match of the edit's context and removal, `shift` elements later in the
// original. More context can only rule a rival out, so each shift needs looking at just once.

// Returns the smallest context size in `least..=largest` at which original[start..end] has no rival
// within `radius`, or else the largest.
pub fn context_size<T>(
  original: [T],
  start: Size,
  end: Size,
  least: Size,
  largest: Size,
  radius: Int,
  equal: pure fn(T, T) -> Bool,
) -> Size {
  proved require start <= end <= original.size and least < largest
  claim never panics
  claim terminates
  claim least <= result <= largest
  claim result == largest or not has_rival(original, start, end, result, radius, equal)
  claim every size in least..result { has_rival(original, start, end, size, radius, equal) }

  // The nearest go first, since in repetitive data the context that rules them out does the rest.
  var size = least
  for away in 1..min(radius, original.size) + 1 {
    invariant least <= size <= largest
    invariant every smaller in least..size {
      has_rival(original, start, end, smaller, radius, equal)
    }

    invariant size == largest or every shift in 1 - away..away {
      shift == 0 or not is_match(original, start, end, size, shift, equal)
    }

    if size >= largest { break }
    size = outgrown(original, start, end, size, largest, -away, equal)
    size = outgrown(original, start, end, size, largest, away, equal)
  }

  size
}

// The same, for a single shift.
fn outgrown<T>(
  original: [T],
  start: Size,
  end: Size,
  least: Size,
  largest: Size,
  shift: Int,
  equal: pure fn(T, T) -> Bool,
) -> Size {
  proved require start <= end <= original.size and least <= largest and shift.abs() <= original.size
  claim never panics
  claim least <= result <= largest
  claim result == largest or not is_match(original, start, end, result, shift, equal)
  claim every size in least..result { is_match(original, start, end, size, shift, equal) }

  first = max(start - least, 0)
  last = min(end + least, original.size)
  if not is_repeated(original, first, last, shift, equal) { return least }

  for size in least + 1..largest {
    invariant is_match(original, start, end, size - 1, shift, equal)

    if is_broken_at(original, start - size, shift, equal)
        or is_broken_at(original, end + size - 1, shift, equal) {
      return size
    }
  }

  largest
}

// This works inward from both ends, since a long removal from a run only differs at its edges.
fn is_repeated<T>(
  original: [T],
  start: Size,
  end: Size,
  shift: Int,
  equal: pure fn(T, T) -> Bool,
) -> Bool {
  proved require start <= end <= original.size and shift.abs() <= original.size
  claim never panics
  claim terminates
  claim result == repeats(original, start, end, shift, equal)

  if start + shift < 0 or end + shift > original.size { return false }

  var low = start, high = end
  while low < high {
    invariant start <= low and high <= end
    invariant every at in start..end {
      low <= at < high or equal(original[at], original[at + shift])
    }

    high -= 1
    if not equal(original[low], original[low + shift])
        or not equal(original[high], original[high + shift]) {
      return false
    }

    low += 1
  }

  true
}

// The original has an element here, and no match for it at the shift.
fn is_broken_at<T>(original: [T], at: Int, shift: Int, equal: pure fn(T, T) -> Bool) -> Bool {
  element = original.get(at) else return false
  found = original.get(at + shift) else return true
  not equal(element, found)
}

// The claims are written in terms of these definitions, which are never compiled.

// With this much context, original[start..end] has another match within the radius.
pub spec fn has_rival<T>(
  original: [T],
  start: Int,
  end: Int,
  size: Int,
  radius: Int,
  equal: pure fn(T, T) -> Bool,
) -> Bool {
  any shift in -radius..=radius {
    shift != 0 and is_match(original, start, end, size, shift, equal)
  }
}

spec fn is_match<T>(
  original: [T],
  start: Int,
  end: Int,
  size: Int,
  shift: Int,
  equal: pure fn(T, T) -> Bool,
) -> Bool {
  repeats(original, max(start - size, 0), min(end + size, original.size), shift, equal)
}

spec fn repeats<T>(
  original: [T],
  start: Int,
  end: Int,
  shift: Int,
  equal: pure fn(T, T) -> Bool,
) -> Bool {
  0 <= start
    and end <= original.size
    and 0 <= start + shift
    and end + shift <= original.size
    and every at in start..end { equal(original[at], original[at + shift]) }
}
