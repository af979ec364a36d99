// Facts about edit distance that the search and the alignment rely on.

part of distance

// The definition peels off last elements, but peeling off first ones gives the same answer.
proof fn distance_from_the_front<T>(pattern: [T], text: [T], equal: pure fn(T, T) -> Bool) {
  require pattern.size > 0 and text.size > 0
  decreases pattern.size + text.size
  claim edit_distance(pattern, text, equal) == min(
    edit_distance(pattern[1..], text[1..], equal) + if equal(pattern[0], text[0]) { 0 } else { 1 },
    min(edit_distance(pattern[1..], text, equal), edit_distance(pattern, text[1..], equal)) + 1,
  )

  p = pattern.size - 1
  t = text.size - 1
  if p > 0 { distance_from_the_front(pattern[..p], text, equal) }
  if t > 0 { distance_from_the_front(pattern, text[..t], equal) }
  if p > 0 and t > 0 { distance_from_the_front(pattern[..p], text[..t], equal) }
}

// This is the rule that Bitap follows, since it reads the text backward.
pub proof fn fewest_from_the_front<T>(pattern: [T], text: [T], equal: pure fn(T, T) -> Bool) {
  require pattern.size > 0 and text.size > 0
  decreases text.size
  claim fewest_errors(pattern, text, equal) == min(
    fewest_errors(pattern[1..], text[1..], equal) + if equal(pattern[0], text[0]) { 0 } else { 1 },
    min(fewest_errors(pattern[1..], text, equal), fewest_errors(pattern, text[1..], equal)) + 1,
  )

  distance_from_the_front(pattern, text, equal)
  if text.size > 1 { fewest_from_the_front(pattern, text[..text.size - 1], equal) }
}

// A match that's within the limit can't be more than that much longer than the pattern.
pub proof fn the_rest_is_too_far<T>(
  pattern: [T],
  text: [T],
  size: Int,
  limit: Int,
  equal: pure fn(T, T) -> Bool,
) {
  require 0 <= limit and min(pattern.size + limit, text.size) <= size <= text.size
  decreases text.size
  claim min(fewest_errors(pattern, text[..size], equal), limit + 1)
    == min(fewest_errors(pattern, text, equal), limit + 1)

  if size < text.size {
    the_rest_is_too_far(pattern, text[..text.size - 1], size, limit, equal)
  }
}

pub proof fn a_copy_has_no_errors<T>(pattern: [T], text: [T], equal: pure fn(T, T) -> Bool) {
  require pattern.size <= text.size
  require every i, element in pattern { equal(element, text[i]) }
  decreases pattern.size
  claim fewest_errors(pattern, text, equal) == 0

  if pattern.is_empty() { return }
  fewest_from_the_front(pattern, text, equal)
  a_copy_has_no_errors(pattern[1..], text[1..], equal)
}

pub proof fn no_errors_make_a_copy<T>(pattern: [T], text: [T], equal: pure fn(T, T) -> Bool) {
  require edit_distance(pattern, text, equal) == 0
  decreases pattern.size
  claim pattern.size == text.size and every i, element in pattern { equal(element, text[i]) }

  if pattern.size > 0 {
    no_errors_make_a_copy(pattern[..pattern.size - 1], text[..text.size - 1], equal)
  }
}

// Matching two parts separately is never cheaper than matching the whole.
pub proof fn parts_cost_no_less<T>(
  left: [T],
  right: [T],
  text: [T],
  cut: Int,
  equal: pure fn(T, T) -> Bool,
) {
  require 0 <= cut <= text.size
  decreases right.size + text.size
  claim edit_distance(left + right, text, equal)
    <= edit_distance(left, text[..cut], equal) + edit_distance(right, text[cut..], equal)

  r = right.size - 1
  t = text.size - 1
  if r >= 0 { parts_cost_no_less(left, right[..r], text, cut, equal) }
  if cut <= t { parts_cost_no_less(left, right, text[..t], cut, equal) }
  if r >= 0 and cut <= t { parts_cost_no_less(left, right[..r], text[..t], cut, equal) }
}

// Where to cut the text so that matching the two parts costs no more than matching the whole.
pub spec fn best_cut<T>(left: [T], right: [T], text: [T], equal: pure fn(T, T) -> Bool) -> Int {
  decreases right.size + text.size
  claim 0 <= result <= text.size
  claim edit_distance(left, text[..result], equal) + edit_distance(right, text[result..], equal)
    <= edit_distance(left + right, text, equal)

  if right.is_empty() or text.is_empty() { return text.size }
  r = right.size - 1
  t = text.size - 1
  prove (left + right)[..left.size + r] == left + right[..r]
  whole = edit_distance(left + right, text, equal)
  if whole == edit_distance(left + right[..r], text, equal) + 1 {
    best_cut(left, right[..r], text, equal)
  } else if whole == edit_distance(left + right, text[..t], equal) + 1 {
    best_cut(left, right, text[..t], equal)
  } else {
    best_cut(left, right[..r], text[..t], equal)
  }
}
