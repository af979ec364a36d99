// Facts about edit distance that the search and the alignment rely on.

part of distance

// The definition peels off last elements, but peeling off first ones gives the same answer.
proof fn distance_from_the_front<T>(pattern: [T], text: [T], equal: pure fn(T, T) -> Bool) {
  require pattern.size > 0 and text.size > 0
  decreases pattern.size + text.size
  claim edit_distance(pattern, text, equal) == min(
    edit_distance(pattern[1..], text[1..], equal) + if equal(pattern[0], text[0]) { 0 } else { 1 },
    min(edit_distance(pattern[1..], text, equal), edit_distance(pattern, text[1..], equal)) + 1,
  )

  p = pattern.size - 1
  t = text.size - 1
  if p > 0 { distance_from_the_front(pattern[..p], text, equal) }
  if t > 0 { distance_from_the_front(pattern, text[..t], equal) }
  if p > 0 and t > 0 { distance_from_the_front(pattern[..p], text[..t], equal) }
}

// This is the rule that Bitap follows, since it reads the text backward.
pub proof fn fewest_from_the_front<T>(pattern: [T], text: [T], equal: pure fn(T, T) -> Bool) {
  require pattern.size > 0 and text.size > 0
  decreases text.size
  claim fewest_errors(pattern, text, equal) == min(
    fewest_errors(pattern[1..], text[1..], equal) + if equal(pattern[0], text[0]) { 0 } else { 1 },
    min(fewest_errors(pattern[1..], text, equal), fewest_errors(pattern, text[1..], equal)) + 1,
  )

  distance_from_the_front(pattern, text, equal)
  if text.size > 1 { fewest_from_the_front(pattern, text[..text.size - 1], equal) }
}

// A match that's within the limit can't be more than that much longer than the pattern.
pub proof fn the_rest_is_too_far<T>(
  pattern: [T],
  text: [T],
  size: Int,
  limit: Int,
  equal: pure fn(T, T) -> Bool,
) {
  require 0 <= limit and min(pattern.size + limit, text.size) <= size <= text.size
  decreases text.size
  claim min(fewest_errors(pattern, text[..size], equal), limit + 1)
    == min(fewest_errors(pattern, text, equal), limit + 1)

  if size < text.size {
    the_rest_is_too_far(pattern, text[..text.size - 1], size, limit, equal)
  }
}

pub proof fn a_copy_has_no_errors<T>(pattern: [T], text: [T], equal: pure fn(T, T) -> Bool) {
  require pattern.size <= text.size
  require every i, element in pattern { equal(element, text[i]) }
  decreases pattern.size
  claim fewest_errors(pattern, text, equal) == 0

  if pattern.is_empty() { return }
  fewest_from_the_front(pattern, text, equal)
  a_copy_has_no_errors(pattern[1..], text[1..], equal)
}
