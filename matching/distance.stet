// Defines how many errors a match has. These definitions are only for claims, and are never
// compiled.

part proofs/distance

// The fewest insertions, deletions and substitutions that turn the pattern into the text.
pub spec fn edit_distance<T>(pattern: [T], text: [T], equal: pure fn(T, T) -> Bool) -> Int {
  decreases pattern.size + text.size
  claim result >= (pattern.size - text.size).abs()

  if pattern.is_empty() or text.is_empty() { return pattern.size + text.size }
  p = pattern.size - 1
  t = text.size - 1
  paired = edit_distance(pattern[..p], text[..t], equal)
    + if equal(pattern[p], text[t]) { 0 } else { 1 }
  deleted = edit_distance(pattern[..p], text, equal) + 1
  inserted = edit_distance(pattern, text[..t], equal) + 1
  min(paired, min(deleted, inserted))
}

// The fewest errors with which the pattern matches at the start of the text, wherever it ends.
pub spec fn fewest_errors<T>(pattern: [T], text: [T], equal: pure fn(T, T) -> Bool) -> Int {
  decreases text.size
  claim 0 <= result <= pattern.size
  claim every size in 0..=text.size { result <= edit_distance(pattern, text[..size], equal) }
  claim any size in 0..=text.size { result == edit_distance(pattern, text[..size], equal) }

  with_all = edit_distance(pattern, text, equal)
  if text.is_empty() { return with_all }
  min(with_all, fewest_errors(pattern, text[..text.size - 1], equal))
}
