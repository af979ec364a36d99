// Chooses the best place for a pattern, near where it was expected.

import ./bitap

// Each new attempt allows this many times the distance or the errors of the last. So an easy hunk
// is cheap however generous its limits are, and a hard one costs only a small multiple of one
// attempt.
const growth = 4

// A narrower search than this would save too little to pay for setting it up.
const first_radius = 64

pub data Match { start: Size, errors: Size }

// The starts that are inside the target, and within `distance` of the expected one.
pub data Window { first: Size, last: Size } where first <= last

pub fn window(target_size: Size, expected: Int, distance: Size) -> Window? {
  first = max(expected - distance, 0)
  last = min(expected + distance, target_size)
  if first <= last { Window { first, last } } else { none }
}

// Returns the match with the fewest errors that starts within `distance` of `expected`, unless that
// has more than `budget`. A tie goes to the nearer match, and then to the earlier one.
pub fn best_match<T>(
  target: [T],
  pattern: [T],
  expected: Int,
  distance: Size,
  budget: Size,
  equal: pure fn(T, T) -> Bool,
) -> Match? {
  claim if result is some(best) {
    best.errors <= budget and (best.start - expected).abs() <= distance
  }

  claim if is_at(target, pattern, expected, equal) {
    result is some(best) and best.start == expected and best.errors == 0
  }

  if occurs_at(target, pattern, expected, equal) { return Match { start: expected, errors: 0 } }

  // Nothing further away can beat an exact match, so the search for one works outward.
  var radius = min(max(first_radius, pattern.size), distance)
  loop {
    if scan(target, pattern, expected, radius, 0, equal) is some(exact) { return exact }
    if radius == distance { break }
    radius = min(radius * growth, distance)
  }

  // Deleting the whole pattern is always a match, so a larger budget adds nothing.
  most = min(budget, pattern.size)
  var limit = 0
  while limit < most {
    limit = min(max(limit, 1) * growth, most)
    if scan(target, pattern, expected, distance, limit, equal) is some(best) { return best }
  }

  none
}

fn occurs_at<T>(target: [T], pattern: [T], start: Int, equal: pure fn(T, T) -> Bool) -> Bool {
  claim result == is_at(target, pattern, start, equal)

  if start < 0 or start > target.size - pattern.size { return false }
  for i, element in pattern {
    if not equal(element, target[start + i]) { return false }
  }

  true
}

// Gives best_match's answer in a single pass, whose cost follows both limits.
fn scan<T>(
  target: [T],
  pattern: [T],
  expected: Int,
  distance: Size,
  limit: Size,
  equal: pure fn(T, T) -> Bool,
) -> Match? {
  claim if result is some(best) {
    best.errors <= limit and (best.start - expected).abs() <= distance
  }

  starts = try window(target.size, expected, distance)
  var best: Match? = none
  bitap.each_match(target, pattern, starts.first, starts.last, limit, equal, (start, errors) => {
    found = Match { start, errors }
    if best is some(leader) and leader.rank(expected) < found.rank(expected) { return }
    best = found
  })

  best
}

// The match with the lowest rank is the best.
fn Match.rank(self, expected: Int) -> (Int, Int, Int) {
  (@errors, (@start - expected).abs(), @start)
}

pub spec fn is_at<T>(target: [T], pattern: [T], start: Int, equal: pure fn(T, T) -> Bool) -> Bool {
  0 <= start <= target.size - pattern.size
    and every i, element in pattern { equal(element, target[start + i]) }
}
