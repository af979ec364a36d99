// Chooses the best place for a pattern, near where it was expected.

import ./bitap
import ./diagonals
import ./distance { a_copy_has_no_errors, fewest_errors, no_errors_make_a_copy }

// Each new attempt allows this many times the distance or the errors of the last. So an easy hunk
// is cheap however generous its limits are, and a hard one costs only a small multiple of one
// attempt.
const widening = 4

// A narrower search than this would save too little to pay for setting it up.
const first_radius = 64

// Bitap has a bit for each element of the pattern, and about this many fit in a u64.
const bitap_width = 64

// Where a pattern is expected to start, which may be outside the target.
pub type Position = Int where -(1 << 56) <= it <= 1 << 56

pub data Match { start: Size, errors: Size }

// The starts that are inside the target, and within `distance` of the expected one.
pub data Window { first: Size, last: Size } where first <= last

pub fn window(target_size: Size, expected: Position, distance: Size) -> Window? {
  first = max(expected - distance, 0)
  last = min(expected + distance, target_size)
  if first <= last { Window { first, last } } else { none }
}

// Returns the match with the fewest errors that starts within `distance` of `expected`, unless that
// has more than `budget`. A tie goes to the nearer match, and then to the earlier one.
pub fn best_match<T>(
  target: [T],
  pattern: [T],
  expected: Position,
  distance: Size,
  budget: Size,
  equal: pure fn(T, T) -> Bool,
) -> Match? {
  claim never panics
  claim terminates
  claim match result {
    some(best) => best.errors <= budget
      and is_best(best.start, best.errors, target, pattern, expected, distance, equal)
    none => has_no_match(target, pattern, expected, distance, budget, equal)
  }

  claim if is_at(target, pattern, expected, equal) {
    result is some(best) and best.start == expected and best.errors == 0
  }

  if occurs_at(target, pattern, expected, equal) {
    proof a_copy_has_no_errors(pattern, target[expected..], equal)
    return Match { start: expected, errors: 0 }
  }

  // Nothing further away can beat an exact match, so the search for one works outward, until it has
  // covered the distance or the whole target.
  furthest = min(distance, max(expected, target.size - expected))
  var radius = min(first_radius, distance)
  loop {
    invariant radius == distance or 0 < radius < distance
    decreases distance - radius

    if scan(target, pattern, expected, radius, 0, equal) is some(exact) { return exact }
    if radius >= furthest { break }
    radius = min(radius * widening, distance)
  }

  // Deleting the whole pattern is always a match, so a larger budget adds nothing.
  most = min(budget, pattern.size)
  var limit = 0
  while limit < most {
    invariant has_no_match(target, pattern, expected, distance, limit, equal)

    limit = min(max(limit, 1) * widening, most)
    if scan(target, pattern, expected, distance, limit, equal) is some(best) { return best }
  }

  none
}

// Returns the start of the nearest exact copy of the pattern within `distance` of `expected`, and
// the earlier on a tie.
pub fn nearest_copy<T>(
  target: [T],
  pattern: [T],
  expected: Position,
  distance: Size,
  equal: pure fn(T, T) -> Bool,
) -> Size? {
  claim never panics
  claim terminates
  claim match result {
    some(start) => is_nearest_copy(start, target, pattern, expected, distance, equal)
    none => every start in expected - distance..=expected + distance {
      not is_at(target, pattern, start, equal)
    }
  }

  proof exact_matches_are_copies(target, pattern, equal)
  best_match(target, pattern, expected, distance, 0, equal)?.start
}

fn occurs_at<T>(target: [T], pattern: [T], start: Int, equal: pure fn(T, T) -> Bool) -> Bool {
  claim result == is_at(target, pattern, start, equal)

  if start < 0 or start > target.size - pattern.size { return false }
  for i, element in pattern {
    if not equal(element, target[start + i]) { return false }
  }

  true
}

// Gives best_match's answer in a single pass, whose cost follows both limits.
fn scan<T>(
  target: [T],
  pattern: [T],
  expected: Position,
  distance: Size,
  limit: Size,
  equal: pure fn(T, T) -> Bool,
) -> Match? {
  proved require limit <= pattern.size
  claim never panics
  claim terminates
  claim match result {
    some(best) => best.errors <= limit
      and is_best(best.start, best.errors, target, pattern, expected, distance, equal)
    none => has_no_match(target, pattern, expected, distance, limit, equal)
  }

  starts = try window(target.size, expected, distance)
  var best: Match? = none
  each_match(target, pattern, starts, limit, equal, (start, errors) => {
    invariant if best is some(leader) {
      starts.first <= leader.start <= starts.last
        and leader.errors == fewest_errors(pattern, target[leader.start..], equal) <= limit
    }

    // Here `start` is the next one that will be looked at, whether or not it matches.
    invariant every other in max(start + 1, starts.first)..=starts.last {
      other_errors = fewest_errors(pattern, target[other..], equal)
      if other_errors <= limit {
        best is some(leader)
          and is_as_good(leader.start, leader.errors, other, other_errors, expected)
      }
    }

    capture(equal)
    found = Match { start, errors }
    if best is some(leader) and leader.rank(expected) < found.rank(expected) { return }
    best = found
  })

  best
}

// Calls `visit` for each match in the window, from the last to the first.
//
// Bitap is the faster while its rows are few and the window is the larger part of what it reads.
// Otherwise it can take limit² or pattern.size steps for each element of the pattern, however
// narrow the window is.
fn each_match<T>(
  target: [T],
  pattern: [T],
  starts: Window,
  limit: Size,
  equal: pure fn(T, T) -> Bool,
  visit: fn(Int, Size),
) {
  if limit <= bitap_width and pattern.size <= max(starts.last - starts.first, bitap_width) {
    bitap.each_match(target, pattern, starts.first, starts.last, limit, equal, visit)
  } else {
    diagonals.each_match(target, pattern, starts.first, starts.last, limit, equal, visit)
  }
}

// Does nothing. A closure's invariants can only name a function that the closure's code uses.
inline fn capture<T>(_equal: pure fn(T, T) -> Bool) {}

// The match with the lowest rank is the best.
fn Match.rank(self, expected: Position) -> (Int, Int, Int) {
  (@errors, (@start - expected).abs(), @start)
}

// The claims above are written in terms of these definitions, which are never compiled.

// `start` is within the distance, `errors` is the fewest of any match there, and no other start
// within the distance is better.
pub spec fn is_best<T>(
  start: Int,
  errors: Int,
  target: [T],
  pattern: [T],
  expected: Int,
  distance: Int,
  equal: pure fn(T, T) -> Bool,
) -> Bool {
  0 <= start <= target.size
    and (start - expected).abs() <= distance
    and errors == fewest_errors(pattern, target[start..], equal)
    and every other in 0..=target.size {
      if (other - expected).abs() <= distance {
        is_as_good(start, errors, other, fewest_errors(pattern, target[other..], equal), expected)
      }
    }
}

// Fewer errors win, then the nearer start, and then the earlier one.
pub spec fn is_as_good(
  start: Int,
  errors: Int,
  other: Int,
  other_errors: Int,
  expected: Int,
) -> Bool {
  away = (start - expected).abs()
  other_away = (other - expected).abs()
  if errors != other_errors { return errors < other_errors }
  if away != other_away { return away < other_away }
  start <= other
}

// There's an exact copy at `start`, which is within the distance, and no other is nearer, or as
// near and earlier.
pub spec fn is_nearest_copy<T>(
  start: Int,
  target: [T],
  pattern: [T],
  expected: Int,
  distance: Int,
  equal: pure fn(T, T) -> Bool,
) -> Bool {
  (start - expected).abs() <= distance
    and is_at(target, pattern, start, equal)
    and every other in 0..=target.size {
      if is_at(target, pattern, other, equal) { is_as_good(start, 0, other, 0, expected) }
    }
}

// Every start within the distance has more errors than the limit.
pub spec fn has_no_match<T>(
  target: [T],
  pattern: [T],
  expected: Int,
  distance: Int,
  limit: Int,
  equal: pure fn(T, T) -> Bool,
) -> Bool {
  every start in 0..=target.size {
    if (start - expected).abs() <= distance {
      fewest_errors(pattern, target[start..], equal) > limit
    }
  }
}

pub spec fn is_at<T>(target: [T], pattern: [T], start: Int, equal: pure fn(T, T) -> Bool) -> Bool {
  0 <= start <= target.size - pattern.size
    and every i, element in pattern { equal(element, target[start + i]) }
}

pub proof fn exact_matches_are_copies<T>(target: [T], pattern: [T], equal: pure fn(T, T) -> Bool) {
  claim every start in 0..=target.size {
    (fewest_errors(pattern, target[start..], equal) == 0) == is_at(target, pattern, start, equal)
  } by {
    if is_at(target, pattern, start, equal) {
      a_copy_has_no_errors(pattern, target[start..], equal)
    } else if fewest_errors(pattern, target[start..], equal) == 0 {
      no_errors_make_a_copy(pattern, target[start..][..pattern.size], equal)
    }
  }
}
