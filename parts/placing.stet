// Finds each hunk's place, and whether it's a conflict there. This is the first stage of `apply`.

part of fuzzypatch

// Finds where a hunk belongs, without regard to the other hunks.
fn locate<T: Copy>(
  target: [T],
  hunk: Hunk<T>,
  distance: Size,
  equal: pure fn(T, T) -> Bool,
) -> Outcome {
  claim never panics
  claim terminates
  claim is_right_alone(result, target, hunk, distance, equal)

  // It's found unmoved just if it hasn't drifted.
  claim if is_in_place(target, hunk, equal) { is_unmoved(result, hunk) }
  claim if result is :applied(place) and place.offset == 0 and place.errors == 0 {
    is_in_place(target, hunk, equal)
  } by {
    search.exact_matches_are_copies(target, hunk.pattern(), equal)
  }

  // These are for the cross-checks on `apply`.
  claim is_only_applied_within_limits(result, target, hunk, distance, equal)
  claim takes_any_intact_copy(result, target, hunk, distance, equal) by {
    intact_copies_are_taken(result, target, hunk, distance, equal)
  }

  claim removes_what_it_meant_to(result, target, hunk, equal) by {
    only_errors_change_the_removal(result, target, hunk, distance, equal)
  }

  claim overwrites_nothing_if_strict(result, target, hunk, equal) by {
    strict_hunks_overwrite_nothing(result, target, hunk, distance, equal)
  }

  claim only_conflicts_with_a_change(result, target, hunk, equal) by {
    every_conflict_has_a_change(result, target, hunk, distance, equal)
  }

  expected = hunk.position - hunk.before.size
  if search.window(target.size, expected, distance) is none { return :rejected(:out_of_range) }

  pattern = hunk.before + hunk.remove + hunk.after
  found = search.best_match(target, pattern, expected, distance, hunk.budget, equal)
    else return :rejected(:no_match)

  pieces = Pieces<T> { before: hunk.before, remove: hunk.remove, after: hunk.after }
  Alignment { errors, start, end } = alignment.align(
    target, found.start, pieces, found.errors, equal,
  ) else panic("a match can be aligned with as few errors as the search counted")

  place = Placement { offset: found.start - expected, errors, start, end }
  if has_conflict(place, target, hunk, equal) {
    :rejected(:conflict(place))
  } else {
    :applied(place)
  }
}

fn has_conflict<T>(
  place: Placement,
  target: [T],
  hunk: Hunk<T>,
  equal: pure fn(T, T) -> Bool,
) -> Bool {
  proved require place.cuts().fits(target, hunk.expected() + place.offset, hunk.pieces(), equal)
  claim never panics
  claim terminates
  claim result == is_conflict(place, target, hunk, equal)

  (hunk.removal_budget == 0 and is_stranded(place, target, hunk, equal))
    or overwrites_too_much(place, target, hunk, equal)
}

// This is the code for `has_lost_its_neighbors`.
fn is_stranded<T>(
  place: Placement,
  target: [T],
  hunk: Hunk<T>,
  equal: pure fn(T, T) -> Bool,
) -> Bool {
  claim result == has_lost_its_neighbors(place, target, hunk, equal)

  if not hunk.remove.is_empty() { return false }

  if hunk.before.last() is some(wanted) and target.get(place.start - 1) is some(found) {
    if equal(wanted, found) { return false }
  }

  if hunk.after.first() is some(wanted) and target.get(place.end) is some(found) {
    if equal(wanted, found) { return false }
  }

  hunk.before.size + hunk.after.size > 0
}

// This is the code for `is_over_removal_budget`.
fn overwrites_too_much<T>(
  place: Placement,
  target: [T],
  hunk: Hunk<T>,
  equal: pure fn(T, T) -> Bool,
) -> Bool {
  proved require place.cuts().fits(target, hunk.expected() + place.offset, hunk.pieces(), equal)
  claim never panics
  claim terminates
  claim result == is_over_removal_budget(place, target, hunk, equal)

  // The removal has no more errors than the whole match, so a generous budget costs nothing.
  hunk.removal_budget is some(limit)
    and limit < place.errors
    and not alignment.is_within(hunk.remove, target[place.start..place.end], limit, equal)
}
