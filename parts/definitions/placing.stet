// Defines where a hunk belongs, without regard to the other hunks.

part of fuzzypatch

// This is the outcome of a hunk that has the target to itself, and isn't skipped.
pub spec fn is_right_alone<T>(
  outcome: Outcome,
  target: [T],
  hunk: Hunk<T>,
  distance: Size,
  equal: pure fn(T, T) -> Bool,
) -> Bool {
  is_in_range = -distance <= hunk.expected() <= target.size + distance
  match outcome {
    :applied(place) => belongs_at(place, target, hunk, distance, equal)
      and not is_conflict(place, target, hunk, equal)
    :rejected(:conflict(place)) =>
      belongs_at(place, target, hunk, distance, equal) and is_conflict(place, target, hunk, equal)
    :rejected(:out_of_range) => not is_in_range
    :rejected(:no_match) => is_in_range
      and search.has_no_match(target, hunk.pattern(), hunk.expected(), distance, hunk.budget, equal)
    :rejected(:overlaps(_)) | :rejected(:already_applied(_)) => false
  }
}

// No match within the distance is better than this one, which is within the hunk's budget, and no
// way to line the hunk up with it is better than the reported stretch.
pub spec fn belongs_at<T>(
  place: Placement,
  target: [T],
  hunk: Hunk<T>,
  distance: Size,
  equal: pure fn(T, T) -> Bool,
) -> Bool {
  from = hunk.expected() + place.offset
  is_within_limits(place, target, hunk, distance, equal)
    and search.is_best(from, place.errors, target, hunk.pattern(), hunk.expected(), distance, equal)
    and alignment.beats_every_cut(place.cuts(), place.errors, target, from, hunk.pieces(), equal)
}

// The hunk is within the search distance, and really does match there with no more errors than are
// reported, which are within its budget.
pub spec fn is_within_limits<T>(
  place: Placement,
  target: [T],
  hunk: Hunk<T>,
  distance: Size,
  equal: pure fn(T, T) -> Bool,
) -> Bool {
  place.offset.abs() <= distance
    and place.errors <= hunk.budget
    and place.cuts().fits(target, hunk.expected() + place.offset, hunk.pieces(), equal)
}

// The rest of this file is for the cross-checks.

// An applied hunk is within the distance and its budget, whatever counts as its best place.
pub spec fn is_only_applied_within_limits<T>(
  outcome: Outcome,
  target: [T],
  hunk: Hunk<T>,
  distance: Size,
  equal: pure fn(T, T) -> Bool,
) -> Bool {
  if outcome is :applied(place) { is_within_limits(place, target, hunk, distance, equal) }
}

// If all that the hunk expects is somewhere within the distance, it's applied with no errors,
// unless it's skipped or another hunk is in its way.
pub spec fn takes_any_intact_copy<T>(
  outcome: Outcome,
  target: [T],
  hunk: Hunk<T>,
  distance: Size,
  equal: pure fn(T, T) -> Bool,
) -> Bool {
  every start in hunk.expected() - distance..=hunk.expected() + distance {
    if search.is_at(target, hunk.pattern(), start, equal) {
      (outcome is :applied(place) and place.errors == 0)
        or outcome is :rejected(:already_applied(_) | :overlaps(_))
    }
  }
}

// An applied hunk's stretch is the size of its removal, give or take its errors. With no errors,
// it's just those elements.
pub spec fn removes_what_it_meant_to<T>(
  outcome: Outcome,
  target: [T],
  hunk: Hunk<T>,
  equal: pure fn(T, T) -> Bool,
) -> Bool {
  if outcome is :applied(place) {
    (place.end - place.start - hunk.remove.size).abs() <= place.errors
      and (place.errors > 0 or search.is_at(target, hunk.remove, place.start, equal))
  }
}
