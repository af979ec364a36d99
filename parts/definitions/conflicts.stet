// Defines when a hunk's removal budget forbids its edit.

part of fuzzypatch

// The hunk's removal budget forbids its edit at this place.
pub spec fn is_conflict<T>(
  place: Placement,
  target: [T],
  hunk: Hunk<T>,
  equal: pure fn(T, T) -> Bool,
) -> Bool {
  is_over_removal_budget(place, target, hunk, equal)
    or (hunk.removal_budget == 0 and has_lost_its_neighbors(place, target, hunk, equal))
}

// The hunk has a removal budget, and the stretch differs from what it removes by more than that.
pub spec fn is_over_removal_budget<T>(
  place: Placement,
  target: [T],
  hunk: Hunk<T>,
  equal: pure fn(T, T) -> Bool,
) -> Bool {
  hunk.removal_budget is some(limit)
    and place.start <= place.end <= target.size
    and edit_distance(hunk.remove, target[place.start..place.end], equal) > limit
}

// The hunk only inserts and has some context, but neither the last of its before nor the first of
// its after is beside this place.
pub spec fn has_lost_its_neighbors<T>(
  place: Placement,
  target: [T],
  hunk: Hunk<T>,
  equal: pure fn(T, T) -> Bool,
) -> Bool {
  keeps_left = hunk.before.size > 0
    and 0 < place.start <= target.size
    and equal(hunk.before[hunk.before.size - 1], target[place.start - 1])
  keeps_right =
    hunk.after.size > 0 and place.end < target.size and equal(hunk.after[0], target[place.end])
  hunk.remove.is_empty() and hunk.pattern().size > 0 and not keeps_left and not keeps_right
}

// The rest of this file is for the cross-checks.

// With a removal budget of 0, an applied hunk removes just the elements that it names.
pub spec fn overwrites_nothing_if_strict<T>(
  outcome: Outcome,
  target: [T],
  hunk: Hunk<T>,
  equal: pure fn(T, T) -> Bool,
) -> Bool {
  if outcome is :applied(place) and hunk.removal_budget == 0 {
    is_unchanged(place, target, hunk, equal)
  }
}

// With a removal budget of 0, an insertion that has context only goes beside one of its neighbors.
pub spec fn keeps_a_neighbor_if_strict<T>(
  outcome: Outcome,
  target: [T],
  hunk: Hunk<T>,
  equal: pure fn(T, T) -> Bool,
) -> Bool {
  if outcome is :applied(place) and hunk.removal_budget == 0 {
    not has_lost_its_neighbors(place, target, hunk, equal)
  }
}

// A hunk only has a conflict if its match has errors, and what it removes has changed. If it
// removes nothing, it has to have lost its neighbors, and have a removal budget of 0.
pub spec fn only_conflicts_with_a_change<T>(
  outcome: Outcome,
  target: [T],
  hunk: Hunk<T>,
  equal: pure fn(T, T) -> Bool,
) -> Bool {
  :rejected(:conflict(place)) = outcome else return true
  place.errors > 0
    and if hunk.remove.is_empty() {
      hunk.removal_budget == 0 and has_lost_its_neighbors(place, target, hunk, equal)
    } else {
      not is_unchanged(place, target, hunk, equal)
    }
}

// The stretch is just the elements that the hunk removes.
pub spec fn is_unchanged<T>(
  place: Placement,
  target: [T],
  hunk: Hunk<T>,
  equal: pure fn(T, T) -> Bool,
) -> Bool {
  place.end == place.start + hunk.remove.size
    and search.is_at(target, hunk.remove, place.start, equal)
}
