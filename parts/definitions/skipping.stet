// Defines when a hunk is already applied.

part of fuzzypatch

// The hunk is skipped, with the right offset, just if it's already applied.
pub spec fn is_skipped_if_applied<T>(
  outcome: Outcome,
  target: [T],
  hunk: Hunk<T>,
  distance: Size,
  equal: pure fn(T, T) -> Bool,
) -> Bool {
  if outcome is :rejected(:already_applied(offset)) {
    is_already_applied(offset, target, hunk, distance, equal)
  } else {
    is_still_to_apply(target, hunk, distance, equal)
  }
}

pub spec fn Outcome.is_skipped(self) -> Bool { self is :rejected(:already_applied(_)) }

// The nearest copy of the hunk's result is at this offset. If the hunk's own best match has no
// errors, it's no nearer than that copy and doesn't contain it. If the hunk would be refused, the
// copy is closed in.
pub spec fn is_already_applied<T>(
  offset: Int,
  target: [T],
  hunk: Hunk<T>,
  distance: Size,
  equal: pure fn(T, T) -> Bool,
) -> Bool {
  start = hunk.expected() + offset
  hunk.edited().size > 0
    and search.is_nearest_copy(start, target, hunk.edited(), hunk.expected(), distance, equal)
    and (is_closed_in(offset, target, hunk) or not is_refused_alone(target, hunk, distance, equal))
    and every own in 0..=target.size {
      if search.is_best(own, 0, target, hunk.pattern(), hunk.expected(), distance, equal) {
        (own - hunk.expected()).abs() >= offset.abs()
          and not (own <= start and start + hunk.edited().size <= own + hunk.pattern().size)
      }
    }
}

pub spec fn is_still_to_apply<T>(
  target: [T],
  hunk: Hunk<T>,
  distance: Size,
  equal: pure fn(T, T) -> Bool,
) -> Bool {
  every offset in -distance..=distance {
    not is_already_applied(offset, target, hunk, distance, equal)
  }
}

// Without skipping, the hunk would have no match or be a conflict.
pub spec fn is_refused_alone<T>(
  target: [T],
  hunk: Hunk<T>,
  distance: Size,
  equal: pure fn(T, T) -> Bool,
) -> Bool {
  search.has_no_match(target, hunk.pattern(), hunk.expected(), distance, hunk.budget, equal)
    or any place: Placement {
      belongs_at(place, target, hunk, distance, equal) and is_conflict(place, target, hunk, equal)
    }
}

// On each side, a copy of the hunk's result at this offset has context or reaches the target's end.
pub spec fn is_closed_in<T>(offset: Int, target: [T], hunk: Hunk<T>) -> Bool {
  start = hunk.expected() + offset
  (hunk.before.size > 0 or start == 0)
    and (hunk.after.size > 0 or start + hunk.edited().size == target.size)
}

// The rest of this file is for the cross-checks.

// A hunk is only skipped if its result is exactly there, whichever copy counts.
pub spec fn is_only_skipped_at_its_result<T>(
  outcome: Outcome,
  target: [T],
  hunk: Hunk<T>,
  equal: pure fn(T, T) -> Bool,
) -> Bool {
  if outcome is :rejected(:already_applied(offset)) {
    search.is_at(target, hunk.edited(), hunk.expected() + offset, equal)
  }
}

// Skipping only overrules a conflict or a missing match if both edges of the edit can be seen.
pub spec fn only_hides_a_refusal_if_closed_in<T>(
  outcome: Outcome,
  target: [T],
  hunk: Hunk<T>,
  distance: Size,
  equal: pure fn(T, T) -> Bool,
) -> Bool {
  if outcome is :rejected(:already_applied(offset))
      and is_refused_alone(target, hunk, distance, equal) {
    is_closed_in(offset, target, hunk)
  }
}

// If the hunk's result is within the distance, the hunk isn't applied with errors.
pub spec fn is_not_forced_onto_its_result<T>(
  outcome: Outcome,
  target: [T],
  hunk: Hunk<T>,
  distance: Size,
  equal: pure fn(T, T) -> Bool,
) -> Bool {
  if has_result_in_reach(target, hunk, distance, equal) and outcome is :applied(place) {
    place.errors == 0
  }
}

// If the hunk's result is within the distance, the hunk isn't out of range. If it also has context
// on both sides, it isn't reported as a conflict or as having no match.
pub spec fn is_not_refused_near_its_result<T>(
  outcome: Outcome,
  target: [T],
  hunk: Hunk<T>,
  distance: Size,
  equal: pure fn(T, T) -> Bool,
) -> Bool {
  if has_result_in_reach(target, hunk, distance, equal) {
    match outcome {
      :rejected(:out_of_range) => false
      :rejected(:conflict(_) | :no_match) => hunk.before.is_empty() or hunk.after.is_empty()
      :applied(_) | :rejected(:overlaps(_) | :already_applied(_)) => true
    }
  }
}

// The hunk's result isn't empty, and a copy of it starts within the distance.
pub spec fn has_result_in_reach<T>(
  target: [T],
  hunk: Hunk<T>,
  distance: Size,
  equal: pure fn(T, T) -> Bool,
) -> Bool {
  hunk.edited().size > 0 and any start in hunk.expected() - distance..=hunk.expected() + distance {
    search.is_at(target, hunk.edited(), start, equal)
  }
}
