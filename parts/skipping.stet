// Recognizes the hunks that have already been applied. This comes after each hunk has been located,
// and before overlaps are settled, so a hunk that's skipped blocks no other.

part of fuzzypatch

// Whether any hunk was found to have moved or changed, or to overlap another. If none has, the
// target may be the original, even if it has a hunk's result too, and is owed ordinary patching.
fn has_drifted<T>(hunks: [Hunk<T>], found: [Outcome]) -> Bool {
  proved require found.size == hunks.size
  proved require every i, outcome in found {
    if outcome is :applied(place) and place.offset == 0 and place.errors == 0 {
      is_unmoved(outcome, hunks[i])
    }
  }

  claim never panics
  claim terminates
  claim result
    != ((every i, outcome in found { is_unmoved(outcome, hunks[i]) }) and are_disjoint(hunks))

  for outcome in found {
    :applied(place) = outcome else return true
    if place.offset != 0 or place.errors > 0 { return true }
  }

  // Every hunk is where it says, so the edits overlap just if settling them rejects one, and that's
  // far cheaper than comparing each pair. It's only a trial, on a copy and with its order unused,
  // since a hunk that's about to be skipped mustn't have blocked another.
  var settled = copy found
  _ = reject_overlaps(edit settled, sequence_order(hunks, found), hunks)
  settled.any(outcome => outcome is :rejected(_))
}

fn reject_already_applied<T: Copy>(
  edit outcomes: [Outcome],
  target: [T],
  hunks: [Hunk<T>],
  distance: Size,
  equal: pure fn(T, T) -> Bool,
) {
  proved require outcomes.size == hunks.size
  proved require every i, outcome in outcomes {
    is_right_alone(outcome, target, hunks[i], distance, equal)
  }

  claim never panics
  claim terminates
  claim outcomes.size == old outcomes.size
  claim every i, outcome in outcomes {
    (outcome == (old outcomes)[i] or outcome.is_skipped())
      and is_skipped_if_applied(outcome, target, hunks[i], distance, equal)
      and is_not_forced_onto_its_result(outcome, target, hunks[i], distance, equal)
      and is_not_refused_near_its_result(outcome, target, hunks[i], distance, equal)
  }

  for i, hunk in hunks {
    if already_applied_at(outcomes[i], target, hunk, distance, equal) is some(offset) {
      outcomes[i] = :rejected(:already_applied(offset))
    }
  }
}

// Returns the offset of the hunk's result, if it's already applied. `found` is what `locate` gave.
fn already_applied_at<T: Copy>(
  found: Outcome,
  target: [T],
  hunk: Hunk<T>,
  distance: Size,
  equal: pure fn(T, T) -> Bool,
) -> Int? {
  proved require is_right_alone(found, target, hunk, distance, equal)
  claim never panics
  claim terminates
  claim match result {
    some(offset) => is_already_applied(offset, target, hunk, distance, equal)
    none => is_still_to_apply(target, hunk, distance, equal)
      and is_not_forced_onto_its_result(found, target, hunk, distance, equal)
      and is_not_refused_near_its_result(found, target, hunk, distance, equal)
  }

  edited = hunk.before + hunk.insert + hunk.after
  if edited.is_empty() { return none }

  proof an_exact_match_is_no_conflict(found, target, hunk, distance, equal)

  // A copy that's further off than an exact match can't count, so there's no need to look there.
  exact_offset = if found is :applied(place) and place.errors == 0 { place.offset } else { none }
  radius = if exact_offset is some(own) { own.abs() } else { distance }
  expected = hunk.position - hunk.before.size
  start = try search.nearest_copy(target, edited, expected, radius, equal)
  offset = start - expected

  // On a side that has no context, only the target's end shows that the copy isn't just a part of
  // someone else's change.
  has_open_side = (hunk.before.is_empty() and start > 0)
    or (hunk.after.is_empty() and start + edited.size < target.size)
  if has_open_side and found is :rejected(:conflict(_) | :no_match) { return none }

  // The match and the copy have the same context, so that cancels out of their ends.
  is_inside_match = exact_offset is some(own)
    and own <= offset
    and offset + hunk.insert.size <= own + hunk.remove.size
  if is_inside_match { none } else { offset }
}
