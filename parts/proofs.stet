// Lemmas for the claims on `apply` and `make_patch`.

part of fuzzypatch

// The claims leave no choice of place. So a hunk that's rejected for an overlap was blocked at the
// very place where it would have been applied alone.
pub proof fn a_hunk_belongs_at_one_place<T>(
  one: Placement,
  other: Placement,
  target: [T],
  hunk: Hunk<T>,
  distance: Size,
  equal: pure fn(T, T) -> Bool,
) {
  require belongs_at(one, target, hunk, distance, equal)
  require belongs_at(other, target, hunk, distance, equal)
  claim one == other
}

proof fn an_exact_match_is_no_conflict<T>(
  outcome: Outcome,
  target: [T],
  hunk: Hunk<T>,
  distance: Size,
  equal: pure fn(T, T) -> Bool,
) {
  require is_right_alone(outcome, target, hunk, distance, equal)
  claim if outcome is :rejected(:conflict(place)) { place.errors > 0 }

  :rejected(:conflict(place)) = outcome else return
  if place.errors > 0 { return }

  // With no errors, the context on each side is intact, so an insertion keeps its neighbors.
  no_errors_make_a_copy(hunk.before, target[hunk.expected() + place.offset..place.start], equal)
  prove every until in place.end..=target.size {
    if edit_distance(hunk.after, target[place.end..until], equal) == 0 {
      search.is_at(target, hunk.after, place.end, equal)
    }
  } by {
    no_errors_make_a_copy(hunk.after, target[place.end..until], equal)
  }
}

proof fn intact_copies_are_taken<T>(
  outcome: Outcome,
  target: [T],
  hunk: Hunk<T>,
  distance: Size,
  equal: pure fn(T, T) -> Bool,
) {
  require is_right_alone(outcome, target, hunk, distance, equal)
  claim takes_any_intact_copy(outcome, target, hunk, distance, equal)

  an_exact_match_is_no_conflict(outcome, target, hunk, distance, equal)
  prove every start in 0..=target.size {
    if search.is_at(target, hunk.pattern(), start, equal) {
      fewest_errors(hunk.pattern(), target[start..], equal) == 0
    }
  } by {
    a_copy_has_no_errors(hunk.pattern(), target[start..], equal)
  }
}

proof fn only_errors_change_the_removal<T>(
  outcome: Outcome,
  target: [T],
  hunk: Hunk<T>,
  distance: Size,
  equal: pure fn(T, T) -> Bool,
) {
  require is_only_applied_within_limits(outcome, target, hunk, distance, equal)
  claim removes_what_it_meant_to(outcome, target, hunk, equal)

  if outcome is :applied(place) and place.errors == 0 {
    no_errors_make_a_copy(hunk.remove, target[place.start..place.end], equal)
  }
}

proof fn strict_hunks_overwrite_nothing<T>(
  outcome: Outcome,
  target: [T],
  hunk: Hunk<T>,
  distance: Size,
  equal: pure fn(T, T) -> Bool,
) {
  require is_right_alone(outcome, target, hunk, distance, equal)
  claim overwrites_nothing_if_strict(outcome, target, hunk, equal)

  if outcome is :applied(place) and hunk.removal_budget == 0 {
    no_errors_make_a_copy(hunk.remove, target[place.start..place.end], equal)
  }
}

proof fn every_conflict_has_a_change<T>(
  outcome: Outcome,
  target: [T],
  hunk: Hunk<T>,
  distance: Size,
  equal: pure fn(T, T) -> Bool,
) {
  require is_right_alone(outcome, target, hunk, distance, equal)
  claim only_conflicts_with_a_change(outcome, target, hunk, equal)

  :rejected(:conflict(place)) = outcome else return
  an_exact_match_is_no_conflict(outcome, target, hunk, distance, equal)
  if is_unchanged(place, target, hunk, equal) {
    a_copy_has_no_errors(hunk.remove, target[place.start..place.end], equal)
  }

  // Whatever an insertion removed could count as context instead, for no more errors.
  if hunk.remove.is_empty() {
    from = hunk.expected() + place.offset
    parts_cost_no_less(hunk.before, hunk.remove, target[from..place.end], place.start - from, equal)
    prove every until in place.end..=target.size {
      hunk.pieces().errors(target, from, place.end, place.end, until, equal)
        <= hunk.pieces().errors(target, from, place.start, place.end, until, equal)
    }

    prove place.start == place.end
  }
}

// All that are in the way of the hunk whose turn it is have had their turns, so they're in `ends`.
proof fn first_is_the_blocker<T>(
  first: Int,
  done: Int,
  turns: [Size],
  order: [Size],
  ends: [Size],
  hunks: [Hunk<T>],
  found: [Outcome],
  outcomes: [Outcome],
) {
  require is_settled_until(done, turns, order, ends, found, outcomes) and done < turns.size
  require is_best_first(turns, order, found) and is_in_sequence(order, hunks, found)
  require every index in 0..found.size { order.has(index) }
  require 0 <= first < order.size
  require outcomes[order[turns[done]]] is :applied(place)
    and outcomes[order[first]] is :applied(kept)
    and kept.start < place.end
    and ends[first] > place.start
    and every rank in 0..first { ends[rank] <= place.start }

  spec index = order[turns[done]]
  claim outcomes[index] is :applied(place)
    and is_blocked(place, index, order[first], hunks, outcomes)

  // The kept edit had an earlier turn, so it has fewer errors, or has as many and comes first.
  :applied(place) = outcomes[index] else return
  :applied(kept) = outcomes[order[first]] else return
  prove is_in_the_way(kept, order[first], place, index, hunks)
}

// A hunk is in nobody's way until it has had its turn, so rejecting it undoes no earlier rejection.
proof fn rejections_stand<T>(
  other: Int,
  done: Int,
  turns: [Size],
  order: [Size],
  ends: [Size],
  hunks: [Hunk<T>],
  found: [Outcome],
  before: [Outcome],
  after: [Outcome],
) {
  require is_settled_until(done, turns, order, ends, found, before) and done < turns.size
  require is_best_first(turns, order, found) and is_in_sequence(order, hunks, found)
  require every i in 0..found.size { order.has(i) }
  require every i, outcome in before {
    outcome == found[i] or has_lost_its_place(i, hunks, found, before)
  }

  spec index = order[turns[done]]

  require before[index] is :applied(place) and is_blocked(place, index, other, hunks, before)
  require after.size == before.size and every i, outcome in after {
    if i == index {
      outcome is :rejected(:overlaps(named)) and named == other
    } else {
      outcome == before[i]
    }
  }

  claim every i, outcome in after {
    outcome == found[i] or has_lost_its_place(i, hunks, found, after)
  }
}

proof fn unmoved_hunks_patch_plainly<T>(
  target: [T],
  hunks: [Hunk<T>],
  outcomes: [Outcome],
  order: [Size],
) {
  require outcomes.size == hunks.size and lists_the_applied(order, outcomes)
  require are_apart(order, outcomes) and is_in_sequence(order, hunks, outcomes)
  require every outcome in outcomes {
    if outcome is :applied(place) { place.end <= target.size }
  }

  claim if every i, outcome in outcomes { is_unmoved(outcome, hunks[i]) } {
    is_plain_order(order, hunks)
      and identical(
        patched_plainly(target, hunks, order),
        spliced(target, hunks, outcomes, order, target.size),
      )
  }

  if every i, outcome in outcomes { is_unmoved(outcome, hunks[i]) } {
    plain_edits_are_spliced(target, hunks, outcomes, order, target.size, [])
  }
}

// Edits that end by `until` leave the rest alone, whatever has been done to it.
proof fn plain_edits_are_spliced<T>(
  target: [T],
  hunks: [Hunk<T>],
  outcomes: [Outcome],
  order: [Size],
  until: Int,
  rest: [T],
) {
  require 0 <= until <= target.size and outcomes.size == hunks.size and are_apart(order, outcomes)
  require every i, outcome in outcomes { is_unmoved(outcome, hunks[i]) }
  require every index in order {
    outcomes.get(index) is some(:applied(place)) and place.end <= until
  }

  decreases order.size
  claim identical(
    patched_plainly(target[..until] + rest, hunks, order),
    spliced(target, hunks, outcomes, order, until) + rest,
  )

  if order.last() is some(last) and outcomes[last] is :applied(place) {
    longer = hunks[last].insert + target[place.end..until] + rest
    plain_edits_are_spliced(target, hunks, outcomes, order[..order.size - 1], place.start, longer)
  }
}

proof fn hunks_make_the_edits<T>(
  hunks: [Hunk<T>],
  edits: [Edit],
  count: Int,
  original: [T],
  revised: [T],
  equal: pure fn(T, T) -> Bool,
) {
  require 0 <= count <= edits.size == hunks.size
    and script.is_patch(edits, original, revised, equal)
  require every i, hunk in hunks { makes(hunk, edits[i], original, revised) }
  decreases count
  claim turns_into(
    hunks[..count],
    script.old_pause(edits, count, original.size),
    script.new_pause(edits, count, revised.size),
    original,
    revised,
    equal,
  )

  if count > 0 {
    hunks_make_the_edits(hunks, edits, count - 1, original, revised, equal)
  }
}
