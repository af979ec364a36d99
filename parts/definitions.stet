// The claims on `apply` are written in terms of these definitions, which are never compiled.

part of fuzzypatch

// What the hunk expects to find, and where it expects that to start.
pub spec fn Hunk.pattern(self) -> [T] { @before + @remove + @after }
pub spec fn Hunk.expected(self) -> Int { @position - @before.size }

// The hunk's result, which is what it leaves in place of its pattern.
pub spec fn Hunk.edited(self) -> [T] { @before + @insert + @after }

pub spec fn Outcome.is_skipped(self) -> Bool { self is :rejected(:already_applied(_)) }

spec fn Hunk.pieces(self) -> Pieces<T> {
  Pieces<T> { before: @before, remove: @remove, after: @after }
}

spec fn Placement.cuts(self) -> Alignment {
  Alignment { errors: @errors, start: @start, end: @end }
}

// The hunk is within the search distance, and really does match there with no more errors than are
// reported, which are within its budget.
pub spec fn is_within_limits<T>(
  place: Placement,
  target: [T],
  hunk: Hunk<T>,
  distance: Size,
  equal: pure fn(T, T) -> Bool,
) -> Bool {
  place.offset.abs() <= distance
    and place.errors <= hunk.budget
    and place.cuts().fits(target, hunk.expected() + place.offset, hunk.pieces(), equal)
}

// No match within the distance is better than this one, which is within the hunk's budget, and no
// way to line the hunk up with it is better than the reported stretch.
pub spec fn belongs_at<T>(
  place: Placement,
  target: [T],
  hunk: Hunk<T>,
  distance: Size,
  equal: pure fn(T, T) -> Bool,
) -> Bool {
  from = hunk.expected() + place.offset
  is_within_limits(place, target, hunk, distance, equal)
    and search.is_best(from, place.errors, target, hunk.pattern(), hunk.expected(), distance, equal)
    and alignment.beats_every_cut(place.cuts(), place.errors, target, from, hunk.pieces(), equal)
}

// The hunk's removal budget forbids its edit at this place.
pub spec fn is_conflict<T>(
  place: Placement,
  target: [T],
  hunk: Hunk<T>,
  equal: pure fn(T, T) -> Bool,
) -> Bool {
  is_over_removal_budget(place, target, hunk, equal)
    or (hunk.removal_budget == 0 and has_lost_its_neighbors(place, target, hunk, equal))
}

// The hunk has a removal budget, and the stretch differs from what it removes by more than that.
pub spec fn is_over_removal_budget<T>(
  place: Placement,
  target: [T],
  hunk: Hunk<T>,
  equal: pure fn(T, T) -> Bool,
) -> Bool {
  hunk.removal_budget is some(limit)
    and place.start <= place.end <= target.size
    and edit_distance(hunk.remove, target[place.start..place.end], equal) > limit
}

// The hunk only inserts and has some context, but neither the last of its before nor the first of
// its after is beside this place.
pub spec fn has_lost_its_neighbors<T>(
  place: Placement,
  target: [T],
  hunk: Hunk<T>,
  equal: pure fn(T, T) -> Bool,
) -> Bool {
  keeps_left = hunk.before.size > 0
    and 0 < place.start <= target.size
    and equal(hunk.before[hunk.before.size - 1], target[place.start - 1])
  keeps_right =
    hunk.after.size > 0 and place.end < target.size and equal(hunk.after[0], target[place.end])
  hunk.remove.is_empty() and hunk.pattern().size > 0 and not keeps_left and not keeps_right
}

// This is the outcome of a hunk that has the target to itself, and isn't skipped.
pub spec fn is_right_alone<T>(
  outcome: Outcome,
  target: [T],
  hunk: Hunk<T>,
  distance: Size,
  equal: pure fn(T, T) -> Bool,
) -> Bool {
  is_in_range = -distance <= hunk.expected() <= target.size + distance
  match outcome {
    :applied(place) => belongs_at(place, target, hunk, distance, equal)
      and not is_conflict(place, target, hunk, equal)
    :rejected(:conflict(place)) =>
      belongs_at(place, target, hunk, distance, equal) and is_conflict(place, target, hunk, equal)
    :rejected(:out_of_range) => not is_in_range
    :rejected(:no_match) => is_in_range
      and search.has_no_match(target, hunk.pattern(), hunk.expected(), distance, hunk.budget, equal)
    :rejected(:overlaps(_)) | :rejected(:already_applied(_)) => false
  }
}

// Without skipping, the hunk would have no match or be a conflict.
pub spec fn is_refused_alone<T>(
  target: [T],
  hunk: Hunk<T>,
  distance: Size,
  equal: pure fn(T, T) -> Bool,
) -> Bool {
  search.has_no_match(target, hunk.pattern(), hunk.expected(), distance, hunk.budget, equal)
    or any place: Placement {
      belongs_at(place, target, hunk, distance, equal) and is_conflict(place, target, hunk, equal)
    }
}

// On each side, a copy of the hunk's result at this offset has context or reaches the target's end.
pub spec fn is_closed_in<T>(offset: Int, target: [T], hunk: Hunk<T>) -> Bool {
  start = hunk.expected() + offset
  (hunk.before.size > 0 or start == 0)
    and (hunk.after.size > 0 or start + hunk.edited().size == target.size)
}

// The nearest copy of the hunk's result is at this offset. If the hunk's own best match has no
// errors, it's no nearer than that copy and doesn't contain it. If the hunk would be refused, the
// copy is closed in.
pub spec fn is_already_applied<T>(
  offset: Int,
  target: [T],
  hunk: Hunk<T>,
  distance: Size,
  equal: pure fn(T, T) -> Bool,
) -> Bool {
  start = hunk.expected() + offset
  hunk.edited().size > 0
    and search.is_nearest_copy(start, target, hunk.edited(), hunk.expected(), distance, equal)
    and (is_closed_in(offset, target, hunk) or not is_refused_alone(target, hunk, distance, equal))
    and every own in 0..=target.size {
      if search.is_best(own, 0, target, hunk.pattern(), hunk.expected(), distance, equal) {
        (own - hunk.expected()).abs() >= offset.abs()
          and not (own <= start and start + hunk.edited().size <= own + hunk.pattern().size)
      }
    }
}

// The hunk is skipped, with the right offset, just if it's already applied.
pub spec fn is_skipped_if_applied<T>(
  outcome: Outcome,
  target: [T],
  hunk: Hunk<T>,
  distance: Size,
  equal: pure fn(T, T) -> Bool,
) -> Bool {
  if outcome is :rejected(:already_applied(offset)) {
    is_already_applied(offset, target, hunk, distance, equal)
  } else {
    is_still_to_apply(target, hunk, distance, equal)
  }
}

pub spec fn is_still_to_apply<T>(
  target: [T],
  hunk: Hunk<T>,
  distance: Size,
  equal: pure fn(T, T) -> Bool,
) -> Bool {
  every offset in -distance..=distance {
    not is_already_applied(offset, target, hunk, distance, equal)
  }
}

// If the hunk's result is anywhere within the distance, the hunk isn't applied with errors. If it
// has context on both sides, it isn't reported as a conflict or as having no place either.
pub spec fn respects_its_result<T>(
  outcome: Outcome,
  target: [T],
  hunk: Hunk<T>,
  distance: Size,
  equal: pure fn(T, T) -> Bool,
) -> Bool {
  every start in hunk.expected() - distance..=hunk.expected() + distance {
    if hunk.edited().size > 0 and search.is_at(target, hunk.edited(), start, equal) {
      outcome.is_skipped()
        or (outcome is :applied(place) and place.errors == 0)
        or outcome is :rejected(:overlaps(_))
        or ((hunk.before.is_empty() or hunk.after.is_empty())
          and outcome is :rejected(:conflict(_) | :no_match))
    }
  }
}

// If all that the hunk expects is somewhere within the distance, it's applied with no errors,
// unless another hunk is in its way.
pub spec fn takes_any_intact_copy<T>(
  outcome: Outcome,
  target: [T],
  hunk: Hunk<T>,
  distance: Size,
  equal: pure fn(T, T) -> Bool,
) -> Bool {
  every start in hunk.expected() - distance..=hunk.expected() + distance {
    if search.is_at(target, hunk.pattern(), start, equal) {
      (outcome is :applied(place) and place.errors == 0) or outcome is :rejected(:overlaps(_))
    }
  }
}

// The replaced stretch is the size of the hunk's removal, give or take its errors. With no errors,
// it's just those elements.
pub spec fn removes_what_it_meant_to<T>(
  place: Placement,
  target: [T],
  hunk: Hunk<T>,
  equal: pure fn(T, T) -> Bool,
) -> Bool {
  (place.end - place.start - hunk.remove.size).abs() <= place.errors
    and (place.errors > 0 or search.is_at(target, hunk.remove, place.start, equal))
}

// With a removal budget of 0, an applied hunk removes just the elements that it names. A hunk only
// has a conflict if its match has errors, and what it removes or else its neighbors have changed.
pub spec fn respects_changes<T>(
  outcome: Outcome,
  target: [T],
  hunk: Hunk<T>,
  equal: pure fn(T, T) -> Bool,
) -> Bool {
  match outcome {
    :applied(place) => hunk.removal_budget != 0 or is_unchanged(place, target, hunk, equal)
    :rejected(:conflict(place)) => place.errors > 0
      and if hunk.remove.is_empty() {
        hunk.removal_budget == 0 and has_lost_its_neighbors(place, target, hunk, equal)
      } else {
        not is_unchanged(place, target, hunk, equal)
      }
    :rejected(_) => true
  }
}

// The stretch is just the elements that the hunk removes.
pub spec fn is_unchanged<T>(
  place: Placement,
  target: [T],
  hunk: Hunk<T>,
  equal: pure fn(T, T) -> Bool,
) -> Bool {
  place.end == place.start + hunk.remove.size
    and search.is_at(target, hunk.remove, place.start, equal)
}

// Nowhere within the distance does the hunk have fewer errors than the winner has.
pub spec fn matches_no_better_than<T>(
  winner: Placement,
  target: [T],
  hunk: Hunk<T>,
  distance: Size,
  equal: pure fn(T, T) -> Bool,
) -> Bool {
  search.has_no_match(target, hunk.pattern(), hunk.expected(), distance, winner.errors - 1, equal)
}

// The other hunk was applied and is in the way of this hunk's place. Of all such hunks, its edit
// comes first.
pub spec fn is_blocked<T>(
  place: Placement,
  index: Int,
  other: Int,
  hunks: [Hunk<T>],
  outcomes: [Outcome],
) -> Bool {
  other != index
    and outcomes.get(other) is some(:applied(winner))
    and is_in_the_way(winner, other, place, index, hunks)
    and every i, outcome in outcomes {
      if i != other
          and outcome is :applied(rival)
          and is_in_the_way(rival, i, place, index, hunks) {
        comes_first(winner, other, rival, i, hunks)
      }
    }
}

// The edits collide, and `a` has fewer errors, or has as many and comes first.
pub spec fn is_in_the_way<T>(
  a: Placement,
  a_index: Int,
  b: Placement,
  b_index: Int,
  hunks: [Hunk<T>],
) -> Bool {
  a.start < b.end
    and b.start < a.end
    and (a.errors < b.errors
      or (a.errors == b.errors and comes_first(a, a_index, b, b_index, hunks)))
}

// Edits go by their starts and then shortest first, in the target and then in the original. Other
// ties go in the patch's order.
pub spec fn comes_first<T>(
  a: Placement,
  a_index: Int,
  b: Placement,
  b_index: Int,
  hunks: [Hunk<T>],
) -> Bool {
  a_hunk = hunks.get(a_index) else return false
  b_hunk = hunks.get(b_index) else return false
  if a.start != b.start { return a.start < b.start }
  if a.end != b.end { return a.end < b.end }
  if a_hunk.position != b_hunk.position { return a_hunk.position < b_hunk.position }
  if a_hunk.remove.size != b_hunk.remove.size { return a_hunk.remove.size < b_hunk.remove.size }
  a_index < b_index
}

// The applied hunks are listed in the order of their edits.
pub spec fn is_in_sequence<T>(order: [Size], hunks: [Hunk<T>], outcomes: [Outcome]) -> Bool {
  every i in 0..order.size {
    every j in 0..i {
      if outcomes.get(order[j]) is some(:applied(earlier))
          and outcomes.get(order[i]) is some(:applied(later)) {
        comes_first(earlier, order[j], later, order[i], hunks)
      }
    }
  }
}

// Of two edits at one point, the second didn't come before the first in the original.
pub spec fn keeps_the_original_order<T>(
  order: [Size],
  hunks: [Hunk<T>],
  outcomes: [Outcome],
) -> Bool {
  every i in 0..order.size {
    every j in 0..i {
      if outcomes.get(order[j]) is some(:applied(earlier))
          and outcomes.get(order[i]) is some(:applied(later))
          and earlier.start == later.end {
        hunks.get(order[j]) is some(first)
          and hunks.get(order[i]) is some(second)
          and not second.is_ahead_of(first)
      }
    }
  }
}

// In the original, this edit is wholly before the other. Of two insertions at one position, neither
// is ahead.
pub spec fn Hunk.is_ahead_of(self, other: Hunk<T>) -> Bool {
  @position + @remove.size <= other.position and @position < other.position + other.remove.size
}

// The target has the hunk's context and removed elements exactly where the hunk expects them.
pub spec fn is_in_place<T>(target: [T], hunk: Hunk<T>, equal: pure fn(T, T) -> Bool) -> Bool {
  search.is_at(target, hunk.pattern(), hunk.expected(), equal)
}

// Ordinary patching also needs this. The hunks' contexts may still overlap.
pub spec fn are_disjoint<T>(hunks: [Hunk<T>]) -> Bool {
  every i, a in hunks {
    every j, b in hunks {
      i == j or a.position + a.remove.size <= b.position or b.position + b.remove.size <= a.position
    }
  }
}

pub spec fn is_unmoved<T>(outcome: Outcome, hunk: Hunk<T>) -> Bool {
  outcome is :applied(place)
    and place.offset == 0
    and place.errors == 0
    and place.start == hunk.position
    and place.end == hunk.position + hunk.remove.size
}

// The order has each hunk once, by position. At one position, insertions come in the patch's order,
// and then any hunk that removes something.
pub spec fn is_plain_order<T>(order: [Size], hunks: [Hunk<T>]) -> Bool {
  (every index in order { index < hunks.size })
    and (every index in 0..hunks.size { order.has(index) })
    and every i in 0..order.size {
      every j in 0..i {
        a = hunks[order[j]]
        b = hunks[order[i]]
        a.position < b.position
          or (a.position == b.position
            and a.remove.is_empty()
            and (b.remove.size > 0 or order[j] < order[i]))
      }
    }
}

// Ordinary patching, which makes each edit at its own position, from the last to the first.
pub spec fn patched_plainly<T>(items: [T], hunks: [Hunk<T>], order: [Size]) -> [T] {
  decreases order.size

  last = order.last() else return items
  hunk = hunks.get(last) else return []
  end = hunk.position + hunk.remove.size
  if end > items.size { return [] }
  edited = items[..hunk.position] + hunk.insert + items[end..]
  patched_plainly(edited, hunks, order[..order.size - 1])
}

spec fn has_no_repeats(order: [Size]) -> Bool {
  every i in 0..order.size {
    every j in 0..i { order[j] != order[i] }
  }
}

pub spec fn lists_the_applied(order: [Size], outcomes: [Outcome]) -> Bool {
  has_no_repeats(order)
    and (every index in order { index < outcomes.size and outcomes[index] is :applied(_) })
    and every index, outcome in outcomes {
      if outcome is :applied(_) { order.has(index) }
    }
}

// Each edit in the order ends before any later one starts.
pub spec fn are_apart(order: [Size], outcomes: [Outcome]) -> Bool {
  every i in 0..order.size {
    every j in 0..i {
      outcomes.get(order[j]) is some(:applied(earlier))
        and outcomes.get(order[i]) is some(:applied(later))
        and earlier.end <= later.start
    }
  }
}

// target[..until], with each listed hunk's insertion in place of the stretch that it reports.
pub spec fn spliced<T>(
  target: [T],
  hunks: [Hunk<T>],
  outcomes: [Outcome],
  order: [Size],
  until: Int,
) -> [T] {
  if not (0 <= until <= target.size) { return [] }
  last = order.last() else return target[..until]
  hunk = hunks.get(last) else return []
  some(:applied(place)) = outcomes.get(last) else return []
  if place.end > until { return [] }
  spliced(target, hunks, outcomes, order[..order.size - 1], place.start)
    + hunk.insert
    + target[place.end..until]
}
