// Puts the hunks' edits in order, settles their overlaps and makes them.

part of fuzzypatch

// Returns the hunks' indexes, sorted by where their edits fall. Edits that drift has brought
// together keep their original order, and since the sort is stable, other ties keep the patch's.
fn sequence_order<T>(hunks: [Hunk<T>], outcomes: [Outcome]) -> List<Size> {
  proved require outcomes.size == hunks.size
  claim never panics
  claim result.size == hunks.size
  claim every index in result { index < hunks.size }
  claim every index in 0..hunks.size { result.has(index) }
  claim has_no_repeats(result)
  claim is_in_sequence(result, hunks, outcomes)

  var order = List<Size>.filled_by(hunks.size, index => index)
  order.sort_by(index => match outcomes[index] {
    :applied(place) => (place.start, place.end, hunks[index].position, hunks[index].remove.size)
    :rejected(_) => (0, 0, 0, 0)
  })

  order
}

// Goes through the hunks in the given order, and rejects each whose edit starts before the last one
// that was kept has ended. Returns the ones that are kept. `_hunks` is only for the proofs.
fn reject_overlaps<T>(edit outcomes: [Outcome], order: [Size], _hunks: [Hunk<T>]) -> List<Size> {
  proved require every index in order { index < outcomes.size }
  proved require every index in 0..outcomes.size { order.has(index) }
  proved require has_no_repeats(order)
  proved require is_in_sequence(order, _hunks, outcomes)
  proved require every outcome in outcomes {
    if outcome is :applied(place) { place.start <= place.end }
  }

  claim never panics
  claim outcomes.size == old outcomes.size
  claim every i, outcome in outcomes {
    outcome == (old outcomes)[i] or has_lost_its_place(i, _hunks, old outcomes, outcomes)
  }

  claim lists_the_applied(result, outcomes)
  claim are_apart(result, outcomes)
  claim is_in_sequence(result, _hunks, outcomes)

  var kept = List<Size>(), free_from = 0
  for done, index in order {
    // A hunk is only blocked by one that's been kept, which is never rejected later.
    invariant every i, outcome in outcomes {
      outcome == (old outcomes)[i]
        or (outcome is :rejected(:overlaps(other))
          and kept.has(other)
          and (old outcomes)[i] is :applied(place)
          and is_blocked(place, i, other, _hunks, old outcomes))
    }

    // This is why only the last edit that was kept has to be looked at.
    invariant every i in kept {
      i < outcomes.size and outcomes[i] is :applied(place) and place.end <= free_from
    }

    invariant every i in kept {
      any earlier in 0..done { order[earlier] == i }
    }

    invariant every earlier in 0..done {
      if outcomes[order[earlier]] is :applied(_) { kept.has(order[earlier]) }
    }

    invariant if kept.last() is some(last) {
      outcomes[last] is :applied(place) and place.end == free_from
    } else {
      free_from == 0
    }

    :applied(place) = outcomes[index] else continue
    if place.start < free_from {
      outcomes[index] = :rejected(:overlaps(kept[kept.size - 1]))
    } else {
      kept.push(index)
      free_from = place.end
    }
  }

  kept
}

// Copies the target, with the edits of the listed hunks made in it.
fn splice<T: Copy>(target: [T], hunks: [Hunk<T>], outcomes: [Outcome], order: [Size]) -> List<T> {
  proved require outcomes.size == hunks.size
  proved require lists_the_applied(order, outcomes) and are_apart(order, outcomes)
  proved require every outcome in outcomes {
    if outcome is :applied(place) { place.start <= place.end <= target.size }
  }

  claim never panics
  claim identical(result, spliced(target, hunks, outcomes, order, target.size))

  var items = List<T>(), copied = 0
  for index in order {
    :applied(place) = outcomes[index] else panic("the order only lists applied hunks")
    items.extend(target[copied..place.start])
    items.extend(hunks[index].insert)
    copied = place.end
  }

  items.extend(target[copied..])
  items
}

// The hunk is rejected for an overlap, and the hunk that it names does block the place that was
// found for it.
spec fn has_lost_its_place<T>(
  index: Int,
  hunks: [Hunk<T>],
  found: [Outcome],
  outcomes: [Outcome],
) -> Bool {
  outcomes.get(index) is some(:rejected(:overlaps(other)))
    and found.get(index) is some(:applied(place))
    and is_blocked(place, index, other, hunks, outcomes)
}
