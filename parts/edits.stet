// Puts the hunks' edits in order, settles their overlaps and makes them.

part of fuzzypatch

// Returns the hunks' indexes, sorted by where their edits fall. Edits that drift has brought
// together keep their original order, and since the sort is stable, other ties keep the patch's.
fn sequence_order<T>(hunks: [Hunk<T>], outcomes: [Outcome]) -> List<Size> {
  proved require outcomes.size == hunks.size
  claim never panics
  claim result.size == hunks.size
  claim every index in result { index < hunks.size }
  claim every index in 0..hunks.size { result.has(index) }
  claim has_no_repeats(result)
  claim is_in_sequence(result, hunks, outcomes)

  var order = List<Size>.filled_by(hunks.size, index => index)
  order.sort_by(index => match outcomes[index] {
    :applied(place) => (place.start, place.end, hunks[index].position, hunks[index].remove.size)
    :rejected(_) => (0, 0, 0, 0)
  })

  order
}

// A hunk's rank is its place in the order. This returns the ranks from the fewest errors to the
// most, and since the sort is stable, ties keep that order.
fn best_first(order: [Size], outcomes: [Outcome]) -> List<Size> {
  proved require every index in order { index < outcomes.size }
  claim never panics
  claim is_best_first(result, order, outcomes)

  var ranks = List<Size>.filled_by(order.size, rank => rank)
  ranks.sort_by_int(rank => match outcomes[order[rank]] {
    :applied(place) => place.errors
    :rejected(_) => 0
  })

  ranks
}

// Takes the best matches first, and rejects each hunk whose edit collides with one that has been
// kept. Returns the order without the rejected hunks. `_hunks` is only for the proofs.
fn reject_overlaps<T>(edit outcomes: [Outcome], order: [Size], _hunks: [Hunk<T>]) -> List<Size> {
  proved require every index in order { index < outcomes.size }
  proved require every index in 0..outcomes.size { order.has(index) }
  proved require has_no_repeats(order)
  proved require is_in_sequence(order, _hunks, outcomes)
  proved require every outcome in outcomes {
    if outcome is :applied(place) { place.start <= place.end }
  }

  claim never panics
  claim outcomes.size == old outcomes.size
  claim every i, outcome in outcomes {
    outcome == (old outcomes)[i] or has_lost_its_place(i, _hunks, old outcomes, outcomes)
  }

  claim lists_the_applied(result, outcomes)
  claim are_apart(result, outcomes)
  claim is_in_sequence(result, _hunks, outcomes)

  // This has the end of each edit that has been kept, by its rank.
  var ends = MaxTree.new(order.size)
  turns = best_first(order, outcomes)
  for done, rank in turns {
    invariant outcomes.size == old outcomes.size
    invariant every i, outcome in outcomes {
      outcome == (old outcomes)[i] or has_lost_its_place(i, _hunks, old outcomes, outcomes)
    }

    invariant is_settled_until(done, turns, order, ends.numbers, old outcomes, outcomes)

    :applied(place) = outcomes[order[rank]] else continue

    // If the first kept edit that ends after this one's start begins too late, so do the rest.
    if ends.first_above(place.start) is some(first)
        and outcomes[order[first]] is :applied(kept)
        and kept.start < place.end {
      spec before = outcomes
      proof first_is_the_blocker(
        first,
        done,
        turns,
        order,
        ends.numbers,
        _hunks,
        old outcomes,
        outcomes,
      )
      outcomes[order[rank]] = :rejected(:overlaps(order[first]))
      proof rejections_stand(
        order[first],
        done,
        turns,
        order,
        ends.numbers,
        _hunks,
        old outcomes,
        before,
        outcomes,
      )
    } else {
      ends.raise(rank, place.end)
    }
  }

  prove every i in 0..order.size {
    every j in 0..i {
      if outcomes[order[j]] is :applied(earlier) and outcomes[order[i]] is :applied(later) {
        earlier.end <= later.start
      }
    }
  } by {
    prove turns.has(i) and turns.has(j)
  }

  order.filter(index => outcomes[index] is :applied(_))
}

// Copies the target, with the edits of the listed hunks made in it.
fn splice<T: Copy>(target: [T], hunks: [Hunk<T>], outcomes: [Outcome], order: [Size]) -> List<T> {
  proved require outcomes.size == hunks.size
  proved require lists_the_applied(order, outcomes) and are_apart(order, outcomes)
  proved require every outcome in outcomes {
    if outcome is :applied(place) { place.start <= place.end <= target.size }
  }

  claim never panics
  claim identical(result, spliced(target, hunks, outcomes, order, target.size))

  var items = List<T>(), copied = 0
  for index in order {
    :applied(place) = outcomes[index] else panic("the order only lists applied hunks")
    items.extend(target[copied..place.start])
    items.extend(hunks[index].insert)
    copied = place.end
  }

  items.extend(target[copied..])
  items
}

// The hunk is rejected for an overlap, and the hunk that it names does block the place that was
// found for it.
spec fn has_lost_its_place<T>(
  index: Int,
  hunks: [Hunk<T>],
  found: [Outcome],
  outcomes: [Outcome],
) -> Bool {
  outcomes.get(index) is some(:rejected(:overlaps(other)))
    and found.get(index) is some(:applied(place))
    and is_blocked(place, index, other, hunks, outcomes)
}

// Each rank has one turn. Fewer errors go first, and then the lower rank.
spec fn is_best_first(turns: [Size], order: [Size], found: [Outcome]) -> Bool {
  turns.size == order.size
    and (every rank in turns { rank < order.size })
    and (every rank in 0..order.size { turns.has(rank) })
    and has_no_repeats(turns)
    and every i in 0..turns.size {
      every j in 0..i {
        if found.get(order[turns[j]]) is some(:applied(earlier))
            and found.get(order[turns[i]]) is some(:applied(later)) {
          earlier.errors < later.errors or (earlier.errors == later.errors and turns[j] < turns[i])
        }
      }
    }
}

// `ends` has just the edits that were kept in the first `done` turns, and those are apart. The
// hunks that haven't had their turns are as they were found.
spec fn is_settled_until(
  done: Int,
  turns: [Size],
  order: [Size],
  ends: [Size],
  found: [Outcome],
  outcomes: [Outcome],
) -> Bool {
  0 <= done <= turns.size
    and ends.size == order.size
    and outcomes.size == found.size
    and (every index in order { index < outcomes.size })
    and (every rank in turns { rank < order.size })
    and (every turn, rank in turns {
      outcome = outcomes[order[rank]]
      ends[rank] == (if turn < done and outcome is :applied(place) { place.end } else { 0 })
        and (outcome == found[order[rank]] or (turn < done and outcome is :rejected(_)))
    })
    and every i in 0..done {
      every j in 0..done {
        if turns[j] < turns[i]
            and outcomes[order[turns[j]]] is :applied(earlier)
            and outcomes[order[turns[i]]] is :applied(later) {
          earlier.end <= later.start
        }
      }
    }
}
