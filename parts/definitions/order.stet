// Defines the order of the applied hunks' edits, and the sequence that they make.

part of fuzzypatch

// Edits go by their starts and then shortest first, in the target and then in the original. Other
// ties go in the patch's order.
pub spec fn comes_first<T>(
  a: Placement,
  a_index: Int,
  b: Placement,
  b_index: Int,
  hunks: [Hunk<T>],
) -> Bool {
  a_hunk = hunks.get(a_index) else return false
  b_hunk = hunks.get(b_index) else return false
  if a.start != b.start { return a.start < b.start }
  if a.end != b.end { return a.end < b.end }
  if a_hunk.position != b_hunk.position { return a_hunk.position < b_hunk.position }
  if a_hunk.remove.size != b_hunk.remove.size { return a_hunk.remove.size < b_hunk.remove.size }
  a_index < b_index
}

// The applied hunks are listed in the order of their edits.
pub spec fn is_in_sequence<T>(order: [Size], hunks: [Hunk<T>], outcomes: [Outcome]) -> Bool {
  every i in 0..order.size {
    every j in 0..i {
      if outcomes.get(order[j]) is some(:applied(earlier))
          and outcomes.get(order[i]) is some(:applied(later)) {
        comes_first(earlier, order[j], later, order[i], hunks)
      }
    }
  }
}

pub spec fn lists_the_applied(order: [Size], outcomes: [Outcome]) -> Bool {
  has_no_repeats(order)
    and (every index in order { index < outcomes.size and outcomes[index] is :applied(_) })
    and every index, outcome in outcomes {
      if outcome is :applied(_) { order.has(index) }
    }
}

spec fn has_no_repeats(order: [Size]) -> Bool {
  every i in 0..order.size {
    every j in 0..i { order[j] != order[i] }
  }
}

// Each edit in the order ends before any later one starts.
pub spec fn are_apart(order: [Size], outcomes: [Outcome]) -> Bool {
  every i in 0..order.size {
    every j in 0..i {
      outcomes.get(order[j]) is some(:applied(earlier))
        and outcomes.get(order[i]) is some(:applied(later))
        and earlier.end <= later.start
    }
  }
}

// target[..until], with each listed hunk's insertion in place of the stretch that it reports.
pub spec fn spliced<T>(
  target: [T],
  hunks: [Hunk<T>],
  outcomes: [Outcome],
  order: [Size],
  until: Int,
) -> [T] {
  if not (0 <= until <= target.size) { return [] }
  last = order.last() else return target[..until]
  hunk = hunks.get(last) else return []
  some(:applied(place)) = outcomes.get(last) else return []
  if place.end > until { return [] }
  spliced(target, hunks, outcomes, order[..order.size - 1], place.start)
    + hunk.insert
    + target[place.end..until]
}

// The rest of this file is for the cross-checks.

// Of two edits at one point, the second didn't come before the first in the original.
pub spec fn keeps_the_original_order<T>(
  order: [Size],
  hunks: [Hunk<T>],
  outcomes: [Outcome],
) -> Bool {
  every i in 0..order.size {
    every j in 0..i {
      if outcomes.get(order[j]) is some(:applied(earlier))
          and outcomes.get(order[i]) is some(:applied(later))
          and earlier.start == later.end {
        hunks.get(order[j]) is some(first)
          and hunks.get(order[i]) is some(second)
          and not second.is_ahead_of(first)
      }
    }
  }
}

// In the original, this edit is wholly before the other. Of two insertions at one position, neither
// is ahead.
pub spec fn Hunk.is_ahead_of(self, other: Hunk<T>) -> Bool {
  @end() <= other.position and @position < other.end()
}
