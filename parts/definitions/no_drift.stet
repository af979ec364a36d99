// Defines ordinary patching, and the patches that are owed it.

part of fuzzypatch

// The target has the hunk's context and removed elements exactly where the hunk expects them.
pub spec fn is_in_place<T>(target: [T], hunk: Hunk<T>, equal: pure fn(T, T) -> Bool) -> Bool {
  search.is_at(target, hunk.pattern(), hunk.expected(), equal)
}

// Ordinary patching also needs this. The hunks' contexts may still overlap.
pub spec fn are_disjoint<T>(hunks: [Hunk<T>]) -> Bool {
  every i, a in hunks {
    every j, b in hunks { i == j or a.end() <= b.position or b.end() <= a.position }
  }
}

pub spec fn is_unmoved<T>(outcome: Outcome, hunk: Hunk<T>) -> Bool {
  outcome is :applied(place)
    and place.offset == 0
    and place.errors == 0
    and place.start == hunk.position
    and place.end == hunk.end()
}

// The order has each hunk once, by position. At one position, insertions come in the patch's order,
// and then any hunk that removes something.
pub spec fn is_plain_order<T>(order: [Size], hunks: [Hunk<T>]) -> Bool {
  (every index in order { index < hunks.size })
    and (every index in 0..hunks.size { order.has(index) })
    and every i in 0..order.size {
      every j in 0..i {
        a = hunks[order[j]]
        b = hunks[order[i]]
        a.position < b.position
          or (a.position == b.position
            and a.remove.is_empty()
            and (b.remove.size > 0 or order[j] < order[i]))
      }
    }
}

// Ordinary patching, which makes each edit at its own position, from the last to the first.
pub spec fn patched_plainly<T>(items: [T], hunks: [Hunk<T>], order: [Size]) -> [T] {
  decreases order.size

  last = order.last() else return items
  hunk = hunks.get(last) else return []
  if hunk.end() > items.size { return [] }
  edited = items[..hunk.position] + hunk.insert + items[hunk.end()..]
  patched_plainly(edited, hunks, order[..order.size - 1])
}
