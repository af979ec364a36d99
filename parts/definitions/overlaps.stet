// Defines which hunk gives way when two edits collide.

part of fuzzypatch

// Hunk `index` would have been applied if it were alone, but the other is in its way there.
pub spec fn gives_way_to<T>(
  other: Int,
  index: Int,
  target: [T],
  hunks: [Hunk<T>],
  outcomes: [Outcome],
  distance: Size,
  equal: pure fn(T, T) -> Bool,
) -> Bool {
  hunk = hunks.get(index) else return false
  any place: Placement {
    belongs_at(place, target, hunk, distance, equal)
      and not is_conflict(place, target, hunk, equal)
      and is_blocked(place, index, other, hunks, outcomes)
  }
}

// The other hunk was applied and is in the way of this hunk's place. Of all such hunks, its edit
// comes first.
pub spec fn is_blocked<T>(
  place: Placement,
  index: Int,
  other: Int,
  hunks: [Hunk<T>],
  outcomes: [Outcome],
) -> Bool {
  other != index
    and outcomes.get(other) is some(:applied(winner))
    and is_in_the_way(winner, other, place, index, hunks)
    and every i, outcome in outcomes {
      if i != other
          and outcome is :applied(blocker)
          and is_in_the_way(blocker, i, place, index, hunks) {
        comes_first(winner, other, blocker, i, hunks)
      }
    }
}

// The edits collide, and `a` has fewer errors, or has as many and comes first.
pub spec fn is_in_the_way<T>(
  a: Placement,
  a_index: Int,
  b: Placement,
  b_index: Int,
  hunks: [Hunk<T>],
) -> Bool {
  a.start < b.end
    and b.start < a.end
    and (a.errors < b.errors
      or (a.errors == b.errors and comes_first(a, a_index, b, b_index, hunks)))
}

// The rest of this file is for the cross-checks.

// A hunk only gives way to one that was applied, and nowhere within the distance does it have fewer
// errors than that one has.
pub spec fn never_loses_to_a_worse_match<T>(
  outcome: Outcome,
  outcomes: [Outcome],
  target: [T],
  hunk: Hunk<T>,
  distance: Size,
  equal: pure fn(T, T) -> Bool,
) -> Bool {
  :rejected(:overlaps(other)) = outcome else return true
  some(:applied(winner)) = outcomes.get(other) else return false
  search.has_no_match(target, hunk.pattern(), hunk.expected(), distance, winner.errors - 1, equal)
}

// No two applied hunks replace stretches that overlap.
pub spec fn never_overlap(outcomes: [Outcome]) -> Bool {
  every i, a in outcomes {
    every j, b in outcomes {
      if i != j and a is :applied(one) and b is :applied(other) {
        one.end <= other.start or other.end <= one.start
      }
    }
  }
}
