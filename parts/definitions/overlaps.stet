// Defines which hunk gives way when two edits collide.

part of fuzzypatch

// The other hunk was applied and is in the way of this hunk's place. Of all such hunks, its edit
// comes first.
pub spec fn is_blocked<T>(
  place: Placement,
  index: Int,
  other: Int,
  hunks: [Hunk<T>],
  outcomes: [Outcome],
) -> Bool {
  other != index
    and outcomes.get(other) is some(:applied(winner))
    and is_in_the_way(winner, other, place, index, hunks)
    and every i, outcome in outcomes {
      if i != other
          and outcome is :applied(rival)
          and is_in_the_way(rival, i, place, index, hunks) {
        comes_first(winner, other, rival, i, hunks)
      }
    }
}

// The edits collide, and `a` has fewer errors, or has as many and comes first.
pub spec fn is_in_the_way<T>(
  a: Placement,
  a_index: Int,
  b: Placement,
  b_index: Int,
  hunks: [Hunk<T>],
) -> Bool {
  a.start < b.end
    and b.start < a.end
    and (a.errors < b.errors
      or (a.errors == b.errors and comes_first(a, a_index, b, b_index, hunks)))
}

// Nowhere within the distance does the hunk have fewer errors than the winner has.
pub spec fn matches_no_better_than<T>(
  winner: Placement,
  target: [T],
  hunk: Hunk<T>,
  distance: Size,
  equal: pure fn(T, T) -> Bool,
) -> Bool {
  search.has_no_match(target, hunk.pattern(), hunk.expected(), distance, winner.errors - 1, equal)
}
