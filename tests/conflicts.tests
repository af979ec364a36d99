// Cases for the removal budget, and for the neighbors that an insertion has to keep.
import fuzzypatch { Hunk, Placement }
import ./helpers { expect_conflict_either_way, hunk, patch, patch_skipping, prose_patch, replacing }

fn raise(removal_budget: Size?) -> Hunk<u8> {
  replacing("pay 100 now", 4, 7, "200", removal_budget)
}

test "a hunk that's over its removal budget is a conflict, and changes nothing" {
  patched = patch("pay 900 now", [raise(removal_budget: 0)], distance: 50)
  expect patched.text == "pay 900 now"
  expect patched.outcomes
    == [:rejected(:conflict(Placement { offset: 0, errors: 1, start: 4, end: 7 }))]
  expect "{patched.outcomes[0]}" == "rejected: conflicts with a change at 4..7"
}

test "within its removal budget, or with none, a hunk overwrites a change" {
  for change in [raise(1), raise(1 << 56), raise(none)] {
    expect patch("pay 900 now", [change], distance: 50).text == "pay 200 now"
  }
}

test "drift in the context, or beside the removal, is no conflict" {
  start = each("Pay ", "pay $")
  patched = patch("{start}100 now", [raise(removal_budget: 0)], distance: 50)
  expect patched.text == "{start}200 now"
  expect patched.outcomes[0] is :applied(place) and place.errors == 1
}

test "an element that drifted in beside the removal is kept, even if it repeats the last" {
  expect patch("pay 1000 now", [raise(removal_budget: 0)], distance: 50).text == "pay 2000 now"
}

test "a hunk that has no place keeps that reason, whatever its removal budget" {
  strict = raise(removal_budget: 0)
  expect patch("pay 999 now", [strict], distance: 50).outcomes == [:rejected(:no_match)]
  expect patch("pay 900 now", [Hunk { ..strict, position: 99 }], distance: 50).outcomes
    == [:rejected(:out_of_range)]
}

test "a conflict isn't moved to a place where it would have none" {
  patched = patch("pay 900 now, Pay 100 now", [raise(removal_budget: 0)], distance: 50)
  expect patched.outcomes[0] is :rejected(:conflict(place)) and place.offset == 0
}

test "a conflict blocks no other hunk" {
  hunks = [raise(removal_budget: 0), replacing("pay 100 now", 6, 7, "5", removal_budget: 0)]
  patched = patch("pay 900 now", hunks, distance: 50)
  expect patched.text == "pay 905 now"
  expect patched.outcomes[0] is :rejected(:conflict(_))
  expect patched.outcomes[1] is :applied(place) and place.errors == 1
}

test "a changed element at an edge with no context is left, unless that's a conflict" {
  dog = replacing("the cat", 4, 7, "dog")
  expect patch("the cab", [dog], distance: 50).text == "the dogb"
  expect patch("the cab", [Hunk { ..dog, removal_budget: 0 }], distance: 50).outcomes
    == [:rejected(:conflict(Placement { offset: 0, errors: 1, start: 4, end: 6 }))]
}

fn oat(removal_budget: Size?) -> Hunk<u8> {
  Hunk.from_edit("buy milk".bytes, 4, 4, "oat ".bytes, 4, 4, removal_budget)
}

test "with a removal budget of 0, an insertion has to keep one of its neighbors" {
  expect patch_skipping("buy silk", [oat(removal_budget: 0)], 500).text == "buy oat silk"
  expect patch_skipping("buy-milk", [oat(removal_budget: 0)], 500).text == "buy-oat milk"
  expect_conflict_either_way("buy-silk", [oat(removal_budget: 0)], 500, start: 4, end: 4)
}

test "with a larger removal budget, or none, an insertion needs no neighbor" {
  for hunk in [oat(removal_budget: 1), oat(removal_budget: none)] {
    expect patch_skipping("buy-silk", [hunk], 500).text == "buy-oat silk"
  }
}

test "an insertion that has no context needs no neighbor" {
  bare = Hunk { ..oat(removal_budget: 0), before: [], after: [] }
  expect patch_skipping("buy-silk", [bare], 500).text == "buy-oat silk"
}

test "a hunk that neither removes nor inserts has to keep a neighbor too" {
  idle = hunk(4, "buy ", "", "", "milk", budget: 4, removal_budget: 0)
  expect_conflict_either_way("buy-silk", [idle], 500, start: 4, end: 4)
  patch("buy silk", [idle], 500, skip_applied: each(false, true))
    .expect_applied("buy silk", offset: 0, errors: 1)
}

test "the target's start isn't a neighbor" {
  leading = hunk(0, "", "", "oat ", "milk", budget: 2, removal_budget: 0)
  expect patch_skipping("mild", [leading], 500).text == "oat mild"
  expect_conflict_either_way("silk", [leading], 500, start: 0, end: 0)
}

test "a line that's added at the end doesn't land inside one that has been extended" {
  end = each("", "$")
  hunks = prose_patch("Call the plumber at 10\n{end}", "Call the plumber at 10\nBuy milk\n{end}")
  expect_conflict_either_way("Call the plumber at 10:30\n{end}", hunks, 500, start: 23, end: 23)
  expect patch_skipping("Call the plumber at 11\n{end}", hunks, 500).text
    == "Call the plumber at 11\nBuy milk\n{end}"
}

test "an insertion that keeps one neighbor can still split a change" {
  hunks = prose_patch("Call the plumber at 10", "Call the plumber at 10\nBuy milk")
  expect patch_skipping("Call the plumber at 10:30", hunks, 500).text
    == "Call the plumber at 10\nBuy milk:30"
}
