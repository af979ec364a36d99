// Skips hunks that have already been applied, as a user of the package would.
import fuzzypatch { Hunk, Placement }
import ./helpers { expect_conflict_either_way, hunk, patch_skipping, prose_patch, skipped }
import ../test/support/inputs { same }

fn oat() -> Hunk<u8> { hunk(4, "buy ", "", "oat ", "milk", budget: 4) }
fn raise() -> Hunk<u8> { hunk(4, "pay ", "100", "200", " now", budget: 4) }

test "an insertion isn't repeated, whatever its budget" {
  patch_skipping("buy milk", [oat()], 50).expect_applied("buy oat milk", offset: 0)
  patch_skipping("buy oat milk", [Hunk { ..oat(), budget: each(4, 0) }], 50)
    .expect_skipped(offsets: [0])
}

test "nothing is skipped unless that's asked for" {
  patched = fuzzypatch.apply("buy oat milk".bytes, [oat()], 50, same)
  expect patched.items.utf8_lossy() == "buy oat oat milk"
}

test "the result has to be within the distance" {
  patch_skipping("Go buy oat milk", [oat()], distance: each(50, 3)).expect_skipped(offsets: [3])
  expect patch_skipping("Go buy oat milk", [oat()], distance: 2).outcomes == [:rejected(:no_match)]
  expect patch_skipping("buy oat milk", [Hunk { ..oat(), position: 99 }], 50).outcomes
    == [:rejected(:out_of_range)]
}

test "a result that has since been changed isn't recognized" {
  patch_skipping("buy oat silk", [oat()], 50)
    .expect_applied("buy oat oat silk", offset: 0, errors: 4)
}

test "the very same change is no conflict, but another is" {
  strict = Hunk { ..raise(), removal_budget: 0 }
  patch_skipping("pay 200 now", [strict], 50).expect_skipped(offsets: [0])
  expect patch_skipping("pay 150 now", [strict], 50).outcomes
    == [:rejected(:conflict(Placement { offset: 0, errors: 1, start: 4, end: 7 }))]
}

test "the caller's equality finds the copy, and is given the result's element first" {
  strict = Hunk { ..raise(), removal_budget: 0 }
  target = "PAY 200 NOW".bytes
  either =
    fuzzypatch.apply(target, [strict], 50, (a, b) => a.lower_ascii() == b.lower_ascii(), true)
  one_way = fuzzypatch.apply(target, [strict], 50, (a, b) => a == b.lower_ascii(), true)
  expect either.outcomes == [skipped(0)] and one_way.outcomes == [skipped(0)]
}

test "a hunk that's skipped blocks no other" {
  patched =
    patch_skipping("pay 200 now", [raise(), hunk(4, "pay ", "100", "300", " now", budget: 4)], 50)
  expect patched.text == "pay 300 now"
  expect patched.outcomes
    == [skipped(0), :applied(Placement { offset: 0, errors: 1, start: 4, end: 7 })]
}

test "an exact match that's apart from the nearest copy only wins if it's nearer" {
  restock = hunk(21, "qty ", "10", "25", " kg;", budget: 4)
  patch_skipping("A: qty 10 kg; B: qty 25 kg;", [restock], 50).expect_skipped(offsets: [0])
  patch_skipping("# A: qty 25 kg; B: qty 10 kg;", [restock], 50)
    .expect_applied("# A: qty 25 kg; B: qty 25 kg;", offset: 2)
  patch_skipping("Stock: A: qty 25 kg; B: qty 25 kg;", [restock], 50).expect_skipped(offsets: [-7])
  patch_skipping("Stock: A: qty 25 kg; B: qty 10 kg;", [restock], 50).expect_skipped(offsets: [-7])
  patch_skipping("Stock: A: qty 10 kg; B: qty 25 kg;", [restock], 50).expect_skipped(offsets: [7])
}

test "an exact match wins if it contains all of the nearest copy" {
  trim = hunk(11, " sat", " down", "", "", budget: 4)
  patch_skipping("Oh, the cat sat down", [trim], 50).expect_applied("Oh, the cat sat", offset: 4)
  patch_skipping("Oh, the cat sat", [trim], 50).expect_skipped(offsets: [4])
  patch_skipping("Oh, the cat", [hunk(4, "", "Oh, ", "", "the", budget: 4)], 50)
    .expect_applied("the cat", offset: -4)
}

test "an edit that leaves two copies of its result is skipped at the nearer" {
  joining = hunk(4, "aa", "c", "", "aa", budget: 4)
  patch_skipping("..baaacaab", [joining], 50).expect_applied("..baaaaab", offset: 2)
  patch_skipping("..baaaaab", [joining], 50).expect_skipped(offsets: [1])
}

test "a copy that contains the match still counts" {
  patch_skipping("Oh, the cat sat down", [hunk(11, " sat", "", " down", "", budget: 4)], 50)
    .expect_skipped(offsets: [4])
}

test "an empty result never counts" {
  cut = hunk(0, "", "hi", "", "", budget: 0)
  patch_skipping("oh hi", [cut], 50).expect_applied("oh ", offset: 3)
  expect patch_skipping("oh", [cut], 50).outcomes == [:rejected(:no_match)]
}

test "someone else's change to a number at either end isn't reported as mine" {
  raise = prose_patch("Amount to pay: 100", "Amount to pay: 200")
  expect_conflict_either_way("Amount to pay: 2000", raise, 500, start: 15, end: 18)
  patch_skipping("Amount to pay: 200", raise, 500).expect_skipped(offsets: [0])

  fewer = prose_patch("15 eggs for the party on Friday", "5 eggs for the party on Friday")
  expect_conflict_either_way("25 eggs for the party on Friday", fewer, 500, start: 0, end: 2)
  patch_skipping("5 eggs for the party on Friday", fewer, 500).expect_skipped(offsets: [0])
}

test "an ending that has been reworded isn't reported as removed" {
  hunks = prose_patch("Call the plumber. The door code is 4711", "Call the plumber.")
  expect_conflict_either_way(
    "Call the plumber. The door code is: 4711",
    hunks,
    500,
    start: 17,
    end: 40,
  )
  expect patch_skipping("Call the plumber. Use 4711 to get in", hunks, 500).outcomes
    == [:rejected(:no_match)]
  patch_skipping("Call the plumber.", hunks, 500).expect_skipped(offsets: [0])
}

test "a copy that stops short of the end only counts for a hunk that would be applied" {
  raise = prose_patch("Amount to pay: 100", "Amount to pay: 200")
  expect_conflict_either_way("Amount to pay: 200 today", raise, 500, start: 15, end: 18)
  patch_skipping("Amount to pay: 2000", [Hunk { ..raise[0], removal_budget: none }], 500)
    .expect_skipped(offsets: [0])
}

test "only the nearest copy counts, even if another reaches the end" {
  final = hunk(4, "pay ", "100", "200", "", budget: 2, removal_budget: 0)
  target = "pay 2000, pay 200"
  expect_conflict_either_way(target, [final], 500, start: 4, end: 7)
  patch_skipping(target, [Hunk { ..final, position: 14 }], 500).expect_skipped(offsets: [0])
}

test "with no drift nothing is skipped, even if the result is there too" {
  again = hunk(11, " sat", "", " down", "", budget: 4)
  patch_skipping("the cat sat down", [again], 50).expect_applied("the cat sat down down", offset: 0)
}

test "a hunk that's in place can be skipped once another has changed, has moved or overlaps" {
  down = hunk(11, " sat", "", " down", "", budget: 4)
  dog = hunk(4, "the ", "cat", "dog", " sat", budget: 4)
  expect patch_skipping("the dog sat down", [down, dog], 50).outcomes == [skipped(0), skipped(0)]
  expect patch_skipping("the cat sat down", [down, Hunk { ..dog, position: 5 }], 50).text
    == "the dog sat down"
  expect patch_skipping("the cat sat down", [down, dog, dog], 50).text == "the dog sat down"
  expect patch_skipping("the cat sat down", [down, dog], 50).text == "the dog sat down down"
}

// Applies a patch to the revision that it has already made.
fn replayed(original: Str, revised: Str, gap: Size = 1) -> Text {
  hunks = fuzzypatch.make_patch(original.bytes, revised.bytes, same, 16, 4, 0, b => b == ' ', gap)
  patch_skipping(revised, hunks, 50).text
}

test "a patch that only adds to the end is recognized if the versions have an end marker" {
  expect replayed("buy milk", "buy milk today") == "buy milk today today"
  expect replayed("buy milk ¶", "buy milk today ¶") == "buy milk today ¶"
}

test "an edit in a hunk's context hides its result, unless a gap joins them" {
  original = "please buy milk and 2 eggs"
  revised = "please buy 1 milk and 6 eggs"
  expect replayed(original, revised) == "please buy 1 1 milk and 6 eggs"
  expect replayed(original, revised, gap: 16) == revised
}

test "the largest positions and distances don't overflow" {
  largest = 1 << 56
  patch_skipping("buy oat milk", [Hunk { ..oat(), position: largest }], largest)
    .expect_skipped(offsets: [4 - largest])
}

test "the outcome's text gives the offset" {
  expect "{skipped(3)}" == "rejected: already applied at offset 3"
  expect "{skipped(-7)}" == "rejected: already applied at offset -7"
}
