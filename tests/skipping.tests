// Skips hunks that have already been applied, as a user of the package would.
import fuzzypatch { Hunk, Outcome, Placement }

fn hunk(position: Size, before: Str, remove: Str, insert: Str, after: Str) -> Hunk<u8> {
  Hunk {
    position,
    before: copy before.bytes,
    remove: copy remove.bytes,
    insert: copy insert.bytes,
    after: copy after.bytes,
    budget: 4,
  }
}

fn same(a: u8, b: u8) -> Bool { a == b }

fn patch(target: Str, hunks: [Hunk<u8>], distance: Size = 50) -> (Text, List<Outcome>) {
  patched = fuzzypatch.apply(target.bytes, hunks, distance, same, skip_applied: true)
  (patched.items.utf8_lossy(), patched.outcomes)
}

fn skipped(offset: Int) -> Outcome { :rejected(:already_applied(offset)) }

fn expect_skipped(target: Str, change: Hunk<u8>, offset: Int, distance: Size = 50) {
  (text, outcomes) = patch(target, [change], distance)
  expect text == target and outcomes == [skipped(offset)]
}

fn expect_applied(target: Str, change: Hunk<u8>, expected: Str, offset: Int, errors: Size = 0) {
  (text, outcomes) = patch(target, [change])
  expect text == expected
  expect outcomes[0] is :applied(place) and place.offset == offset and place.errors == errors
}

fn oat() -> Hunk<u8> { hunk(4, "buy ", "", "oat ", "milk") }
fn raise() -> Hunk<u8> { hunk(4, "pay ", "100", "200", " now") }

test "an insertion isn't repeated, whatever its budget" {
  expect_applied("buy milk", oat(), "buy oat milk", offset: 0)
  expect_skipped("buy oat milk", Hunk { ..oat(), budget: each(4, 0) }, offset: 0)
}

test "nothing is skipped unless that's asked for" {
  patched = fuzzypatch.apply("buy oat milk".bytes, [oat()], 50, same)
  expect patched.items.utf8_lossy() == "buy oat oat milk"
}

test "the result has to be within the distance" {
  expect_skipped("Go buy oat milk", oat(), offset: 3, distance: each(50, 3))
  expect patch("Go buy oat milk", [oat()], distance: 2).1 == [:rejected(:no_match)]
  expect patch("buy oat milk", [Hunk { ..oat(), position: 99 }]).1 == [:rejected(:out_of_range)]
}

test "a result that has since been changed isn't recognized" {
  expect_applied("buy oat silk", oat(), "buy oat oat silk", offset: 0, errors: 4)
}

test "the very same change is no conflict, but another is" {
  strict = Hunk { ..raise(), removal_budget: 0 }
  expect_skipped("pay 200 now", strict, offset: 0)
  expect patch("pay 150 now", [strict]).1
    == [:rejected(:conflict(Placement { offset: 0, errors: 1, start: 4, end: 7 }))]
}

test "the caller's equality finds the copy, and is given the result's element first" {
  strict = Hunk { ..raise(), removal_budget: 0 }
  target = "PAY 200 NOW".bytes
  either =
    fuzzypatch.apply(target, [strict], 50, (a, b) => a.lower_ascii() == b.lower_ascii(), true)
  one_way = fuzzypatch.apply(target, [strict], 50, (a, b) => a == b.lower_ascii(), true)
  expect either.outcomes == [skipped(0)] and one_way.outcomes == [skipped(0)]
}

test "a hunk that's skipped blocks no other" {
  (text, outcomes) = patch("pay 200 now", [raise(), hunk(4, "pay ", "100", "300", " now")])
  expect text == "pay 300 now"
  expect outcomes == [skipped(0), :applied(Placement { offset: 0, errors: 1, start: 4, end: 7 })]
}

test "an exact match only wins if it's nearer than the nearest copy" {
  restock = hunk(21, "qty ", "10", "25", " kg;")
  expect_skipped("A: qty 10 kg; B: qty 25 kg;", restock, offset: 0)
  expect_applied("# A: qty 25 kg; B: qty 10 kg;", restock, "# A: qty 25 kg; B: qty 25 kg;", 2)
  expect_skipped("Stock: A: qty 25 kg; B: qty 25 kg;", restock, offset: -7)
  expect_skipped("Stock: A: qty 25 kg; B: qty 10 kg;", restock, offset: -7)
  expect_skipped("Stock: A: qty 10 kg; B: qty 25 kg;", restock, offset: 7)
}

test "or if it contains all of the copy" {
  trim = hunk(11, " sat", " down", "", "")
  expect_applied("Oh, the cat sat down", trim, "Oh, the cat sat", offset: 4)
  expect_skipped("Oh, the cat sat", trim, offset: 4)
  expect_applied("Oh, the cat", hunk(4, "", "Oh, ", "", "the"), "the cat", offset: -4)
}

test "an edit that leaves two copies of its result is skipped at the nearer" {
  joining = hunk(4, "aa", "c", "", "aa")
  expect_applied("..baaacaab", joining, "..baaaaab", offset: 2)
  expect_skipped("..baaaaab", joining, offset: 1)
}

test "a copy that contains the match still counts" {
  expect_skipped("Oh, the cat sat down", hunk(11, " sat", "", " down", ""), offset: 4)
}

test "an empty result never counts" {
  cut = Hunk { ..hunk(0, "", "hi", "", ""), budget: 0 }
  expect_applied("oh hi", cut, "oh ", offset: 3)
  expect patch("oh", [cut]).1 == [:rejected(:no_match)]
}

test "with no drift nothing is skipped, even if the result is there too" {
  again = hunk(11, " sat", "", " down", "")
  expect_applied("the cat sat down", again, "the cat sat down down", offset: 0)
}

test "but it is once another hunk has changed, has moved or overlaps" {
  down = hunk(11, " sat", "", " down", "")
  dog = hunk(4, "the ", "cat", "dog", " sat")
  expect patch("the dog sat down", [down, dog]).1 == [skipped(0), skipped(0)]
  expect patch("the cat sat down", [down, Hunk { ..dog, position: 5 }]).0 == "the dog sat down"
  expect patch("the cat sat down", [down, dog, dog]).0 == "the dog sat down"
  expect patch("the cat sat down", [down, dog]).0 == "the dog sat down down"
}

// Applies a patch to the revision that it has already made.
fn replayed(original: Str, revised: Str, gap: Size = 1) -> Text {
  hunks = fuzzypatch.make_patch(original.bytes, revised.bytes, same, 16, 4, 0, b => b == ' ', gap)
  patch(revised, hunks).0
}

test "a patch that only adds to the end is recognized if the versions have an end marker" {
  expect replayed("buy milk", "buy milk today") == "buy milk today today"
  expect replayed("buy milk ¶", "buy milk today ¶") == "buy milk today ¶"
}

test "an edit in a hunk's context hides its result, unless a gap joins them" {
  original = "please buy milk and 2 eggs"
  revised = "please buy 1 milk and 6 eggs"
  expect replayed(original, revised) == "please buy 1 1 milk and 6 eggs"
  expect replayed(original, revised, gap: 16) == revised
}

test "the largest positions and distances don't overflow" {
  largest = 1 << 56
  expect_skipped("buy oat milk", Hunk { ..oat(), position: largest }, 4 - largest, largest)
}

test "the outcome's text gives the offset" {
  expect "{skipped(3)}" == "rejected: already applied at offset 3"
  expect "{skipped(-7)}" == "rejected: already applied at offset -7"
}
