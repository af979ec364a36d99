// Merges and replays changes, with the settings that README.md advises.
import fuzzypatch { Growth, Hunk, Outcome }

const distance = 500
const growth = Growth { largest_context: 200, distance }

fn same(a: u8, b: u8) -> Bool { a == b }
fn is_separator(byte: u8) -> Bool { byte == ' ' or byte == '\n' }

fn prose_patch(original: Str, revised: Str) -> List<Hunk<u8>> {
  fuzzypatch.make_patch(original.bytes, revised.bytes, same, 16, 4, 0, is_separator, 1, growth)
}

fn merge(target: Str, hunks: [Hunk<u8>], skip_applied: Bool = true) -> (Text, List<Outcome>) {
  patched = fuzzypatch.apply(target.bytes, hunks, distance, same, skip_applied)
  (patched.items.utf8_lossy(), patched.outcomes)
}

fn expect_conflict(target: Str, hunks: [Hunk<u8>], start: Size, end: Size) {
  for skip_applied in [false, true] {
    (text, outcomes) = merge(target, hunks, skip_applied)
    expect text == target
    expect outcomes is [:rejected(:conflict(place))] and place.start == start and place.end == end
  }
}

test "a line that's added at the end doesn't land inside one that has been extended" {
  end = each("", "$")
  hunks = prose_patch("Call the plumber at 10\n{end}", "Call the plumber at 10\nBuy milk\n{end}")
  expect_conflict("Call the plumber at 10:30\n{end}", hunks, 23, 23)
  expect merge("Call the plumber at 11\n{end}", hunks).0
    == "Call the plumber at 11\nBuy milk\n{end}"
}

fn oat(removal_budget: Size?) -> Hunk<u8> {
  Hunk.from_edit("buy milk".bytes, 4, 4, "oat ".bytes, 4, 4, removal_budget)
}

test "with a removal budget of 0, an insertion has to keep one of its neighbors" {
  expect merge("buy silk", [oat(removal_budget: 0)]).0 == "buy oat silk"
  expect merge("buy-milk", [oat(removal_budget: 0)]).0 == "buy-oat milk"
  expect_conflict("buy-silk", [oat(removal_budget: 0)], 4, 4)
}

test "with a larger removal budget, or none, it needn't" {
  for hunk in [oat(removal_budget: 1), oat(removal_budget: none)] {
    expect merge("buy-silk", [hunk]).0 == "buy-oat silk"
  }
}

test "nor need an insertion that has no context" {
  bare = Hunk { ..oat(removal_budget: 0), before: [], after: [] }
  expect merge("buy-silk", [bare]).0 == "buy-oat silk"
}
