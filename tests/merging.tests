// Merges and replays changes, with the settings that README.md advises.
import fuzzypatch { Growth, Hunk, Outcome }

const distance = 500
const growth = Growth { largest_context: 200, distance }

fn same(a: u8, b: u8) -> Bool { a == b }
fn is_separator(byte: u8) -> Bool { byte == ' ' or byte == '\n' }

fn prose_patch(original: Str, revised: Str) -> List<Hunk<u8>> {
  fuzzypatch.make_patch(original.bytes, revised.bytes, same, 16, 4, 0, is_separator, 1, growth)
}

fn bases_patch(original: Str, revised: Str, largest_context: Size = 200) -> List<Hunk<u8>> {
  limits = Growth { largest_context, distance }
  fuzzypatch.make_patch(original.bytes, revised.bytes, same, 20, 4, 0, growth: limits)
}

fn contexts(hunks: [Hunk<u8>]) -> List<(Int, Int)> {
  hunks.map(hunk => (hunk.before.size, hunk.after.size))
}

fn merge(target: Str, hunks: [Hunk<u8>], skip_applied: Bool = true) -> (Text, List<Outcome>) {
  patched = fuzzypatch.apply(target.bytes, hunks, distance, same, skip_applied)
  (patched.items.utf8_lossy(), patched.outcomes)
}

fn expect_conflict(target: Str, hunks: [Hunk<u8>], start: Size, end: Size) {
  for skip_applied in [false, true] {
    (text, outcomes) = merge(target, hunks, skip_applied)
    expect text == target
    expect outcomes is [:rejected(:conflict(place))] and place.start == start and place.end == end
  }
}

fn expect_applied(target: Str, hunks: [Hunk<u8>], expected: Str, offset: Int) {
  (text, outcomes) = merge(target, hunks)
  expect text == expected
  expect outcomes is [:applied(place)] and place.offset == offset and place.errors == 0
}

fn expect_skipped(target: Str, hunks: [Hunk<u8>], offsets: [Int]) {
  (text, outcomes) = merge(target, hunks)
  expect text == target
  expect outcomes == offsets.map(offset => Outcome.rejected(:already_applied(offset)))
}

test "a line that's added at the end doesn't land inside one that has been extended" {
  end = each("", "$")
  hunks = prose_patch("Call the plumber at 10\n{end}", "Call the plumber at 10\nBuy milk\n{end}")
  expect_conflict("Call the plumber at 10:30\n{end}", hunks, 23, 23)
  expect merge("Call the plumber at 11\n{end}", hunks).0
    == "Call the plumber at 11\nBuy milk\n{end}"
}

fn oat(removal_budget: Size?) -> Hunk<u8> {
  Hunk.from_edit("buy milk".bytes, 4, 4, "oat ".bytes, 4, 4, removal_budget)
}

test "with a removal budget of 0, an insertion has to keep one of its neighbors" {
  expect merge("buy silk", [oat(removal_budget: 0)]).0 == "buy oat silk"
  expect merge("buy-milk", [oat(removal_budget: 0)]).0 == "buy-oat milk"
  expect_conflict("buy-silk", [oat(removal_budget: 0)], 4, 4)
}

test "with a larger removal budget, or none, it needn't" {
  for hunk in [oat(removal_budget: 1), oat(removal_budget: none)] {
    expect merge("buy-silk", [hunk]).0 == "buy-oat silk"
  }
}

test "nor need an insertion that has no context" {
  bare = Hunk { ..oat(removal_budget: 0), before: [], after: [] }
  expect merge("buy-silk", [bare]).0 == "buy-oat silk"
}

fn tasks(second_status: Str) -> Text {
  "Task 1\n  assigned: nobody\n  status: done\n  priority: normal\n"
    + "Task 2\n  assigned: nobody\n  status: {second_status}\n  priority: normal\n"
}

test "a task is marked done, even though another is done already" {
  heading = "Things to do before the weekend\n"
  hunks = prose_patch(tasks("open"), tasks("done"))
  expect_applied(heading + tasks("open"), hunks, heading + tasks("done"), offset: 32)
  expect_skipped(heading + tasks("done"), hunks, offsets: [32])
  expect contexts(hunks) == [(31, 20)]
}

test "a replay doesn't repeat a line that starts like the next" {
  revised = "Files:\nphotos/summer/2026/bees\nphotos/summer/2026/cats\n$"
  hunks = prose_patch("Files:\nphotos/summer/2026/cats\n$", revised)
  expect_skipped(revised, hunks, offsets: [0])
  expect contexts(hunks) == [(7, 20)]
}

test "nor one that ends like the last, when another hunk has moved it" {
  guests = "Guests for the dinner:\nAnn is coming on Friday\n"
  revised = "{guests}Bob is coming on Friday\nEnd of the list\n$"
  hunks = prose_patch("Old heading to drop soon\n{guests}End of the list\n$", revised)
  expect_skipped(revised, hunks, offsets: [0, -25])
}

fn gene(repeats: Size) -> Text {
  "GATTACATTGGCATCGATTT{"CAG".repeat(repeats)}TTGACCTAGGATCCTTAAGT"
}

test "a run is lengthened on the first try" {
  hunks = bases_patch(gene(19), gene(20))
  expect_applied("TTTTT" + gene(19), hunks, "TTTTT" + gene(20), offset: 5)
  expect contexts(hunks) == [(58, 20)]
}

test "a replay doesn't shorten a run again" {
  expect_skipped(gene(19), bases_patch(gene(20), gene(19)), offsets: [0])
}

test "a hunk only grows for a look-alike if it can outgrow it" {
  expect contexts(bases_patch(gene(19), gene(20), largest_context: 57)) == [(20, 20)]
  expect contexts(bases_patch(gene(19), gene(20), largest_context: 58)) == [(58, 20)]
}

test "someone else's change to a number at either end isn't reported as mine" {
  raise = prose_patch("Amount to pay: 100", "Amount to pay: 200")
  expect_conflict("Amount to pay: 2000", raise, 15, 18)
  expect_skipped("Amount to pay: 200", raise, offsets: [0])

  fewer = prose_patch("15 eggs for the party on Friday", "5 eggs for the party on Friday")
  expect_conflict("25 eggs for the party on Friday", fewer, 0, 2)
  expect_skipped("5 eggs for the party on Friday", fewer, offsets: [0])
}

test "an ending that has been reworded isn't reported as removed" {
  hunks = prose_patch("Call the plumber. The door code is 4711", "Call the plumber.")
  expect_conflict("Call the plumber. The door code is: 4711", hunks, 17, 40)
  expect merge("Call the plumber. Use 4711 to get in", hunks).1 == [:rejected(:no_match)]
  expect_skipped("Call the plumber.", hunks, offsets: [0])
}

test "a run that reaches the start needs a marker there too" {
  line = "water the plants today\n"
  (one, two, three) = ("{line}$", "{line.repeat(2)}$", "{line.repeat(3)}$")
  expect merge(two, prose_patch(three, two)).0 == one
  expect_skipped("^\n{two}", prose_patch("^\n{three}", "^\n{two}"), offsets: [0])
}

test "an insertion that keeps one neighbor can still split a change" {
  hunks = prose_patch("Call the plumber at 10", "Call the plumber at 10\nBuy milk")
  expect merge("Call the plumber at 10:30", hunks).0 == "Call the plumber at 10\nBuy milk:30"
}

test "a copy that stops short of the end only counts for a hunk that would be applied" {
  raise = prose_patch("Amount to pay: 100", "Amount to pay: 200")
  expect_conflict("Amount to pay: 200 today", raise, 15, 18)
  expect_skipped("Amount to pay: 2000", [Hunk { ..raise[0], removal_budget: none }], offsets: [0])
}
