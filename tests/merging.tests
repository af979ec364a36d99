// Merges and replays changes, with the settings that README.md advises.
import fuzzypatch { Growth, Hunk }
import ./helpers { expect_conflict_either_way, patch_skipping, prose_patch }
import ../test/support/inputs { same }

fn bases_patch(original: Str, revised: Str, largest_context: Size = 200) -> List<Hunk<u8>> {
  growth = Growth { largest_context, distance: 500 }
  fuzzypatch.make_patch(original.bytes, revised.bytes, same, 20, 4, 0, growth: growth)
}

fn contexts(hunks: [Hunk<u8>]) -> List<(Int, Int)> {
  hunks.map(hunk => (hunk.before.size, hunk.after.size))
}

fn tasks(second_status: Str) -> Text {
  "Task 1\n  assigned: nobody\n  status: done\n  priority: normal\n"
    + "Task 2\n  assigned: nobody\n  status: {second_status}\n  priority: normal\n"
}

test "a task is marked done, even though another is done already" {
  heading = "Things to do before the weekend\n"
  hunks = prose_patch(tasks("open"), tasks("done"))
  patch_skipping(heading + tasks("open"), hunks, 500)
    .expect_applied(heading + tasks("done"), offset: 32)
  patch_skipping(heading + tasks("done"), hunks, 500).expect_skipped(offsets: [32])
  expect contexts(hunks) == [(31, 20)]
}

test "a replay doesn't repeat a line that starts like the next" {
  revised = "Files:\nphotos/summer/2026/bees\nphotos/summer/2026/cats\n$"
  hunks = prose_patch("Files:\nphotos/summer/2026/cats\n$", revised)
  patch_skipping(revised, hunks, 500).expect_skipped(offsets: [0])
  expect contexts(hunks) == [(7, 20)]
}

test "nor one that ends like the last, when another hunk has moved it" {
  guests = "Guests for the dinner:\nAnn is coming on Friday\n"
  revised = "{guests}Bob is coming on Friday\nEnd of the list\n$"
  hunks = prose_patch("Old heading to drop soon\n{guests}End of the list\n$", revised)
  patch_skipping(revised, hunks, 500).expect_skipped(offsets: [0, -25])
}

fn gene(repeats: Size) -> Text {
  "GATTACATTGGCATCGATTT{"CAG".repeat(repeats)}TTGACCTAGGATCCTTAAGT"
}

test "a run is lengthened on the first try" {
  hunks = bases_patch(gene(19), gene(20))
  patch_skipping("TTTTT" + gene(19), hunks, 500).expect_applied("TTTTT" + gene(20), offset: 5)
  expect contexts(hunks) == [(58, 20)]
}

test "a replay doesn't shorten a run again" {
  patch_skipping(gene(19), bases_patch(gene(20), gene(19)), 500).expect_skipped(offsets: [0])
}

test "a hunk only grows for a look-alike if it can outgrow it" {
  expect contexts(bases_patch(gene(19), gene(20), largest_context: 57)) == [(20, 20)]
  expect contexts(bases_patch(gene(19), gene(20), largest_context: 58)) == [(58, 20)]
}

test "someone else's change to a number at either end isn't reported as mine" {
  raise = prose_patch("Amount to pay: 100", "Amount to pay: 200")
  expect_conflict_either_way("Amount to pay: 2000", raise, 500, start: 15, end: 18)
  patch_skipping("Amount to pay: 200", raise, 500).expect_skipped(offsets: [0])

  fewer = prose_patch("15 eggs for the party on Friday", "5 eggs for the party on Friday")
  expect_conflict_either_way("25 eggs for the party on Friday", fewer, 500, start: 0, end: 2)
  patch_skipping("5 eggs for the party on Friday", fewer, 500).expect_skipped(offsets: [0])
}

test "an ending that has been reworded isn't reported as removed" {
  hunks = prose_patch("Call the plumber. The door code is 4711", "Call the plumber.")
  expect_conflict_either_way(
    "Call the plumber. The door code is: 4711",
    hunks,
    500,
    start: 17,
    end: 40,
  )
  expect patch_skipping("Call the plumber. Use 4711 to get in", hunks, 500).outcomes
    == [:rejected(:no_match)]
  patch_skipping("Call the plumber.", hunks, 500).expect_skipped(offsets: [0])
}

test "a run that reaches the start needs a marker there too" {
  line = "water the plants today\n"
  (one, two, three) = ("{line}$", "{line.repeat(2)}$", "{line.repeat(3)}$")
  expect patch_skipping(two, prose_patch(three, two), 500).text == one
  patch_skipping("^\n{two}", prose_patch("^\n{three}", "^\n{two}"), 500)
    .expect_skipped(offsets: [0])
}

test "a copy that stops short of the end only counts for a hunk that would be applied" {
  raise = prose_patch("Amount to pay: 100", "Amount to pay: 200")
  expect_conflict_either_way("Amount to pay: 200 today", raise, 500, start: 15, end: 18)
  patch_skipping("Amount to pay: 2000", [Hunk { ..raise[0], removal_budget: none }], 500)
    .expect_skipped(offsets: [0])
}
