// Cases for growing a hunk's context, until it has no rival and no look-alike.
import fuzzypatch { Growth, Hunk, Placement }
import ./helpers { hunk, patch, patch_skipping, prose_patch, written }
import ../test/support/inputs { same }

const stock = "A: qty 10 kg; B: qty 10 kg;"

fn restocked(growth: Growth?) -> List<Hunk<u8>> {
  fuzzypatch.make_patch(
    stock.bytes,
    "A: qty 10 kg; B: qty 25 kg;".bytes,
    same,
    4,
    2,
    growth: growth,
  )
}

fn before_when_grown(largest_context: Size, distance: Size) -> Text {
  restocked(Growth { largest_context, distance })[0].before.utf8_lossy()
}

test "context grows until the hunk has no rival within twice the distance" {
  expect written(restocked(none)) == [(21, "qty ", "10", "25", " kg;")]
  expect before_when_grown(20, each(7, 50)) == "B: qty "
  expect before_when_grown(6, 50) == ": qty "
  expect before_when_grown(20, 6) == "qty "
  expect before_when_grown(3, 50) == "qty "
}

test "a hunk that has grown changes the right one of two like lines" {
  patched = patch(
    "Stock list: {stock}",
    restocked(Growth { largest_context: 20, distance: each(7, 50) }),
    50,
  )
  expect patched.text == "Stock list: A: qty 10 kg; B: qty 25 kg;"
  expect patched.outcomes == [:applied(Placement { offset: 12, errors: 0, start: 33, end: 35 })]
}

test "a hunk with nothing to match has a rival, unless there's nowhere else for it" {
  growth = Growth { largest_context: 9, distance: 1 }
  expect written(fuzzypatch.make_patch("abc".bytes, "abxc".bytes, same, 0, 2, growth: growth))
    == [(2, "b", "", "x", "c")]
  expect written(fuzzypatch.make_patch("".bytes, "x".bytes, same, 0, 2, growth: growth))
    == [(0, "", "", "x", "")]
}

test "an empty result is a look-alike, even at a distance of 0" {
  growth = Growth { largest_context: 9, distance: 0 }
  expect fuzzypatch.make_patch("abc".bytes, "ac".bytes, same, 0, 2)
    == [hunk(1, "", "b", "", "", budget: 0)]
  expect fuzzypatch.make_patch("abc".bytes, "ac".bytes, same, 0, 2, growth: growth)
    == [hunk(1, "a", "b", "", "c", budget: 1)]
}

fn contexts(hunks: [Hunk<u8>]) -> List<(Int, Int)> {
  hunks.map(one => (one.before.size, one.after.size))
}

fn tasks(second_status: Str) -> Text {
  "Task 1\n  assigned: nobody\n  status: done\n  priority: normal\n"
    + "Task 2\n  assigned: nobody\n  status: {second_status}\n  priority: normal\n"
}

test "a task is marked done, even though another is done already" {
  heading = "Things to do before the weekend\n"
  hunks = prose_patch(tasks("open"), tasks("done"))
  patch_skipping(heading + tasks("open"), hunks, 500)
    .expect_applied(heading + tasks("done"), offset: 32)
  patch_skipping(heading + tasks("done"), hunks, 500).expect_skipped(offsets: [32])
  expect contexts(hunks) == [(31, 20)]
}

test "a replay doesn't repeat a line that starts like the next" {
  revised = "Files:\nphotos/summer/2026/bees\nphotos/summer/2026/cats\n$"
  hunks = prose_patch("Files:\nphotos/summer/2026/cats\n$", revised)
  patch_skipping(revised, hunks, 500).expect_skipped(offsets: [0])
  expect contexts(hunks) == [(7, 20)]
}

test "a replay doesn't repeat a line that ends like the last, when another hunk has moved it" {
  guests = "Guests for the dinner:\nAnn is coming on Friday\n"
  revised = "{guests}Bob is coming on Friday\nEnd of the list\n$"
  hunks = prose_patch("Old heading to drop soon\n{guests}End of the list\n$", revised)
  patch_skipping(revised, hunks, 500).expect_skipped(offsets: [0, -25])
}

// Makes a patch with README.md's settings for bases.
fn bases_patch(original: Str, revised: Str, largest_context: Size = 200) -> List<Hunk<u8>> {
  growth = Growth { largest_context, distance: 500 }
  fuzzypatch.make_patch(original.bytes, revised.bytes, same, 20, 4, 0, growth: growth)
}

fn gene(repeats: Size) -> Text {
  "GATTACATTGGCATCGATTT{"CAG".repeat(repeats)}TTGACCTAGGATCCTTAAGT"
}

test "a run is lengthened on the first try" {
  hunks = bases_patch(gene(19), gene(20))
  patch_skipping("TTTTT" + gene(19), hunks, 500).expect_applied("TTTTT" + gene(20), offset: 5)
  expect contexts(hunks) == [(58, 20)]
}

test "a replay doesn't shorten a run again" {
  patch_skipping(gene(19), bases_patch(gene(20), gene(19)), 500).expect_skipped(offsets: [0])
}

test "a hunk only grows for a look-alike if it can outgrow it" {
  expect contexts(bases_patch(gene(19), gene(20), largest_context: 57)) == [(20, 20)]
  expect contexts(bases_patch(gene(19), gene(20), largest_context: 58)) == [(58, 20)]
}

test "a run that reaches the start needs a marker at the start as well as the end" {
  line = "water the plants today\n"
  (one, two, three) = ("{line}$", "{line.repeat(2)}$", "{line.repeat(3)}$")
  expect patch_skipping(two, prose_patch(three, two), 500).text == one
  patch_skipping("^\n{two}", prose_patch("^\n{three}", "^\n{two}"), 500)
    .expect_skipped(offsets: [0])
}
