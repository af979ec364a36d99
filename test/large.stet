// Patches large and awkward inputs, checks the results, and prints how long each took.
import fuzzypatch { Hunk }
import random
import ./support/inputs { overwritten, random_bases }
import ./support/jobs { Patcher }

// In the gate, which doesn't optimize, the slowest job takes up to 18 s and the others under 10 s.
const patcher = Patcher { skip_applied: false, time_limit: 30s }
const patient_patcher = Patcher { ..patcher, time_limit: 60s }

fn many_hunks(original: [u8]) {
  var hunks = List<Hunk<u8>>()
  for at in 50..original.size by 100 {
    hunks.push(Hunk.from_edit(original, at, at + 1, "x".bytes, 20, 3))
  }

  hunks.reverse()

  patched = overwritten(original, 50, 100, 'x')
  patcher.check("100,000 hunks, no drift", original, hunks, 500, patched)

  added = random_bases(2, 300)
  patcher.check("100,000 hunks, moved by 300", added + original, hunks, 500, added + patched)

  mutated = overwritten(added + original, 45, 100, '-')
  expected = overwritten(mutated, 350, 100, 'x')
  patient_patcher.check("100,000 hunks, moved and mutated", mutated, hunks, 500, expected)
}

// Its context ends in elements that match nothing, so it has just that many errors where it is.
fn with_errors(original: [u8], start: Size, end: Size, insert: Str, errors: Size) -> Hunk<u8> {
  var hunk = Hunk.from_edit(original, start, end, insert.bytes, 0, errors)
  hunk.after.grow_by(errors, '-')
  hunk
}

// With this many hunks, any way of settling overlaps that's quadratic runs out of time.
fn colliding_pairs(original: [u8]) {
  var rng = random.new(5), hunks = List<Hunk<u8>>()
  for at in 10..original.size by 20 {
    errors = rng.below(3)
    hunks.push(with_errors(original, at - 1, at + 1, "y", errors + 1))
    hunks.push(with_errors(original, at, at + 1, "x", errors))
  }

  rng.shuffle(edit hunks)
  patcher.check(
    "a million hunks, in colliding pairs",
    original,
    hunks,
    0,
    overwritten(original, 10, 20, 'x'),
  )
}

// Every insertion is in the way of every removal.
fn pile_of_collisions(original: [u8]) {
  var rng = random.new(6), hunks = List<Hunk<u8>>()
  for _ in 0..500_000 {
    hunks.push(with_errors(original, 9, 11, "y", 2))
    hunks.push(with_errors(original, 10, 10, "x", rng.below(2)))
  }

  expected = original[..10] + List.filled(500_000, u8('x')) + original[10..]
  patcher.check("a million hunks, all at one place", original, hunks, 0, expected)
}

fn wide_search(original: [u8]) {
  at = original.size - 100
  hunk = Hunk { ..Hunk.from_edit(original, at, at + 1, "x".bytes, 30, 4), position: 30 }
  target = overwritten(original, at - 5, original.size, '-')
  expected = overwritten(target, at, target.size, 'x')
  patcher.check("one hunk, searched for in all 10 million", target, [hunk], target.size, expected)
}

fn long_hunk(original: [u8]) {
  hunk = Hunk.from_edit(original, 1000, 1_001_000, "x".bytes, 20, 1000)
  target = overwritten(original[77..], 5000, 20_000, '-')
  expected = target[..923] + "x".bytes + target[1_000_923..]
  patcher.check("a hunk of a million, with 50 errors", target, [hunk], 1000, expected)

  strict = Hunk { ..hunk, removal_budget: 49 }
  patcher.check("the same, as a conflict", target, [strict], 1000, target)

  stranger = Hunk.from_edit(random_bases(3, 10_000), 0, 10_000, [], 0, 1000)
  patcher.check(
    "a hunk of 10,000 that misses a budget of 1,000",
    original,
    [stranger],
    1000,
    original,
  )
}

// Every element of the window has to be compared with every element of the hunk.
fn repetitive_data() {
  target = List.filled(100_000, u8('A'))
  hunk = Hunk { position: 500, remove: "C".bytes + target[..999], budget: 1 }

  // The C counts as deleted and not as substituted, since that removes less.
  patcher.check("a hunk of 1,000 in a run of 100,000", target, [hunk], target.size, target[999..])
}

// Someone else has already deleted what the hunk removes.
fn generous_budget(original: [u8]) {
  hunk = Hunk.from_edit(original, 1000, 51_000, [], 20, 12_500)
  target = original[..1000] + original[51_000..200_000]
  patcher.check("a hunk of 50,000 that misses a budget of 12,500", target, [hunk], 1000, target)
}

fn moved_padding() {
  padded = random_bases(4, 100) + List.filled(2_000_000, u8(0))
  hunk = Hunk.from_edit(padded, 100, 1_000_100, "x".bytes, 20, 0)
  expected = padded[5..100] + "x".bytes + padded[1_000_100..]
  patcher.check("a hunk of a million zeros, moved by 5", padded[5..], [hunk], padded.size, expected)
}

fn main() {
  original = random_bases(1, 10_000_000)
  many_hunks(original)
  colliding_pairs(original)
  pile_of_collisions(original)
  wide_search(original)
  long_hunk(original)
  repetitive_data()
  generous_budget(original)
  moved_padding()
}
