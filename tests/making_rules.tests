// Checks the rules for making a patch on random pairs of versions.
import fuzzypatch { Growth, Hunk, Placement }
import random
import ./diff_model { Separators }
import ./model { Letter }

const pairs_for_each_seed = 10

// Where each hunk's insertion starts in the revision.
fn new_starts(hunks: [Hunk<Letter>]) -> List<Int> {
  List.filled_by(hunks.size, i => {
    hunks[i].position + hunks[..i].sum(hunk => hunk.insert.size - hunk.remove.size)
  })
}

fn unit_bounds(letters: [Letter], separators: Separators) -> List<Int> {
  units = diff_model.units(letters, separators)
  List.filled_by(units.size + 1, count => units[..count].sum(unit => unit.size))
}

test "a patch turns the old version into the new" (seed: u64, separators: Separators) {
  var rng = random.new(seed)
  for _ in 0..pairs_for_each_seed {
    (original, revised) = diff_model.random_versions(edit rng)
    hunks = fuzzypatch.make_patch(
      original,
      revised,
      model.fits,
      rng.below(6),
      rng.below(6),
      is_separator: letter => separators.has(letter),
      gap: rng.below(4),
      growth: Growth { largest_context: rng.below(12), distance: rng.below(12) },
    )

    // A kept wildcard stays, but it's equal to what the revision has there.
    patched = fuzzypatch.apply(original, hunks, rng.below(50), model.fits)
    expect diff_model.are_equal(patched.items, revised)
    expect original.has(:wild) or patched.items == revised
    for i, start in new_starts(hunks) {
      hunk = hunks[i]
      end = hunk.position + hunk.remove.size
      expect patched.outcomes[i]
        == :applied(Placement { offset: 0, errors: 0, start: hunk.position, end })
      expect hunk.insert == revised[start..start + hunk.insert.size]
    }
  }
}

test "edits are of whole units, the fewest, apart and late" (seed: u64, separators: Separators) {
  var rng = random.new(seed)
  for _ in 0..pairs_for_each_seed {
    (original, revised) = diff_model.random_versions(edit rng)
    hunks = fuzzypatch.make_patch(
      original,
      revised,
      model.fits,
      0,
      0,
      none,
      letter => separators.has(letter),
    )
    expect hunks.sum(hunk => {
      diff_model.units(hunk.remove, separators).size
        + diff_model.units(hunk.insert, separators).size
    }) == diff_model.fewest_changes(original, revised, separators)

    for i, start in new_starts(hunks) {
      hunk = hunks[i]
      end = hunk.position + hunk.remove.size
      expect hunk.remove.size + hunk.insert.size > 0
      expect i + 1 == hunks.size or end < hunks[i + 1].position
      expect [hunk.position, end].all(at => unit_bounds(original, separators).has(at))
      expect [start, start + hunk.insert.size].all(at => unit_bounds(revised, separators).has(at))

      if (hunk.remove.is_empty() or hunk.insert.is_empty()) and end < original.size {
        expect not diff_model.are_equal(
          diff_model.units(original[hunk.position..], separators)[0],
          diff_model.units(revised[start..], separators)[0],
        )
      }
    }
  }
}

test "each hunk has the context and the budgets that were asked for" (
  seed: u64,
  removal_budget: Size?,
) {
  var rng = random.new(seed)
  (original, revised) = diff_model.random_versions(edit rng)
  (context, budget) = (rng.below(8), rng.below(8))
  for hunk in fuzzypatch.make_patch(
    original, revised, model.fits, context, budget, removal_budget,
  ) {
    end = hunk.position + hunk.remove.size
    (first, last) = (max(hunk.position - context, 0), min(end + context, original.size))
    expect hunk.before == original[first..hunk.position] and hunk.after == original[end..last]
    expect hunk.remove == original[hunk.position..end]
    expect hunk.budget == min(budget, (last - first) / 2) and hunk.removal_budget == removal_budget
  }
}

test "a gap joins just the edits that are that close" (seed: u64, separators: Separators) {
  var rng = random.new(seed), expected = List<(Int, Int)>()
  (original, revised) = diff_model.random_versions(edit rng)
  gap = rng.below(6)
  apart = fuzzypatch.make_patch(
    original,
    revised,
    model.fits,
    0,
    0,
    none,
    letter => separators.has(letter),
  )
  for hunk in apart {
    var start = hunk.position
    if expected.last() is some((first, end)) and start - end <= gap {
      start = first
      expected.pop()
    }

    expected.push((start, hunk.position + hunk.remove.size))
  }

  joined = fuzzypatch.make_patch(
    original,
    revised,
    model.fits,
    0,
    0,
    none,
    letter => separators.has(letter),
    gap,
  )
  expect joined.map(hunk => (Int(hunk.position), hunk.position + hunk.remove.size)) == expected
}

test "each hunk takes the smallest context that has no rival, and no look-alike if it can" (
  seed: u64,
) {
  var rng = random.new(seed)
  for _ in 0..pairs_for_each_seed {
    (original, revised) = diff_model.random_versions(edit rng)
    (context, largest_context, distance) = (rng.below(3), rng.below(20), rng.below(12))
    growth = Growth { largest_context, distance }
    hunks = fuzzypatch.make_patch(
      original,
      revised,
      model.fits,
      context,
      99,
      gap: rng.below(3),
      growth: growth,
    )
    for hunk in hunks {
      end = hunk.position + hunk.remove.size
      size = diff_model.grown_context(
        original, hunk.position, end, hunk.insert, context, largest_context, distance,
      )
      budget = (hunk.before.size + hunk.remove.size + hunk.after.size) / 2
      expect hunk == Hunk.from_edit(original, hunk.position, end, hunk.insert, size, budget)
    }
  }
}

// This is what growing is for, whatever counts as a rival.
test "with room to grow, no hunk goes astray when the whole sequence has moved" (seed: u64) {
  var rng = random.new(seed)
  original = model.random_letters(edit rng, 1 + rng.below(60))
  revised = model.drifted(edit rng, original, rng.below(6))
  growth = Growth { largest_context: original.size, distance: rng.below(20) }
  hunks = fuzzypatch.make_patch(original, revised, (a, b) => a == b, 1, 2, growth: growth)
  added = List.filled(rng.below(growth.distance + 1), Letter.wild)
  expect fuzzypatch.apply(added + original, hunks, growth.distance, (a, b) => a == b).items
    == added + revised
}

// So is this, whatever counts as a look-alike. Both ends have a marker, so there's always a context
// that's large enough.
test "with room to grow, an edit is made on its first try and skipped on its second" (seed: u64) {
  var rng = random.new(seed)
  (old_letters, new_letters) = diff_model.random_versions(edit rng)
  (original, revised) = (marked(old_letters), marked(new_letters))
  distance = rng.below(20)
  growth = Growth { largest_context: original.size, distance }
  for made in fuzzypatch.make_patch(original, revised, (a, b) => a == b, 1, 2, 0, growth: growth) {
    // Either some elements have been put in front, or some that were there have gone.
    offset = rng.below(2 * distance + 1) - distance
    added = List.filled(max(offset, 0), u8('.'))
    hunk = Hunk { ..made, position: made.position + max(-offset, 0) }
    end = made.position + made.remove.size

    once = fuzzypatch.apply(added + original, [hunk], distance, (a, b) => a == b, true)
    expect once.items == added + original[..made.position] + made.insert + original[end..]
    twice = fuzzypatch.apply(once.items, [hunk], distance, (a, b) => a == b, true)
    expect twice.outcomes == [:rejected(:already_applied(nearest_result(once.items, hunk)))]
  }
}

// An edit can leave two copies of its result, which growth doesn't prevent.
fn nearest_result(target: [u8], hunk: Hunk<u8>) -> Int {
  expected = hunk.position - hunk.before.size
  edited = hunk.before + hunk.insert + hunk.after
  starts = List.filled_by(target.size, at => at).filter(at => target[at..].starts_with(edited))
  nearest = starts.min_by(at => (at - expected).abs()) else panic("the edit has been made")
  nearest - expected
}

fn marked(letters: [Letter]) -> List<u8> {
  "^".bytes + letters.map(letter => letter.name.bytes[0]) + "$".bytes
}
