// Checks the rules in NOTES.md on random patches, as a user of the package would see them.
import fuzzypatch { Hunk, Outcome, Placement }
import random
import ./model { Letter }

// A hunk that starts at `start` in the original, with a random size, insertion, context and budget.
fn random_hunk(edit rng: random.Rng, original: [Letter], start: Size) -> Hunk<Letter> {
  end = min(start + rng.below(4), original.size)
  insert = model.random_letters(edit rng, rng.below(3))
  Hunk.from_edit(original, start, end, insert, rng.below(6), rng.below(4))
}

test "with no drift, the result is that of ordinary patching" (original: List<Letter>, seed: u64) {
  var rng = random.new(seed), hunks = List<Hunk<Letter>>(), start = rng.below(3)
  while start <= original.size {
    hunk = random_hunk(edit rng, original, start)
    start += max(hunk.remove.size, 1) + rng.below(3)
    hunks.push(hunk)
  }

  var expected = copy original
  for hunk in reverse hunks {
    expected =
      expected[..hunk.position] + hunk.insert + expected[hunk.position + hunk.remove.size..]
  }

  rng.shuffle(edit hunks)
  patched = fuzzypatch.apply(original, hunks, rng.below(20), model.fits)
  expect patched.items == expected
  for i, hunk in hunks {
    end = hunk.position + hunk.remove.size
    expect patched.outcomes[i]
      == :applied(Placement { offset: 0, errors: 0, start: hunk.position, end })
  }
}

data Scenario { target: List<Letter>, hunks: List<Hunk<Letter>>, distance: Size }

fn drifted_scenario(seed: u64) -> Scenario {
  var rng = random.new(seed)
  original = model.random_letters(edit rng, rng.below(30))
  hunks =
    List.filled_by(rng.below(8), _ => random_hunk(edit rng, original, rng.below(original.size + 1)))
  Scenario {
    target: model.drifted(edit rng, original, rng.below(10)),
    hunks,
    distance: rng.below(7),
  }
}

// What the model makes of a hunk that has the target to itself.
fn alone(target: [Letter], hunk: Hunk<Letter>, distance: Size) -> Outcome {
  expected = hunk.position - hunk.before.size
  if expected - distance > target.size { return :rejected(:out_of_range) }
  pattern = hunk.before + hunk.remove + hunk.after
  (at, errors) = model.best_place(target, pattern, expected, distance, hunk.budget)
    else return :rejected(:no_match)

  (_, start, end) = model.best_cut(target[at..], hunk.before, hunk.remove, hunk.after)
  :applied(Placement { offset: at - expected, errors, start: at + start, end: at + end })
}

fn overlap(a: Placement, b: Placement) -> Bool { a.start < b.end and b.start < a.end }

test "each hunk goes where the model puts it, unless an applied one is in its way" (seed: u64) {
  Scenario { target, hunks, distance } = drifted_scenario(seed)
  outcomes = fuzzypatch.apply(target, hunks, distance, model.fits).outcomes
  expect outcomes.size == hunks.size
  for i, outcome in outcomes {
    expected = alone(target, hunks[i], distance)
    if outcome is :rejected(:overlaps(other)) {
      expect expected is :applied(loser)
        and outcomes[other] is :applied(winner)
        and overlap(winner, loser)
        and winner.start <= loser.start
    } else {
      expect outcome == expected
    }

    :applied(place) = outcome else continue
    expect not outcomes[..i].any(earlier => earlier is :applied(other) and overlap(place, other))
  }
}

test "the result is the target with just the reported edits" (seed: u64) {
  Scenario { target, hunks, distance } = drifted_scenario(seed)
  patched = fuzzypatch.apply(target, hunks, distance, model.fits)
  var edits = List<(Int, Int, Int, Int)>(), expected = copy target
  for i, outcome in patched.outcomes {
    if outcome is :applied(place) { edits.push((place.start, place.end, hunks[i].position, i)) }
  }

  edits.sort()
  for (start, end, _, i) in reverse edits {
    expected = expected[..start] + hunks[i].insert + expected[end..]
  }

  expect patched.items == expected
  expect patched.order.map(i => Int(i)) == edits.map(each_edit => each_edit.3)
}

test "leaving out the rejected hunks makes no difference" (seed: u64) {
  Scenario { target, hunks, distance } = drifted_scenario(seed)
  patched = fuzzypatch.apply(target, hunks, distance, model.fits)
  applied = patched.order.sorted()
  again = fuzzypatch.apply(target, applied.map(i => hunks[i]), distance, model.fits)
  expect again.items == patched.items
  expect again.outcomes == applied.map(i => patched.outcomes[i])
}
