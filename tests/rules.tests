// Checks the rules in NOTES.md on random patches, as a user of the package would see them.
import fuzzypatch { Hunk, Placement }
import random
import ./model { Letter }
import ./scenarios {
  Scenario, crowded_scenario, drifted_scenario, long_scenario, random_hunk, replayed_scenario,
  with_removal_budgets,
}

test "with no drift, the result is that of ordinary patching" (original: List<Letter>, seed: u64) {
  var rng = random.new(seed), hunks = List<Hunk<Letter>>(), start = rng.below(3)
  while start <= original.size {
    hunk = random_hunk(edit rng, original, start)
    start += max(hunk.remove.size, 1) + rng.below(3)
    hunks.push(hunk)
  }

  var expected = copy original
  for hunk in reverse hunks {
    expected =
      expected[..hunk.position] + hunk.insert + expected[hunk.position + hunk.remove.size..]
  }

  rng.shuffle(edit hunks)
  patched =
    fuzzypatch.apply(original, hunks, rng.below(20), model.fits, skip_applied: each(false, true))
  expect patched.items == expected
  for i, hunk in hunks {
    end = hunk.position + hunk.remove.size
    expect patched.outcomes[i]
      == :applied(Placement { offset: 0, errors: 0, start: hunk.position, end })
  }
}

test "with no drift, several hunks may start at one position" (original: List<Letter>, seed: u64) {
  var rng = random.new(seed), hunks = List<Hunk<Letter>>(), start = 0
  while start <= original.size {
    for _ in 0..rng.below(4) {
      insert = model.random_letters(edit rng, 1 + rng.below(3))
      hunks.push(Hunk.from_edit(original, start, start, insert, rng.below(6), rng.below(4)))
    }

    hunk = random_hunk(edit rng, original, start)
    start += max(hunk.remove.size, 1) + rng.below(2)
    hunks.push(hunk)
  }

  rng.shuffle(edit hunks)
  patched =
    fuzzypatch.apply(original, hunks, rng.below(20), model.fits, skip_applied: each(false, true))
  expect patched.items == model.patched_plainly(original, hunks)
  expect patched.order.size == hunks.size
}

fn expect_model_outcomes(scenario: Scenario) {
  Scenario { target, hunks, distance, skip_applied } = scenario
  outcomes = fuzzypatch.apply(target, hunks, distance, model.fits, skip_applied).outcomes
  expect outcomes == model.together(target, hunks, distance, skip_applied)
  for i, outcome in outcomes {
    :applied(place) = outcome else continue
    expect not outcomes[..i].any(
      earlier => earlier is :applied(other) and model.overlap(place, other)
    )
  }
}

fn expect_just_the_reported_edits(scenario: Scenario) {
  Scenario { target, hunks, distance, skip_applied } = scenario
  patched = fuzzypatch.apply(target, hunks, distance, model.fits, skip_applied)
  var edits = List<(Int, Int, Int, Int, Int)>(), expected = copy target
  for i, outcome in patched.outcomes {
    :applied(place) = outcome else continue
    edits.push((place.start, place.end, hunks[i].position, hunks[i].remove.size, i))
  }

  edits.sort()
  for (start, end, _, _, i) in reverse edits {
    expected = expected[..start] + hunks[i].insert + expected[end..]
  }

  expect patched.items == expected
  expect patched.order.map(i => Int(i)) == edits.map(each_edit => each_edit.4)
}

test "each hunk goes where the model puts it, unless an applied one is in its way" (seed: u64) {
  expect_model_outcomes(drifted_scenario(seed))
}

test "the result is the target with just the reported edits" (seed: u64) {
  expect_just_the_reported_edits(drifted_scenario(seed))
}

test "many hunks that compete agree with the model" (seed: u64) {
  expect_model_outcomes(crowded_scenario(seed))
  expect_just_the_reported_edits(crowded_scenario(seed))
}

test "hunks of more than 64 elements agree with the model" (seed: u64) {
  set_time_limit(120s)
  expect_model_outcomes(long_scenario(seed))
  expect_just_the_reported_edits(long_scenario(seed))
}

test "hunks that have removal budgets agree with the model" (seed: u64) {
  for scenario in [drifted_scenario(seed), crowded_scenario(seed)] {
    expect_model_outcomes(with_removal_budgets(scenario, 3, seed))
    expect_just_the_reported_edits(with_removal_budgets(scenario, 3, seed))
  }
}

test "long hunks that have removal budgets agree with the model" (seed: u64) {
  set_time_limit(120s)
  expect_model_outcomes(with_removal_budgets(long_scenario(seed), 12, seed))
}

test "skipping the hunks that are already applied agrees with the model" (seed: u64) {
  for scenario in [replayed_scenario(seed), drifted_scenario(seed), crowded_scenario(seed)] {
    skipping = Scenario { ..with_removal_budgets(scenario, 3, seed), skip_applied: true }
    expect_model_outcomes(skipping)
    expect_just_the_reported_edits(skipping)
  }
}

test "a hunk can be applied with more errors than a u64 has bits" {
  errors = each(62, 63, 64, 127)
  var rng = random.new(1)
  letters = List.filled_by(180, _ => Letter.all[rng.below(2)])
  target = List.filled_by(180, i => if i * 7 % 180 < errors { Letter.c } else { letters[i] })
  hunk = Hunk.from_edit(letters, 60, 120, [], 60, errors - each(0, 1))
  expect_model_outcomes(Scenario { target, hunks: [hunk], distance: 2 })

  outcome = fuzzypatch.apply(target, [hunk], 2, model.fits).outcomes[0]
  expect (outcome is :applied(place) and place.errors == errors) == (hunk.budget == errors)
}

test "hunks with any fields at all go where the model puts them" (
  target: List<Letter>,
  hunks: List<Hunk<Letter>>,
  distance: u8,
) {
  for skip_applied in [false, true] {
    expect_model_outcomes(Scenario { target, hunks, distance, skip_applied })
    expect_just_the_reported_edits(Scenario { target, hunks, distance, skip_applied })
  }
}

test "a hunk only gives way to one that collides with it and has no more errors" (seed: u64) {
  Scenario { target, hunks, distance, .. } = crowded_scenario(seed)
  outcomes = fuzzypatch.apply(target, hunks, distance, model.fits).outcomes
  for i, outcome in outcomes {
    :rejected(:overlaps(other)) = outcome else continue
    expect model.alone(target, hunks[i], distance) is :applied(loser)
      and outcomes[other] is :applied(winner)
      and model.overlap(winner, loser)
      and winner.errors <= loser.errors
  }
}

test "leaving out the rejected hunks makes no difference" (seed: u64) {
  for scenario in [
    drifted_scenario(seed),
    with_removal_budgets(crowded_scenario(seed), 3, seed),
    replayed_scenario(seed),
  ] {
    Scenario { target, hunks, distance, skip_applied } = scenario
    patched = fuzzypatch.apply(target, hunks, distance, model.fits, skip_applied)
    applied = patched.order.sorted()
    again = fuzzypatch.apply(target, applied.map(i => hunks[i]), distance, model.fits, skip_applied)
    expect again.items == patched.items
    expect again.outcomes == applied.map(i => patched.outcomes[i])
  }
}

test "it makes no difference how hunks that edit different stretches are listed" (seed: u64) {
  var rng = random.new(seed), hunks = List<Hunk<Letter>>()
  original = model.random_letters(edit rng, rng.below(8))
  for start in 0..=original.size {
    for end in start..=min(start + 2, original.size) {
      if rng.below(2) == 0 { continue }
      insert = model.random_letters(edit rng, 1 + rng.below(3))
      hunks.push(Hunk.from_edit(original, start, end, insert, rng.below(6), rng.below(4)))
    }
  }

  target = model.drifted(edit rng, original, rng.below(4))
  patched = fuzzypatch.apply(target, hunks, 3, model.fits)
  var shuffled = copy hunks
  rng.shuffle(edit shuffled)
  again = fuzzypatch.apply(target, shuffled, 3, model.fits)
  expect again.items == patched.items
  expect again.order.map(i => shuffled[i]) == patched.order.map(i => hunks[i])
}
