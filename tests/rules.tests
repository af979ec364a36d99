// Checks the rules in NOTES.md on random patches, as a user of the package would see them.
import fuzzypatch { Hunk, Outcome, Placement }
import random
import ./model { Letter }

// A hunk that starts at `start` in the original, with a random size, insertion, context and budget.
fn random_hunk(edit rng: random.Rng, original: [Letter], start: Size) -> Hunk<Letter> {
  end = min(start + rng.below(4), original.size)
  insert = model.random_letters(edit rng, rng.below(3))
  Hunk.from_edit(original, start, end, insert, rng.below(6), rng.below(4))
}

test "with no drift, the result is that of ordinary patching" (original: List<Letter>, seed: u64) {
  var rng = random.new(seed), hunks = List<Hunk<Letter>>(), start = rng.below(3)
  while start <= original.size {
    hunk = random_hunk(edit rng, original, start)
    start += max(hunk.remove.size, 1) + rng.below(3)
    hunks.push(hunk)
  }

  var expected = copy original
  for hunk in reverse hunks {
    expected =
      expected[..hunk.position] + hunk.insert + expected[hunk.position + hunk.remove.size..]
  }

  rng.shuffle(edit hunks)
  patched =
    fuzzypatch.apply(original, hunks, rng.below(20), model.fits, skip_applied: each(false, true))
  expect patched.items == expected
  for i, hunk in hunks {
    end = hunk.position + hunk.remove.size
    expect patched.outcomes[i]
      == :applied(Placement { offset: 0, errors: 0, start: hunk.position, end })
  }
}

// Ordinary patching, an element at a time. Insertions at one position go in the patch's order,
// ahead of a replacement that starts there.
fn patched_plainly(original: [Letter], hunks: [Hunk<Letter>]) -> List<Letter> {
  var items = List<Letter>()
  for at in 0..=original.size {
    for removes in [false, true] {
      for hunk in hunks {
        if hunk.position == at and (hunk.remove.size > 0) == removes { items.extend(hunk.insert) }
      }
    }

    is_removed = hunks.any(hunk => hunk.position <= at < hunk.position + hunk.remove.size)
    if at < original.size and not is_removed { items.push(original[at]) }
  }

  items
}

test "with no drift, several hunks may start at one position" (original: List<Letter>, seed: u64) {
  var rng = random.new(seed), hunks = List<Hunk<Letter>>(), start = 0
  while start <= original.size {
    for _ in 0..rng.below(4) {
      insert = model.random_letters(edit rng, 1 + rng.below(3))
      hunks.push(Hunk.from_edit(original, start, start, insert, rng.below(6), rng.below(4)))
    }

    hunk = random_hunk(edit rng, original, start)
    start += max(hunk.remove.size, 1) + rng.below(2)
    hunks.push(hunk)
  }

  rng.shuffle(edit hunks)
  patched =
    fuzzypatch.apply(original, hunks, rng.below(20), model.fits, skip_applied: each(false, true))
  expect patched.items == patched_plainly(original, hunks)
  expect patched.order.size == hunks.size
}

data Scenario {
  target: List<Letter>,
  hunks: List<Hunk<Letter>>,
  distance: Size,
  skip_applied: Bool = false,
}

fn drifted_scenario(seed: u64) -> Scenario {
  var rng = random.new(seed)
  original = model.random_letters(edit rng, rng.below(30))
  hunks =
    List.filled_by(rng.below(8), _ => random_hunk(edit rng, original, rng.below(original.size + 1)))
  Scenario {
    target: model.drifted(edit rng, original, rng.below(10)),
    hunks,
    distance: rng.below(7),
  }
}

// Hunks with different errors compete for a short target, so one often collides with several.
fn crowded_scenario(seed: u64) -> Scenario {
  var rng = random.new(seed)
  target = model.random_letters(edit rng, rng.below(16))
  hunks = List.filled_by(rng.below(14), _ => {
    original = model.drifted(edit rng, target, rng.below(5))
    start = rng.below(original.size + 1)
    end = min(start + [0, 1, 2, 6][rng.below(4)], original.size)
    Hunk.from_edit(original, start, end, model.random_letters(edit rng, 2), rng.below(6), 3)
  })

  Scenario { target, hunks, distance: 3 }
}

// Each hunk is one to three words of Bitap's rows long, and its budget may be more than a word too.
// The original repeats itself and has wildcards, so that partial matches and ties are common.
fn long_scenario(seed: u64) -> Scenario {
  var rng = random.new(seed)
  unit = List.filled_by([2, 9, 200][rng.below(3)], _ => Letter.all[rng.below(13) / 4])
  repeats = List.filled_by([85, 100, 160][rng.below(3)], i => unit[i % unit.size])
  original = model.drifted(edit rng, repeats, rng.below(4))
  hunks = List.filled_by(2, _ => {
    stretch = original[..original.size - rng.below(8)]
    first = rng.below(8)
    start = first + rng.below(stretch.size - first + 1)
    end = start + rng.below(stretch.size - start + 1)
    Hunk {
      position: start,
      before: copy stretch[first..start],
      remove: copy stretch[start..end],
      insert: model.random_letters(edit rng, rng.below(3)),
      after: copy stretch[end..],
      budget: [3, 12, 40, 130][rng.below(4)],
    }
  })

  Scenario {
    target: model.drifted(edit rng, original, [2, 8, 30, 300][rng.below(4)]),
    hunks,
    distance: rng.below(4),
  }
}

// Some of the hunks have been applied already, and there may have been other changes since.
fn replayed_scenario(seed: u64) -> Scenario {
  var rng = random.new(seed)
  original = List.filled_by(rng.below(20), _ => Letter.all[rng.below(13) / 4])
  hunks =
    List.filled_by(rng.below(6), _ => random_hunk(edit rng, original, rng.below(original.size + 1)))
  var done = List<Hunk<Letter>>()
  for hunk in hunks {
    if rng.below(2) == 0 { done.push(hunk) }
  }

  target = model.drifted(edit rng, patched_plainly(original, done), rng.below(3))
  Scenario { target, hunks, distance: rng.below(12), skip_applied: true }
}

// Gives most of the hunks a removal budget, which is below `bound`.
fn with_removal_budgets(take scenario: Scenario, bound: Size, seed: u64) -> Scenario {
  var rng = random.new(~seed)
  for edit hunk in scenario.hunks {
    if rng.below(4) > 0 { hunk.removal_budget = rng.below(bound) }
  }

  scenario
}

// What the model makes of a hunk that has the target to itself.
fn alone(target: [Letter], hunk: Hunk<Letter>, distance: Size) -> Outcome {
  expected = hunk.position - hunk.before.size
  if expected - distance > target.size or expected + distance < 0 {
    return :rejected(:out_of_range)
  }

  pattern = hunk.before + hunk.remove + hunk.after
  (at, errors) = model.best_place(target, pattern, expected, distance, hunk.budget)
    else return :rejected(:no_match)

  (_, start, end) = model.best_cut(target[at..], hunk.before, hunk.remove, hunk.after)
  place = Placement { offset: at - expected, errors, start: at + start, end: at + end }
  if hunk.removal_budget is some(limit)
      and model.edit_distance(hunk.remove, target[place.start..place.end]) > limit {
    return :rejected(:conflict(place))
  }

  if hunk.removal_budget == 0 and hunk.remove.is_empty() and not pattern.is_empty() {
    sides = [
      (hunk.before.last_items(1), target[..place.start].last_items(1)),
      (hunk.after.first_items(1), target[place.end..].first_items(1)),
    ]

    if not sides.any(((own, found)) => own.size == 1 and model.edit_distance(own, found) == 0) {
      return :rejected(:conflict(place))
    }
  }

  :applied(place)
}

fn overlap(a: Placement, b: Placement) -> Bool { a.start < b.end and b.start < a.end }

// The offset of the hunk's result, if the model finds that it's already applied.
fn already_applied_at(target: [Letter], hunk: Hunk<Letter>, distance: Size) -> Int? {
  expected = hunk.position - hunk.before.size
  pattern = hunk.before + hunk.remove + hunk.after
  edited = hunk.before + hunk.insert + hunk.after
  if edited.is_empty() { return none }

  start = try model.nearest_copy(target, edited, expected, distance)
  if model.best_place(target, pattern, expected, distance, hunk.budget) is some((own, 0)) {
    if (own - expected).abs() < (start - expected).abs() { return none }
    if own <= start and start + edited.size <= own + pattern.size { return none }
  }

  if alone(target, hunk, distance) is :rejected(:conflict(_) | :no_match) {
    if hunk.before.is_empty() and start != 0 { return none }
    if hunk.after.is_empty() and start + edited.size != target.size { return none }
  }

  start - expected
}

// Ordinary patching needs each hunk to be just where it says, and clear of the others.
fn patches_plainly(target: [Letter], hunks: [Hunk<Letter>]) -> Bool {
  for i, hunk in hunks {
    pattern = hunk.before + hunk.remove + hunk.after
    end = hunk.position + hunk.remove.size
    if model.nearest_copy(target, pattern, hunk.position - hunk.before.size, 0) is none
        or hunks[..i].any(
          one => one.position < end and hunk.position < one.position + one.remove.size
        ) {
      return false
    }
  }

  true
}

// What the model makes of a whole patch. Each hunk is compared with all those applied ahead of it.
fn together(scenario: Scenario) -> List<Outcome> {
  Scenario { target, hunks, distance, skip_applied } = scenario
  skips = skip_applied and not patches_plainly(target, hunks)
  var outcomes = hunks.map(hunk => {
    if skips and already_applied_at(target, hunk, distance) is some(offset) {
      Outcome.rejected(:already_applied(offset))
    } else {
      alone(target, hunk, distance)
    }
  })

  var placed = List<Placed>(), applied = List<Placed>()
  for index, hunk in hunks {
    :applied(place) = outcomes[index] else continue
    in_result = (place.start, place.end, hunk.position, hunk.remove.size, index)
    placed.push(Placed { index, place, in_result })
  }

  for next in placed.sorted_by(one => (one.place.errors, one.in_result)) {
    in_its_way = applied.filter(one => overlap(one.place, next.place))
    if in_its_way.min_by(one => one.in_result) is some(first) {
      outcomes[next.index] = :rejected(:overlaps(first.index))
    } else {
      applied.push(next)
    }
  }

  outcomes
}

data Placed { index: Size, place: Placement, in_result: (Int, Int, Int, Int, Int) }

fn expect_model_outcomes(scenario: Scenario) {
  Scenario { target, hunks, distance, skip_applied } = scenario
  outcomes = fuzzypatch.apply(target, hunks, distance, model.fits, skip_applied).outcomes
  expect outcomes == together(scenario)
  for i, outcome in outcomes {
    :applied(place) = outcome else continue
    expect not outcomes[..i].any(earlier => earlier is :applied(other) and overlap(place, other))
  }
}

fn expect_just_the_reported_edits(scenario: Scenario) {
  Scenario { target, hunks, distance, skip_applied } = scenario
  patched = fuzzypatch.apply(target, hunks, distance, model.fits, skip_applied)
  var edits = List<(Int, Int, Int, Int, Int)>(), expected = copy target
  for i, outcome in patched.outcomes {
    :applied(place) = outcome else continue
    edits.push((place.start, place.end, hunks[i].position, hunks[i].remove.size, i))
  }

  edits.sort()
  for (start, end, _, _, i) in reverse edits {
    expected = expected[..start] + hunks[i].insert + expected[end..]
  }

  expect patched.items == expected
  expect patched.order.map(i => Int(i)) == edits.map(each_edit => each_edit.4)
}

test "each hunk goes where the model puts it, unless an applied one is in its way" (seed: u64) {
  expect_model_outcomes(drifted_scenario(seed))
}

test "the result is the target with just the reported edits" (seed: u64) {
  expect_just_the_reported_edits(drifted_scenario(seed))
}

test "so it is when many hunks compete" (seed: u64) {
  expect_model_outcomes(crowded_scenario(seed))
  expect_just_the_reported_edits(crowded_scenario(seed))
}

test "so it is for hunks that are longer than a word" (seed: u64) {
  set_time_limit(120s)
  expect_model_outcomes(long_scenario(seed))
  expect_just_the_reported_edits(long_scenario(seed))
}

test "so it is for hunks that have removal budgets" (seed: u64) {
  for scenario in [drifted_scenario(seed), crowded_scenario(seed)] {
    expect_model_outcomes(with_removal_budgets(scenario, 3, seed))
    expect_just_the_reported_edits(with_removal_budgets(scenario, 3, seed))
  }
}

test "so it is for long hunks that have removal budgets" (seed: u64) {
  set_time_limit(120s)
  expect_model_outcomes(with_removal_budgets(long_scenario(seed), 12, seed))
}

test "so it is when hunks that are already applied are skipped" (seed: u64) {
  for scenario in [replayed_scenario(seed), drifted_scenario(seed), crowded_scenario(seed)] {
    skipping = Scenario { ..with_removal_budgets(scenario, 3, seed), skip_applied: true }
    expect_model_outcomes(skipping)
    expect_just_the_reported_edits(skipping)
  }
}

test "a hunk can be applied with more errors than a word has bits" {
  errors = each(62, 63, 64, 127)
  var rng = random.new(1)
  letters = List.filled_by(180, _ => Letter.all[rng.below(2)])
  target = List.filled_by(180, i => if i * 7 % 180 < errors { Letter.c } else { letters[i] })
  hunk = Hunk.from_edit(letters, 60, 120, [], 60, errors - each(0, 1))
  expect_model_outcomes(Scenario { target, hunks: [hunk], distance: 2 })

  outcome = fuzzypatch.apply(target, [hunk], 2, model.fits).outcomes[0]
  expect (outcome is :applied(place) and place.errors == errors) == (hunk.budget == errors)
}

test "hunks with any fields at all go where the model puts them" (
  target: List<Letter>,
  hunks: List<Hunk<Letter>>,
  distance: u8,
) {
  for skip_applied in [false, true] {
    expect_model_outcomes(Scenario { target, hunks, distance, skip_applied })
    expect_just_the_reported_edits(Scenario { target, hunks, distance, skip_applied })
  }
}

test "a hunk only gives way to one that collides with it and has no more errors" (seed: u64) {
  Scenario { target, hunks, distance, .. } = crowded_scenario(seed)
  outcomes = fuzzypatch.apply(target, hunks, distance, model.fits).outcomes
  for i, outcome in outcomes {
    :rejected(:overlaps(other)) = outcome else continue
    expect alone(target, hunks[i], distance) is :applied(loser)
      and outcomes[other] is :applied(winner)
      and overlap(winner, loser)
      and winner.errors <= loser.errors
  }
}

test "leaving out the rejected hunks makes no difference" (seed: u64) {
  for scenario in [
    drifted_scenario(seed),
    with_removal_budgets(crowded_scenario(seed), 3, seed),
    replayed_scenario(seed),
  ] {
    Scenario { target, hunks, distance, skip_applied } = scenario
    patched = fuzzypatch.apply(target, hunks, distance, model.fits, skip_applied)
    applied = patched.order.sorted()
    again = fuzzypatch.apply(target, applied.map(i => hunks[i]), distance, model.fits, skip_applied)
    expect again.items == patched.items
    expect again.outcomes == applied.map(i => patched.outcomes[i])
  }
}

test "it makes no difference how hunks that edit different stretches are listed" (seed: u64) {
  var rng = random.new(seed), hunks = List<Hunk<Letter>>()
  original = model.random_letters(edit rng, rng.below(8))
  for start in 0..=original.size {
    for end in start..=min(start + 2, original.size) {
      if rng.below(2) == 0 { continue }
      insert = model.random_letters(edit rng, 1 + rng.below(3))
      hunks.push(Hunk.from_edit(original, start, end, insert, rng.below(6), rng.below(4)))
    }
  }

  target = model.drifted(edit rng, original, rng.below(4))
  patched = fuzzypatch.apply(target, hunks, 3, model.fits)
  var shuffled = copy hunks
  rng.shuffle(edit shuffled)
  again = fuzzypatch.apply(target, shuffled, 3, model.fits)
  expect again.items == patched.items
  expect again.order.map(i => shuffled[i]) == patched.order.map(i => hunks[i])
}
