// Draws the random targets and patches that rules.tests applies.
import fuzzypatch { Hunk }
import random
import ./model { Letter }

pub data Scenario {
  target: List<Letter>,
  hunks: List<Hunk<Letter>>,
  distance: Size,
  skip_applied: Bool = false,
}

// A hunk that starts at `start` in the original, with a random size, insertion, context and budget.
pub fn random_hunk(edit rng: random.Rng, original: [Letter], start: Size) -> Hunk<Letter> {
  end = min(start + rng.below(4), original.size)
  insert = model.random_letters(edit rng, rng.below(3))
  Hunk.from_edit(original, start, end, insert, rng.below(6), rng.below(4))
}

pub fn drifted_scenario(seed: u64) -> Scenario {
  var rng = random.new(seed)
  original = model.random_letters(edit rng, rng.below(30))
  hunks =
    List.filled_by(rng.below(8), _ => random_hunk(edit rng, original, rng.below(original.size + 1)))
  Scenario {
    target: model.drifted(edit rng, original, rng.below(10)),
    hunks,
    distance: rng.below(7),
  }
}

// Hunks with different errors compete for a short target, so one often collides with several.
pub fn crowded_scenario(seed: u64) -> Scenario {
  var rng = random.new(seed)
  target = model.random_letters(edit rng, rng.below(16))
  hunks = List.filled_by(rng.below(14), _ => {
    original = model.drifted(edit rng, target, rng.below(5))
    start = rng.below(original.size + 1)
    end = min(start + [0, 1, 2, 6][rng.below(4)], original.size)
    Hunk.from_edit(original, start, end, model.random_letters(edit rng, 2), rng.below(6), 3)
  })

  Scenario { target, hunks, distance: 3 }
}

// Each hunk needs more than 64 bits in Bitap's rows, and its budget may be more than 64 too.
// The original repeats itself and has wildcards, so that partial matches and ties are common.
pub fn long_scenario(seed: u64) -> Scenario {
  var rng = random.new(seed)
  unit = List.filled_by([2, 9, 200][rng.below(3)], _ => Letter.all[rng.below(13) / 4])
  repeats = List.filled_by([85, 100, 160][rng.below(3)], i => unit[i % unit.size])
  original = model.drifted(edit rng, repeats, rng.below(4))
  hunks = List.filled_by(2, _ => {
    stretch = original[..original.size - rng.below(8)]
    first = rng.below(8)
    start = first + rng.below(stretch.size - first + 1)
    end = start + rng.below(stretch.size - start + 1)
    Hunk {
      position: start,
      before: copy stretch[first..start],
      remove: copy stretch[start..end],
      insert: model.random_letters(edit rng, rng.below(3)),
      after: copy stretch[end..],
      budget: [3, 12, 40, 130][rng.below(4)],
    }
  })

  Scenario {
    target: model.drifted(edit rng, original, [2, 8, 30, 300][rng.below(4)]),
    hunks,
    distance: rng.below(4),
  }
}

// Some of the hunks have been applied already, and there may have been other changes since.
pub fn replayed_scenario(seed: u64) -> Scenario {
  var rng = random.new(seed)
  original = List.filled_by(rng.below(20), _ => Letter.all[rng.below(13) / 4])
  hunks =
    List.filled_by(rng.below(6), _ => random_hunk(edit rng, original, rng.below(original.size + 1)))
  var done = List<Hunk<Letter>>()
  for hunk in hunks {
    if rng.below(2) == 0 { done.push(hunk) }
  }

  target = model.drifted(edit rng, model.patched_plainly(original, done), rng.below(3))
  Scenario { target, hunks, distance: rng.below(12), skip_applied: true }
}

// Gives most of the hunks a removal budget, which is below `bound`.
pub fn with_removal_budgets(take scenario: Scenario, bound: Size, seed: u64) -> Scenario {
  var rng = random.new(~seed)
  for edit hunk in scenario.hunks {
    if rng.below(4) > 0 { hunk.removal_budget = rng.below(bound) }
  }

  scenario
}
