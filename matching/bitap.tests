import random
import ../tests/model { Letter }

fn expect_model_matches(target: [Letter], pattern: [Letter], first: Size, last: Size, limit: Size) {
  var found = List<(Int, Int)>(), expected = List<(Int, Int)>()
  each_match(target, pattern, first, last, limit, model.fits, (start, errors) => {
    found.push((start, errors))
  })

  for start in reverse first..=last {
    errors = model.errors_at(target, pattern, start)
    if errors <= limit { expected.push((start, errors)) }
  }

  expect found == expected
}

test "Bitap finds every match, with its fewest errors" (
  target: List<Letter>,
  pattern: List<Letter>,
  seed: u64,
) {
  var rng = random.new(seed)
  last = rng.below(target.size + 1)
  expect_model_matches(target, pattern, rng.below(last + 1), last, rng.below(pattern.size + 2))
}

test "patterns and limits may end on either side of a limb's edge" {
  size = each(62, 63, 64, 65, 126, 127, 190)
  limit = each(0, 1, 5, 62, 63, 64, 130)
  var rng = random.new(u64(size * 1000 + limit))
  pattern = model.random_letters(edit rng, size)
  target = model.random_letters(edit rng, 6) + model.drifted(edit rng, pattern, limit)
  expect_model_matches(target, pattern, 0, 12, limit)
  expect_model_matches(target, pattern, target.size - 3, target.size, limit)
}

test "several partial matches of a long pattern can be under way at once" {
  var rng = random.new(u64(each(1..4)))
  unit = model.random_letters(edit rng, each(1, 7, 130))
  repeats = List.filled_by(400, i => unit[i % unit.size])
  expect_model_matches(model.drifted(edit rng, repeats, 3), repeats[..270], 0, 8, 3)
}

test "long patterns match as the model says, however repetitive they are" (seed: u64) {
  var rng = random.new(seed)
  unit = model.random_letters(edit rng, 1 + rng.below(90))
  repeats = List.filled_by(60 + rng.below(150), i => unit[i % unit.size])
  pattern = model.drifted(edit rng, repeats[rng.below(20)..], rng.below(3))
  target = model.drifted(edit rng, repeats, rng.below(6))
  first = rng.below(20)
  expect_model_matches(target, pattern, first, first + 2, [1, 4, 12, 70][rng.below(4)])
}

test "a long pattern keeps only a few limbs and bits live" {
  var rng = random.new(1)
  target = List.filled_by(3000, _ => rng.below(1000))
  pattern = target[1000..2000]
  var scanner = Scanner.new(pattern.size, 2)
  for start in reverse 0..target.size {
    scanner.read(pattern, target[start], (a, b) => a == b, target[start..])

    expect scanner.live.size <= 3
    expect scanner.live.sum(limb => scanner.blocks[(limb + 1) * 3 + 2].count_ones()) <= 12
  }
}
