import random
import ./bitap
import ../tests/model { Letter }

fn matches(
  target: [Letter],
  pattern: [Letter],
  first: Size,
  last: Size,
  limit: Size,
) -> List<(Int, Int)> {
  var found = List<(Int, Int)>()
  each_match(target, pattern, first, last, limit, model.fits, (start, errors) => {
    found.push((start, errors))
  })

  found
}

test "the diagonals find every match, with its fewest errors" (
  target: List<Letter>,
  pattern: List<Letter>,
  seed: u64,
) {
  var rng = random.new(seed), expected = List<(Int, Int)>()
  last = rng.below(target.size + 1)
  first = rng.below(last + 1)
  limit = rng.below(pattern.size + 1)
  for start in reverse first..=last {
    errors = model.errors_at(target, pattern, start)
    if errors <= limit { expected.push((start, errors)) }
  }

  expect matches(target, pattern, first, last, limit) == expected
}

// The model is too slow for a window this wide.
test "a window of several batches has the same matches as Bitap finds" {
  limit = each(0, 2, 5)
  last = 2 * batch_size(limit) + each(-1, 0, 1)
  var rng = random.new(u64(last)), expected = List<(Int, Int)>()
  target = model.random_letters(edit rng, last + 3)
  pattern = model.random_letters(edit rng, 5)
  bitap.each_match(target, pattern, 0, last, limit, model.fits, (start, errors) => {
    expected.push((start, errors))
  })

  expect matches(target, pattern, 0, last, limit) == expected
}
