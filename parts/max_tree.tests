import random

test "the tree finds what a search of a plain list does" (size: u8, seed: u64) {
  var rng = random.new(seed), tree = MaxTree.new(size), numbers = List<Size>.filled(size, 0)
  expect tree.first_above(0) is none
  for _ in 0..size {
    index = rng.below(size)
    numbers[index] += rng.below(20)
    tree.raise(index, numbers[index])

    limit = rng.below(40)
    expect tree.first_above(limit) == numbers.find_where(number => number > limit)
  }
}
