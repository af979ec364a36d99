import random
import ../tests/model { Letter }

fn find(target: Str, pattern: Str, expected: Int, distance: Size, budget: Size) -> (Int, Int)? {
  found = try best_match(target.bytes, pattern.bytes, expected, distance, budget, (a, b) => a == b)
  (found.start, found.errors)
}

test find {
  "abcd.....abXd", "abcd", 9, 9, 1 => (0, 0)  // Fewer errors beat a nearer place.
  "abcd.....abXd", "abcd", 9, 8, 0 => none
  "abcd.....abXd", "abcd", 9, 7, 1 => (9, 1)  // The exact match is too far away.
  "abcd.....abcd", "abcd", 5, 9, 1 => (9, 0)  // The nearer place wins a tie.
  "abcd..abcd", "abcd", 3, 9, 1    => (0, 0)  // Then the earlier one does.
  "..aXcXe..", "abcde", 2, 9, 1    => none
  "..aXcXe..", "abcde", 2, 9, 2    => (2, 2)
  "abcd", "abcd", -3, 3, 0         => (0, 0)
  "abcd", "", 9, 5, 0              => (4, 0)
  "abcd", "", 9, 4, 0              => none
  "", "ab", 0, 0, 2                => (0, 2)
}

fn expect_model_place(target: [Letter], pattern: [Letter], at: Int, distance: Size, budget: Size) {
  found = best_match(target, pattern, at, distance, budget, model.fits)
  expected = model.best_place(target, pattern, at, distance, budget)
  expect found.map(best => (Int(best.start), Int(best.errors))) == expected
}

test "the best place is the model's" (target: List<Letter>, pattern: List<Letter>, seed: u64) {
  var rng = random.new(seed)
  expected = rng.below(target.size + 7) - 3
  distance = rng.below(target.size + 3)
  expect_model_place(target, pattern, expected, distance, rng.below(pattern.size + 2))
}

test "a place that takes several attempts to reach is still the model's" {
  changes = each(0, 3, 9, 40)
  var rng = random.new(u64(changes + each(0, 100)))
  pattern = model.random_letters(edit rng, 70)
  target = model.drifted(edit rng, pattern, changes) + model.random_letters(edit rng, 240)
  expect_model_place(target, pattern, 290, 295, 30)
}

test "the place is the model's on either side of the choice between Bitap and the diagonals" {
  size = each(64, 65, 130)
  (changes, budget) = each((0, 0), (6, 9), (300, 64), (300, 65))
  var rng = random.new(u64(size + changes))
  pattern = model.random_letters(edit rng, size)
  target = model.random_letters(edit rng, 120) + model.drifted(edit rng, pattern, changes)
  expect_model_place(target, pattern, 100, size / 2 + each(-1, 1), budget)
}

test "a match is found at exactly the search distance, and no further" {
  distance = each(1, 63, 64, 65, 256, 257, 1000)
  shifted = ".".repeat(distance) + "abcd"
  expect find(shifted, "abcd", 0, distance, 0) == (distance, 0)
  expect find(shifted, "abcd", 0, distance - 1, 0) is none
  expect find("abcd", "abcd", distance, distance, 0) == (0, 0)
  expect find("abcd", "abcd", distance, distance - 1, 0) is none
}

fn find_copy(target: Str, pattern: Str, expected: Int, distance: Size) -> Size? {
  nearest_copy(target.bytes, pattern.bytes, expected, distance, (a, b) => a == b)
}

test find_copy {
  "abcd..abcd", "abcd", 4, 9 => 6
  "abcd..abcd", "abcd", 3, 9 => 0  // The earlier copy wins a tie.
  "abcd..abXd", "abcd", 6, 6 => 0
  "abcd..abXd", "abcd", 6, 5 => none
  "abc", "abcd", 0, 9        => none
}

test "the nearest copy is the model's" (target: List<Letter>, seed: u64) {
  var rng = random.new(seed)
  pattern = List.filled_by(rng.below(5), _ => Letter.all[rng.below(4)])
  expected = rng.below(target.size + 7) - 3
  distance = rng.below(target.size + 3)
  expect nearest_copy(target, pattern, expected, distance, model.fits).map(start => Int(start))
    == model.nearest_copy(target, pattern, expected, distance)
}
