// Slow and obvious versions of the package's jobs, written from SPEC.md. They call none of its
// code.
import random

// With so few letters, matches and ties are common. In a pattern, `wild` equals every letter, which
// makes equality neither symmetric nor transitive.
pub type Letter = a | b | c | wild

pub fn fits(wanted: Letter, found: Letter) -> Bool { wanted == :wild or wanted == found }

// The edit distance from the pattern to each prefix of the text, by the prefix's size.
pub fn prefix_distances(pattern: [Letter], text: [Letter]) -> List<Int> {
  var row = List.filled_by(text.size + 1, size => size)
  for wanted in pattern {
    var next: List<Int> = [row[0] + 1]
    for j, found in text {
      next.push(min(row[j] + Int(not fits(wanted, found)), min(row[j + 1], next[j]) + 1))
    }

    row = next
  }

  row
}

pub fn edit_distance(pattern: [Letter], text: [Letter]) -> Int {
  prefix_distances(pattern, text)[text.size]
}

// The fewest errors of any match that begins at `start`.
pub fn errors_at(target: [Letter], pattern: [Letter], start: Size) -> Int {
  prefix_distances(pattern, target[start..]).min() else panic("there's always the empty prefix")
}

pub fn random_letters(edit rng: random.Rng, size: Size) -> List<Letter> {
  List.filled_by(size, _ => Letter.all[rng.below(3)])
}

// Returns a copy with some random insertions, deletions and substitutions.
pub fn drifted(edit rng: random.Rng, letters: [Letter], changes: Size) -> List<Letter> {
  var changed = copy letters
  for _ in 0..changes {
    at = rng.below(changed.size + 1)
    kind = rng.below(3)
    if kind != 0 and at < changed.size { _ = changed.remove(at) }
    if kind != 1 { changed.insert(at, Letter.all[rng.below(3)]) }
  }

  changed
}

// The start and the errors of the best match. Starts are tried from the nearest outward, and a
// later one has to be strictly better.
pub fn best_place(
  target: [Letter],
  pattern: [Letter],
  expected: Int,
  distance: Size,
  budget: Size,
) -> (Int, Int)? {
  var best: (Int, Int)? = none, to_beat = budget + 1
  for away in 0..=distance {
    for start in [expected - away, expected + away] {
      if start < 0 or start > target.size { continue }
      errors = errors_at(target, pattern, start)
      if errors < to_beat {
        best = (start, errors)
        to_beat = errors
      }
    }
  }

  best
}

// The start of the nearest exact copy, and the earlier on a tie.
pub fn nearest_copy(target: [Letter], pattern: [Letter], expected: Int, distance: Size) -> Int? {
  for away in 0..=distance {
    for start in [expected - away, expected + away] {
      if start < 0 or start + pattern.size > target.size { continue }
      if edit_distance(pattern, target[start..start + pattern.size]) == 0 { return start }
    }
  }

  none
}

// Tries every way to cut a prefix of the text in three. Returns the errors, start and end of the
// one with the fewest errors, then the shortest middle, and then the latest.
pub fn best_cut(
  text: [Letter],
  before: [Letter],
  remove: [Letter],
  after: [Letter],
) -> (Int, Int, Int) {
  in_after = List.filled_by(text.size + 1, end => errors_at(text, after, end))
  var cuts = List<(Int, Int, Int)>()
  for start, in_before in prefix_distances(before, text) {
    for size, in_remove in prefix_distances(remove, text[start..]) {
      cuts.push((in_before + in_remove + in_after[start + size], size, -start))
    }
  }

  (errors, size, minus_start) = cuts.min() else panic("there's always the empty cut")
  (errors, -minus_start, size - minus_start)
}
