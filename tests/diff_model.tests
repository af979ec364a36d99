// Slow and obvious versions of the jobs in making a patch, written from the rules. They call none
// of the package's code.
import random
import ./model { Letter }

// Which letters are separators. With `all_letters`, each letter is a unit.
pub type Separators = all_letters | only_c | no_letters

pub fn Separators.has(self, letter: Letter) -> Bool {
  self == :all_letters or (self == :only_c and letter == :c)
}

// Two versions that are either related or not, and may have wildcards.
pub fn random_versions(edit rng: random.Rng) -> (List<Letter>, List<Letter>) {
  letters = 1 + rng.below(4)
  original = List.filled_by(rng.below(40), _ => Letter.all[rng.below(letters)])
  if rng.below(4) == 0 {
    return (original, model.random_letters(edit rng, rng.below(40)))
  }

  revised = model.drifted(edit rng, original, rng.below(8))
  (original, revised)
}

pub fn units(letters: [Letter], separators: Separators) -> List<List<Letter>> {
  var found = List<List<Letter>>(), word = List<Letter>()
  for letter in letters {
    if separators.has(letter) {
      found.push(replace(edit word, []))
      found.push([letter])
    } else {
      word.push(letter)
    }
  }

  found.push(word)
  found.filter(unit => not unit.is_empty())
}

pub fn are_equal(one: [Letter], other: [Letter]) -> Bool {
  one.size == other.size and List.filled_by(one.size, i => model.fits(one[i], other[i])).all(b => b)
}

// The fewest units that have to be removed and inserted, in all.
pub fn fewest_changes(original: [Letter], revised: [Letter], separators: Separators) -> Int {
  new_units = units(revised, separators)
  var row = List.filled_by(new_units.size + 1, size => size)
  for old_unit in units(original, separators) {
    var next: List<Int> = [row[0] + 1]
    for j, new_unit in new_units {
      changed = min(row[j + 1], next[j]) + 1
      next.push(if are_equal(old_unit, new_unit) { min(changed, row[j]) } else { changed })
    }

    row = next
  }

  row[new_units.size]
}

// The starts of the pattern's exact matches, up to `radius` either side of `own`.
fn matches_near(pattern: [Letter], text: [Letter], own: Size, radius: Size) -> List<Int> {
  List.filled_by(max(text.size - pattern.size + 1, 0), at => at).filter(at => {
    (at - own).abs() <= radius and are_equal(pattern, text[at..at + pattern.size])
  })
}

// Tries each context size in turn, at every start, both before and after the edit is made.
pub fn grown_context(
  original: [Letter],
  start: Size,
  end: Size,
  insert: [Letter],
  context: Size,
  largest: Size,
  distance: Size,
) -> Size {
  applied = original[..start] + insert + original[end..]
  var unrivaled = List<Size>()
  for size in context..=max(largest, context) {
    (before, after) = (original[..start].last_items(size), original[end..].first_items(size))
    own = start - before.size
    pattern = before + original[start..end] + after
    if matches_near(pattern, original, own, 2 * distance).any(at => at != own) { continue }

    look_alikes = matches_near(before + insert + after, original, own, 2 * distance)
      + matches_near(pattern, applied, own, 2 * distance)
    if look_alikes.is_empty() { return size }
    unrivaled.push(size)
  }

  unrivaled.first() else max(largest, context)
}
