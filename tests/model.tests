// A slow and obvious version of `apply`, which is `together`, and of each of its stages. It's
// written from the rules, and uses the package's types but none of its code.
import fuzzypatch { Hunk, Outcome, Placement }
import random

// With so few letters, matches and ties are common. In a pattern, `wild` equals every letter, which
// makes equality neither symmetric nor transitive.
pub type Letter = a | b | c | wild

pub fn fits(wanted: Letter, found: Letter) -> Bool { wanted == :wild or wanted == found }

pub fn random_letters(edit rng: random.Rng, size: Size) -> List<Letter> {
  List.filled_by(size, _ => Letter.all[rng.below(3)])
}

// Returns a copy with some random insertions, deletions and substitutions.
pub fn drifted(edit rng: random.Rng, letters: [Letter], changes: Size) -> List<Letter> {
  var changed = copy letters
  for _ in 0..changes {
    at = rng.below(changed.size + 1)
    kind = rng.below(3)
    if kind != 0 and at < changed.size { _ = changed.remove(at) }
    if kind != 1 { changed.insert(at, Letter.all[rng.below(3)]) }
  }

  changed
}

// The edit distance from the pattern to each prefix of the text, by the prefix's size.
pub fn prefix_distances(pattern: [Letter], text: [Letter]) -> List<Int> {
  var row = List.filled_by(text.size + 1, size => size)
  for wanted in pattern {
    var next: List<Int> = [row[0] + 1]
    for j, found in text {
      next.push(min(row[j] + Int(not fits(wanted, found)), min(row[j + 1], next[j]) + 1))
    }

    row = next
  }

  row
}

pub fn edit_distance(pattern: [Letter], text: [Letter]) -> Int {
  prefix_distances(pattern, text)[text.size]
}

// The fewest errors of any match that begins at `start`.
pub fn errors_at(target: [Letter], pattern: [Letter], start: Size) -> Int {
  prefix_distances(pattern, target[start..]).min() else panic("there's always the empty prefix")
}

// The start and the errors of the best match. Starts are tried from the nearest outward, and a
// later one has to be strictly better.
pub fn best_place(
  target: [Letter],
  pattern: [Letter],
  expected: Int,
  distance: Size,
  budget: Size,
) -> (Int, Int)? {
  var best: (Int, Int)? = none, to_beat = budget + 1
  for away in 0..=distance {
    for start in [expected - away, expected + away] {
      if start < 0 or start > target.size { continue }
      errors = errors_at(target, pattern, start)
      if errors < to_beat {
        best = (start, errors)
        to_beat = errors
      }
    }
  }

  best
}

// The start of the nearest exact copy, and the earlier on a tie.
pub fn nearest_copy(target: [Letter], pattern: [Letter], expected: Int, distance: Size) -> Int? {
  for away in 0..=distance {
    for start in [expected - away, expected + away] {
      if start < 0 or start + pattern.size > target.size { continue }
      if edit_distance(pattern, target[start..start + pattern.size]) == 0 { return start }
    }
  }

  none
}

// Tries every way to cut a prefix of the text in three. Returns the errors, start and end of the
// one with the fewest errors, then the shortest middle, and then the latest.
pub fn best_cut(
  text: [Letter],
  before: [Letter],
  remove: [Letter],
  after: [Letter],
) -> (Int, Int, Int) {
  in_after = List.filled_by(text.size + 1, end => errors_at(text, after, end))
  var cuts = List<(Int, Int, Int)>()
  for start, in_before in prefix_distances(before, text) {
    for size, in_remove in prefix_distances(remove, text[start..]) {
      cuts.push((in_before + in_remove + in_after[start + size], size, -start))
    }
  }

  (errors, size, minus_start) = cuts.min() else panic("there's always the empty cut")
  (errors, -minus_start, size - minus_start)
}

// Ordinary patching, an element at a time. Insertions at one position go in the patch's order,
// ahead of a replacement that starts there.
pub fn patched_plainly(original: [Letter], hunks: [Hunk<Letter>]) -> List<Letter> {
  var items = List<Letter>()
  for at in 0..=original.size {
    for removes in [false, true] {
      for hunk in hunks {
        if hunk.position == at and (hunk.remove.size > 0) == removes { items.extend(hunk.insert) }
      }
    }

    is_removed = hunks.any(hunk => hunk.position <= at < hunk.position + hunk.remove.size)
    if at < original.size and not is_removed { items.push(original[at]) }
  }

  items
}

// Ordinary patching needs each hunk to be just where it says, and clear of the others.
fn has_no_drift(target: [Letter], hunks: [Hunk<Letter>]) -> Bool {
  for i, hunk in hunks {
    pattern = hunk.before + hunk.remove + hunk.after
    end = hunk.position + hunk.remove.size
    if nearest_copy(target, pattern, hunk.position - hunk.before.size, 0) is none
        or hunks[..i].any(
          one => one.position < end and hunk.position < one.position + one.remove.size
        ) {
      return false
    }
  }

  true
}

// What the model makes of a hunk that has the target to itself.
pub fn alone(target: [Letter], hunk: Hunk<Letter>, distance: Size) -> Outcome {
  expected = hunk.position - hunk.before.size
  if expected - distance > target.size or expected + distance < 0 {
    return :rejected(:out_of_range)
  }

  pattern = hunk.before + hunk.remove + hunk.after
  (at, errors) =
    best_place(target, pattern, expected, distance, hunk.budget) else return :rejected(:no_match)

  (_, start, end) = best_cut(target[at..], hunk.before, hunk.remove, hunk.after)
  place = Placement { offset: at - expected, errors, start: at + start, end: at + end }
  if hunk.removal_budget is some(limit)
      and edit_distance(hunk.remove, target[place.start..place.end]) > limit {
    return :rejected(:conflict(place))
  }

  if hunk.removal_budget == 0 and hunk.remove.is_empty() and not pattern.is_empty() {
    sides = [
      (hunk.before.last_items(1), target[..place.start].last_items(1)),
      (hunk.after.first_items(1), target[place.end..].first_items(1)),
    ]

    if not sides.any(((own, found)) => own.size == 1 and edit_distance(own, found) == 0) {
      return :rejected(:conflict(place))
    }
  }

  :applied(place)
}

// The offset of the hunk's result, if the model finds that it's already applied.
fn already_applied_at(target: [Letter], hunk: Hunk<Letter>, distance: Size) -> Int? {
  expected = hunk.position - hunk.before.size
  pattern = hunk.before + hunk.remove + hunk.after
  edited = hunk.before + hunk.insert + hunk.after
  if edited.is_empty() { return none }

  start = try nearest_copy(target, edited, expected, distance)
  if best_place(target, pattern, expected, distance, hunk.budget) is some((own, 0)) {
    if (own - expected).abs() < (start - expected).abs() { return none }
    if own <= start and start + edited.size <= own + pattern.size { return none }
  }

  if alone(target, hunk, distance) is :rejected(:conflict(_) | :no_match) {
    if hunk.before.is_empty() and start != 0 { return none }
    if hunk.after.is_empty() and start + edited.size != target.size { return none }
  }

  start - expected
}

pub fn overlap(a: Placement, b: Placement) -> Bool { a.start < b.end and b.start < a.end }

data Placed { index: Size, place: Placement, in_result: (Int, Int, Int, Int, Int) }

// What the model makes of a whole patch. Each hunk is compared with all those applied ahead of it.
pub fn together(
  target: [Letter],
  hunks: [Hunk<Letter>],
  distance: Size,
  skip_applied: Bool,
) -> List<Outcome> {
  skips = skip_applied and not has_no_drift(target, hunks)
  var outcomes = hunks.map(hunk => {
    if skips and already_applied_at(target, hunk, distance) is some(offset) {
      Outcome.rejected(:already_applied(offset))
    } else {
      alone(target, hunk, distance)
    }
  })

  var placed = List<Placed>(), applied = List<Placed>()
  for index, hunk in hunks {
    :applied(place) = outcomes[index] else continue
    in_result = (place.start, place.end, hunk.position, hunk.remove.size, index)
    placed.push(Placed { index, place, in_result })
  }

  for next in placed.sorted_by(one => (one.place.errors, one.in_result)) {
    in_its_way = applied.filter(one => overlap(one.place, next.place))
    if in_its_way.min_by(one => one.in_result) is some(first) {
      outcomes[next.index] = :rejected(:overlaps(first.index))
    } else {
      applied.push(next)
    }
  }

  outcomes
}
