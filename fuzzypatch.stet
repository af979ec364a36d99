// Applies edits to a sequence that has drifted since they were made.

pub module

// One edit, described in terms of the sequence that the patch was made for.
pub data Hunk<T> {
  // The index of the first element to remove, or of the element that an insertion goes in front of.
  position: Size,
  before: List<T> = [],  // The context just before the edit.
  remove: List<T> = [],
  insert: List<T> = [],
  after: List<T> = [],  // The context just after the removed elements.
}

// What became of a hunk.
pub type Outcome = applied(Placement) | rejected(Rejection)

pub data Placement {
  // The hunk's insertion replaced target[start..end].
  start: Size,
  end: Size,
}

pub type Rejection =
  | no_match
  | overlaps(hunk: Size)  // Its edit collides with that of the applied hunk that has this index.

pub data Patched<T> {
  items: List<T>,
  outcomes: List<Outcome>,  // There's one for each hunk, in the order that they were given.
  order: List<Size>,  // The indexes of the applied hunks, in the order of their edits in items.
}

// Returns a patched copy of the target, and what became of each hunk. The hunks may be in any
// order. `equal` is given an element of a hunk, and then one of the target.
pub fn apply<T: Copy>(target: [T], hunks: [Hunk<T>], equal: pure fn(T, T) -> Bool) -> Patched<T> {
  var outcomes = hunks.map(hunk => locate(target, hunk, equal))
  order = reject_overlaps(edit outcomes, sequence_order(hunks, outcomes))
  Patched { items: splice(target, hunks, outcomes, order), outcomes, order }
}

// Finds where a hunk belongs, without regard to the other hunks.
fn locate<T: Copy>(target: [T], hunk: Hunk<T>, equal: pure fn(T, T) -> Bool) -> Outcome {
  pattern = hunk.before + hunk.remove + hunk.after
  expected = hunk.position - hunk.before.size
  if not occurs_at(target, pattern, expected, equal) { return :rejected(:no_match) }
  :applied(Placement { start: hunk.position, end: hunk.position + hunk.remove.size })
}

fn occurs_at<T>(target: [T], pattern: [T], start: Int, equal: pure fn(T, T) -> Bool) -> Bool {
  if start < 0 or start > target.size - pattern.size { return false }
  for i, element in pattern {
    if not equal(element, target[start + i]) { return false }
  }

  true
}

// Returns the hunks' indexes, sorted by where their edits fall. Insertions that drift has brought
// together keep their original order, and since the sort is stable, other ties keep the patch's.
fn sequence_order<T>(hunks: [Hunk<T>], outcomes: [Outcome]) -> List<Size> {
  var order = List<Size>.filled_by(hunks.size, index => index)
  order.sort_by(index => match outcomes[index] {
    :applied(place) => (place.start, place.end, hunks[index].position)
    :rejected(_) => (0, 0, 0)
  })

  order
}

// Goes through the hunks in the given order, and rejects each whose edit starts before the last one
// that was kept has ended. Returns the ones that are kept.
fn reject_overlaps(edit outcomes: [Outcome], order: [Size]) -> List<Size> {
  var kept = List<Size>(), free_from = 0
  for index in order {
    :applied(place) = outcomes[index] else continue
    if place.start < free_from {
      outcomes[index] = :rejected(:overlaps(kept[kept.size - 1]))
    } else {
      kept.push(index)
      free_from = place.end
    }
  }

  kept
}

fn splice<T: Copy>(target: [T], hunks: [Hunk<T>], outcomes: [Outcome], order: [Size]) -> List<T> {
  var items = List<T>(), copied = 0
  for index in order {
    :applied(place) = outcomes[index] else panic("the order only lists applied hunks")
    items.extend(target[copied..place.start])
    items.extend(hunks[index].insert)
    copied = place.end
  }

  items.extend(target[copied..])
  items
}
