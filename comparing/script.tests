import random
import ./fewest

fn change(old_start: Size, old_end: Size, new_start: Size, new_end: Size) -> Edit {
  Edit { old_start, old_end, new_start, new_end }
}

fn moved(original: Str, revised: Str, edits: [Edit]) -> List<Edit> {
  require edits.last() is some(last)
    and 0 <= original.size - last.old_end == revised.size - last.new_end

  versions = Versions.new(original.bytes, revised.bytes, _ => true)
  moved_late(edits, versions, (a, b) => a == '?' or a == b)
}

test "an insertion or a removal goes as late as it can" {
  expect moved("ab", "aaab", [change(0, 0, 0, 2)]) == [change(1, 1, 1, 3)]
  expect moved("ababa", "aba", [change(0, 2, 0, 0)]) == [change(3, 5, 3, 3)]
}

test "the old element is compared first as an edit moves" {
  expect moved("?", "ab", [change(0, 0, 0, 1)]) == [change(1, 1, 1, 2)]
  expect moved("a", "?a", [change(0, 0, 0, 1)]) == [change(0, 0, 0, 1)]
}

test "edits that meet become one, which goes on if it still only inserts or only removes" {
  expect moved("aa", "aaaa", [change(0, 0, 0, 1), change(1, 1, 2, 3)]) == [change(2, 2, 2, 4)]
  expect moved("abc", "aac", [change(0, 0, 0, 1), change(1, 2, 2, 2)]) == [change(1, 2, 1, 2)]
}

// The rules leave this tie open, but scattered pieces could be applied or rejected one by one.
test "passages that are pasted or cut far apart stay whole" (seed: u64) {
  var rng = random.new(seed)
  original = List.filled_by(600, _ => rng.below(26))
  passages = List.filled_by(3, _ => List.filled_by(1 + rng.below(100), _ => rng.below(26)))
  longer = original[..100]
    + passages[0]
    + original[100..300]
    + passages[1]
    + original[300..500]
    + passages[2]
    + original[500..]

  for versions in [
    Versions.new(original, longer, _ => true),
    Versions.new(longer, original, _ => true),
  ] {
    edits = fewest.find_edits(versions, (a, b) => a == b)
    expect moved_late(edits, versions, (a, b) => a == b).size == 3
  }
}
