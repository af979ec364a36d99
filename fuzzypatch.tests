fn hunk(position: Size, before: Str, remove: Str, insert: Str, after: Str) -> Hunk<u8> {
  Hunk {
    position,
    before: copy before.bytes,
    remove: copy remove.bytes,
    insert: copy insert.bytes,
    after: copy after.bytes,
  }
}

fn patch(target: Str, hunks: [Hunk<u8>]) -> Patched<u8> {
  apply(target.bytes, hunks, (a, b) => a == b)
}

fn text(patched: Patched<u8>) -> Text { patched.items.utf8_lossy() }

test "hunks replace, insert and remove, in any order, and may share context" {
  patched = patch("the cat sat down", [
    hunk(11, "sat", " down", "", ""),
    hunk(4, "the ", "cat", "dog", " sat"),
    hunk(0, "", "", "and ", "the cat"),
  ])

  expect text(patched) == "and the dog sat"
  expect patched.order == [2, 1, 0]
}

test "a hunk that doesn't match changes nothing" {
  patched = patch("the cat sat", [hunk(4, "the ", "cow", "dog", ""), hunk(8, "", "s", "m", "at")])
  expect text(patched) == "the cat mat"
  expect patched.outcomes[0] == :rejected(:no_match)
}

test "of two edits that overlap, the one that comes first in the sequence is applied" {
  patched = patch("abcdef", [hunk(2, "", "cde", "Y", ""), hunk(1, "", "bc", "X", "")])
  expect text(patched) == "aXdef"
  expect patched.outcomes[0] == :rejected(:overlaps(1))
}

test "a hunk that was rejected for an overlap doesn't block the next" {
  hunks = [hunk(0, "", "ab", "X", ""), hunk(1, "", "bcd", "Y", ""), hunk(3, "", "de", "Z", "")]
  expect text(patch("abcdef", hunks)) == "XcZf"
}

test "an insertion may touch a removal, but can't be inside it" {
  patched = patch("abcd", [
    hunk(3, "", "", ">", ""),
    hunk(1, "", "bc", "X", ""),
    hunk(2, "", "", "!", ""),
    hunk(1, "", "", "<", ""),
  ])

  expect text(patched) == "a<X>d"
  expect patched.outcomes[2] == :rejected(:overlaps(1))
}

test "insertions at one position keep the patch's order" {
  expect text(patch("", [hunk(0, "", "", "b", ""), hunk(0, "", "", "a", "")])) == "ba"
}

test "an empty patch changes nothing" {
  expect patch("abc", []) == Patched { items: copy "abc".bytes, outcomes: [], order: [] }
}
