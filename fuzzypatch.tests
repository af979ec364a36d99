import ./tests/helpers { hunk, patch }

fn replacing(
  original: Str,
  start: Size,
  end: Size,
  insert: Str,
  removal_budget: Size? = none,
) -> Hunk<u8> {
  Hunk.from_edit(original.bytes, start, end, insert.bytes, 4, 2, removal_budget)
}

test "hunks replace, insert and remove, in any order, and may share context" {
  hunks = [
    hunk(11, "sat", " down", "", ""),
    hunk(4, "the ", "cat", "dog", " sat"),
    hunk(0, "", "", "and ", "the cat"),
  ]

  patched = patch("the cat sat down", hunks, distance: 0)
  expect patched.text == "and the dog sat"
  expect patched.order == [2, 1, 0]
}

test "a hunk that doesn't match changes nothing" {
  patched = patch(
    "the cat sat",
    [hunk(4, "the ", "cow", "dog", ""), hunk(8, "", "s", "m", "at")],
    distance: 0,
  )
  expect patched.text == "the cat mat"
  expect patched.outcomes[0] == :rejected(:no_match)
}

test "of two exact edits that overlap, the one that comes first in the sequence is applied" {
  patched = patch("abcdef", [hunk(2, "", "cde", "Y", ""), hunk(1, "", "bc", "X", "")], distance: 0)
  expect patched.text == "aXdef"
  expect patched.outcomes[0] == :rejected(:overlaps(1))
}

test "a hunk that was rejected for an overlap doesn't block the next" {
  hunks = [hunk(0, "", "ab", "X", ""), hunk(1, "", "bcd", "Y", ""), hunk(3, "", "de", "Z", "")]
  expect patch("abcdef", hunks, distance: 0).text == "XcZf"
}

test "an insertion may touch a removal, but can't be inside it" {
  hunks = [
    hunk(3, "", "", ">", ""),
    hunk(1, "", "bc", "X", ""),
    hunk(2, "", "", "!", ""),
    hunk(1, "", "", "<", ""),
  ]

  patched = patch("abcd", hunks, distance: 0)
  expect patched.text == "a<X>d"
  expect patched.outcomes[2] == :rejected(:overlaps(1))
}

test "insertions at one position keep the patch's order" {
  expect patch("", [hunk(0, "", "", "b", ""), hunk(0, "", "", "a", "")], distance: 0).text == "ba"
}

test "an empty patch changes nothing" {
  patched = patch("abc", [], distance: 0)
  expect patched.text == "abc" and patched.outcomes == [] and patched.order == []
}

test "a hunk follows its context, and reports its offset and errors" {
  cat = hunk(4, "the ", "cat", "dog", " sat", budget: 2)
  patched = patch("and then the cart sit down", [cat], distance: 9)
  expect patched.text == "and then the dog sit down"
  expect patched.outcomes == [:applied(Placement { offset: 9, errors: 2, start: 13, end: 17 })]
}

test "an offset is negative if the hunk has moved back" {
  patched = patch("a cat", [hunk(9, "a ", "c", "b", "at")], distance: 7)
  expect patched.outcomes == [:applied(Placement { offset: -7, errors: 0, start: 2, end: 3 })]
}

test "each hunk has its own budget" {
  hunks = [hunk(0, "", "one", "1", " ", budget: 0), hunk(4, " ", "two", "2", ".", budget: 1)]
  patched = patch("ome tvo.", hunks, distance: 0)
  expect patched.text == "ome 2."
  expect patched.outcomes[0] == :rejected(:no_match)
}

test "a hunk that's too far past the end is out of range" {
  late = hunk(9, "", "", "!", "")
  expect patch("abc", [late], distance: 5).outcomes == [:rejected(:out_of_range)]
  expect patch("abc", [late], distance: 6).text == "abc!"
}

test "so is one whose context would begin too far before the start" {
  early = hunk(0, "ab", "c", "X", "")
  expect patch("abc", [early], distance: 1).outcomes == [:rejected(:out_of_range)]
  expect patch("abc", [early], distance: 2).text == "abX"
}

test "two hunks that drift onto one place aren't both applied" {
  hunks = [hunk(9, "<", "cat", "cow", ">"), hunk(1, "<", "cat", "dog", ">")]
  patched = patch("<cat>", hunks, distance: 9)
  expect patched.text == "<dog>"
  expect patched.outcomes[0] == :rejected(:overlaps(1))
}

fn bin_edits() -> List<Hunk<u8>> {
  original = "bin 1: 10 kg; bin 2: 10 kg;"
  [replacing(original, 7, 9, "25"), replacing(original, 21, 23, "40")]
}

test "a stray hunk doesn't displace one that matches exactly" {
  patched = patch("bin 2: 10 kg;", bin_edits(), distance: 50)
  expect patched.text == "bin 2: 40 kg;"
  expect patched.outcomes
    == [:rejected(:overlaps(1)), :applied(Placement { offset: -14, errors: 0, start: 7, end: 9 })]
}

test "with equal errors, the edit that came first wins" {
  patched = patch("bin 3: 10 kg;", bin_edits(), distance: 50)
  expect patched.text == "bin 3: 25 kg;"
  expect patched.outcomes
    == [:applied(Placement { offset: 0, errors: 1, start: 7, end: 9 }), :rejected(:overlaps(0))]
}

test "a hunk that lost to a better match doesn't block a worse one, or name it" {
  hunks = [
    hunk(2, "ab", "cXYf", "1", "gh", budget: 2),
    hunk(5, "de", "fZhi", "2", "jk", budget: 2),
    hunk(8, "gh", "ijk", "3", "lm", budget: 2),
  ]

  patched = patch("abcdefghijklmnop", hunks, distance: 50)
  expect patched.text == "ab1gh3lmnop"
  expect patched.order == [0, 2]
  expect patched.outcomes[1] == :rejected(:overlaps(2))
}

test "of the better matches in its way, a rejection names the first in the result" {
  hunks = [
    hunk(2, "ab", "cdXfYhi", "1", "jk", budget: 2),
    hunk(8, "gh", "ij", "2", "kl", budget: 2),
    hunk(2, "ab", "cd", "3", "Zf", budget: 2),
  ]

  patched = patch("abcdefghijklmnop", hunks, distance: 50)
  expect patched.text == "ab3efgh2klmnop"
  expect patched.order == [2, 1]
  expect patched.outcomes[0] == :rejected(:overlaps(2))
}

test "insertions that drift together keep their original order" {
  hunks = [hunk(3, "", "", "2", "cd"), hunk(2, "ab", "", "1", "")]
  expect patch("abcd", hunks, distance: 1).text == "ab12cd"
}

test "an insertion stays ahead of a replacement whose elements have already gone" {
  big = hunk(4, "the ", "", "big ", "cat sat", budget: 3)
  dog = hunk(4, "the ", "cat", "dog", " sat", budget: 3)
  expect patch("the  sat", [big, dog], distance: 0).text == "the big dog sat"
  expect patch("the  sat", [dog, big], distance: 0).text == "the big dog sat"
}

fn raise(removal_budget: Size?) -> Hunk<u8> {
  replacing("pay 100 now", 4, 7, "200", removal_budget)
}

test "a hunk that's over its removal budget is a conflict, and changes nothing" {
  patched = patch("pay 900 now", [raise(removal_budget: 0)], distance: 50)
  expect patched.text == "pay 900 now"
  expect patched.outcomes
    == [:rejected(:conflict(Placement { offset: 0, errors: 1, start: 4, end: 7 }))]
  expect "{patched.outcomes[0]}" == "rejected: conflicts with a change at 4..7"
}

test "within its removal budget, or with none, a hunk overwrites a change" {
  for change in [raise(1), raise(1 << 56), raise(none)] {
    expect patch("pay 900 now", [change], distance: 50).text == "pay 200 now"
  }
}

test "drift in the context, or beside the removal, is no conflict" {
  start = each("Pay ", "pay $")
  patched = patch("{start}100 now", [raise(removal_budget: 0)], distance: 50)
  expect patched.text == "{start}200 now"
  expect patched.outcomes[0] is :applied(place) and place.errors == 1
}

test "an element that drifted in beside the removal is kept, even if it repeats the last" {
  expect patch("pay 1000 now", [raise(removal_budget: 0)], distance: 50).text == "pay 2000 now"
}

test "a hunk that has no place keeps that reason, whatever its removal budget" {
  strict = raise(removal_budget: 0)
  expect patch("pay 999 now", [strict], distance: 50).outcomes == [:rejected(:no_match)]
  expect patch("pay 900 now", [Hunk { ..strict, position: 99 }], distance: 50).outcomes
    == [:rejected(:out_of_range)]
}

test "a conflict isn't moved to a place where it would have none" {
  patched = patch("pay 900 now, Pay 100 now", [raise(removal_budget: 0)], distance: 50)
  expect patched.outcomes[0] is :rejected(:conflict(place)) and place.offset == 0
}

test "a conflict blocks no other hunk" {
  hunks = [raise(removal_budget: 0), replacing("pay 100 now", 6, 7, "5", removal_budget: 0)]
  patched = patch("pay 900 now", hunks, distance: 50)
  expect patched.text == "pay 905 now"
  expect patched.outcomes[0] is :rejected(:conflict(_))
  expect patched.outcomes[1] is :applied(place) and place.errors == 1
}

test "a changed element at an edge with no context is left, unless that's a conflict" {
  dog = replacing("the cat", 4, 7, "dog")
  expect patch("the cab", [dog], distance: 50).text == "the dogb"
  expect patch("the cab", [Hunk { ..dog, removal_budget: 0 }], distance: 50).outcomes
    == [:rejected(:conflict(Placement { offset: 0, errors: 1, start: 4, end: 6 }))]
}

test "the largest positions, distances and budgets don't overflow" {
  largest = 1 << 56
  patched = patch("a cat", [hunk(largest, "a ", "cut", "dog", "", largest)], distance: largest)
  expect patched.text == "a dog"
}

test "the target keeps its own copies of the context, whatever counts as equal" {
  change = Hunk<Str> { position: 1, before: ["one"], remove: ["two"], insert: ["2"], budget: 0 }
  lines = "zero\nONE\nTwo\nthree".lines()
  patched = apply(lines, [change], 1, (a, b) => a.equals_no_case_ascii(b))
  expect patched.items.join(" ") == "zero ONE 2 three"
}

test "a hunk made from an edit has as much context as there is" {
  original = "the cat sat".bytes
  expect Hunk.from_edit(original, 4, 7, "dog".bytes, 2, 1) == hunk(4, "e ", "cat", "dog", " s", 1)
  expect Hunk.from_edit(original, 4, 7, [], 9, 0) == hunk(4, "the ", "cat", "", " sat")
}

test "an outcome reads as a report" {
  expect "{Outcome.applied(Placement { offset: -2, errors: 1, start: 0, end: 0 })}"
    == "applied at offset -2 with 1 error"
  expect "{Outcome.rejected(:out_of_range)}" == "rejected: the search window is outside the target"
  expect "{Outcome.rejected(:no_match)}" == "rejected: no match within its budget"
  expect "{Outcome.rejected(:overlaps(3))}" == "rejected: overlaps hunk 3"
}
