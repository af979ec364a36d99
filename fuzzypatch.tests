// Cases for the interface, and for placing hunks. Each other topic has its own file in tests/.
import ./tests/helpers { hunk, patch, patch_skipping, prose_patch }

test "hunks replace, insert and remove, in any order, and may share context" {
  hunks = [
    hunk(11, "sat", " down", "", ""),
    hunk(4, "the ", "cat", "dog", " sat"),
    hunk(0, "", "", "and ", "the cat"),
  ]

  patched = patch("the cat sat down", hunks, distance: 0)
  expect patched.text == "and the dog sat"
  expect patched.order == [2, 1, 0]
}

test "a hunk that doesn't match changes nothing" {
  patched = patch(
    "the cat sat",
    [hunk(4, "the ", "cow", "dog", ""), hunk(8, "", "s", "m", "at")],
    distance: 0,
  )
  expect patched.text == "the cat mat"
  expect patched.outcomes[0] == :rejected(:no_match)
}

test "an empty patch changes nothing" {
  patched = patch("abc", [], distance: 0)
  expect patched.text == "abc" and patched.outcomes == [] and patched.order == []
}

test "a hunk follows its context, and reports its offset and errors" {
  cat = hunk(4, "the ", "cat", "dog", " sat", budget: 2)
  patched = patch("and then the cart sit down", [cat], distance: 9)
  expect patched.text == "and then the dog sit down"
  expect patched.outcomes == [:applied(Placement { offset: 9, errors: 2, start: 13, end: 17 })]
}

test "an offset is negative if the hunk has moved back" {
  patched = patch("a cat", [hunk(9, "a ", "c", "b", "at")], distance: 7)
  expect patched.outcomes == [:applied(Placement { offset: -7, errors: 0, start: 2, end: 3 })]
}

test "each hunk has its own budget" {
  hunks = [hunk(0, "", "one", "1", " ", budget: 0), hunk(4, " ", "two", "2", ".", budget: 1)]
  patched = patch("ome tvo.", hunks, distance: 0)
  expect patched.text == "ome 2."
  expect patched.outcomes[0] == :rejected(:no_match)
}

test "a hunk that's too far past the end is out of range" {
  late = hunk(9, "", "", "!", "")
  expect patch("abc", [late], distance: 5).outcomes == [:rejected(:out_of_range)]
  expect patch("abc", [late], distance: 6).text == "abc!"
}

test "a hunk whose context would begin too far before the start is out of range" {
  early = hunk(0, "ab", "c", "X", "")
  expect patch("abc", [early], distance: 1).outcomes == [:rejected(:out_of_range)]
  expect patch("abc", [early], distance: 2).text == "abX"
}

test "one hunk's offset doesn't move the search for the next" {
  hunks = [hunk(0, "", "ab", "X", ""), hunk(2, "", "cd", "Y", "")]
  first = Outcome.applied(Placement { offset: 3, errors: 0, start: 3, end: 5 })
  second = Outcome.applied(Placement { offset: 6, errors: 0, start: 8, end: 10 })

  near = patch_skipping("...ab...cd", hunks, distance: 5)
  expect near.text == "...X...cd" and near.outcomes == [first, :rejected(:no_match)]
  far = patch_skipping("...ab...cd", hunks, distance: 6)
  expect far.text == "...X...Y" and far.outcomes == [first, second]
}

fn invoices(second_line: Str) -> Text {
  "Invoices\nInvoice 1041: unpaid\n{second_line}Invoice 1043: unpaid\nInvoice 1044: unpaid\n"
}

test "an edit to a deleted record goes to a like one, unless its budget is too small" {
  (unpaid, paid) = (invoices("Invoice 1042: unpaid\n"), invoices("Invoice 1042: paid\n"))
  patched = patch_skipping(invoices(""), prose_patch(unpaid, paid), 500)
  expect patched.outcomes == [:applied(Placement { offset: 0, errors: 2, start: 44, end: 50 })]
  expect patched.text
    == "Invoices\nInvoice 1041: unpaid\nInvoice 1043: paid\nInvoice 1044: unpaid\n"

  strict = prose_patch(unpaid, paid, budget: 1)
  expect patch_skipping(invoices(""), strict, 500).outcomes == [:rejected(:no_match)]
}

test "a line that was moved is lost if only its removal is applied" {
  (code, plants) = ("The door code is 4711\n", "Remember to water the plants\n")
  chores = "{plants}Feed the cat twice a day\n"
  new_chores = "{plants}Feed the cat every morning\n"
  patched = patch_skipping(code + new_chores, prose_patch(code + chores, chores + code), 500)
  expect patched.text == new_chores
  expect patched.outcomes
    == [:applied(Placement { offset: 0, errors: 0, start: 0, end: 22 }), :rejected(:no_match)]
}

test "the largest positions, distances and budgets don't overflow" {
  largest = 1 << 56
  patched = patch("a cat", [hunk(largest, "a ", "cut", "dog", "", largest)], distance: largest)
  expect patched.text == "a dog"
}

test "the target keeps its own copies of the context, whatever counts as equal" {
  change = Hunk<Str> { position: 1, before: ["one"], remove: ["two"], insert: ["2"], budget: 0 }
  lines = "zero\nONE\nTwo\nthree".lines()
  patched = apply(lines, [change], 1, (a, b) => a.equals_no_case_ascii(b))
  expect patched.items.join(" ") == "zero ONE 2 three"
}

test "a hunk made from an edit has as much context as there is" {
  original = "the cat sat".bytes
  expect Hunk.from_edit(original, 4, 7, "dog".bytes, 2, 1) == hunk(4, "e ", "cat", "dog", " s", 1)
  expect Hunk.from_edit(original, 4, 7, [], 9, 0) == hunk(4, "the ", "cat", "", " sat")
}

test "an outcome reads as a report" {
  expect "{Outcome.applied(Placement { offset: -2, errors: 1, start: 0, end: 0 })}"
    == "applied at offset -2 with 1 error"
  expect "{Outcome.rejected(:out_of_range)}" == "rejected: the search window is outside the target"
  expect "{Outcome.rejected(:no_match)}" == "rejected: no match within its budget"
  expect "{Outcome.rejected(:overlaps(3))}" == "rejected: overlaps hunk 3"
}
