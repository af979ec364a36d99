// Cases for edits that collide, and for the order of those that meet.
import fuzzypatch { Hunk, Placement }
import ./helpers { hunk, patch, replacing }

test "of two exact edits that overlap, the one that comes first in the sequence is applied" {
  patched = patch("abcdef", [hunk(2, "", "cde", "Y", ""), hunk(1, "", "bc", "X", "")], distance: 0)
  expect patched.text == "aXdef"
  expect patched.outcomes[0] == :rejected(:overlaps(1))
}

test "a hunk that was rejected for an overlap doesn't block the next" {
  hunks = [hunk(0, "", "ab", "X", ""), hunk(1, "", "bcd", "Y", ""), hunk(3, "", "de", "Z", "")]
  expect patch("abcdef", hunks, distance: 0).text == "XcZf"
}

test "an insertion may touch a removal, but can't be inside it" {
  hunks = [
    hunk(3, "", "", ">", ""),
    hunk(1, "", "bc", "X", ""),
    hunk(2, "", "", "!", ""),
    hunk(1, "", "", "<", ""),
  ]

  patched = patch("abcd", hunks, distance: 0)
  expect patched.text == "a<X>d"
  expect patched.outcomes[2] == :rejected(:overlaps(1))
}

test "two hunks that drift onto one place aren't both applied" {
  hunks = [hunk(9, "<", "cat", "cow", ">"), hunk(1, "<", "cat", "dog", ">")]
  patched = patch("<cat>", hunks, distance: 9)
  expect patched.text == "<dog>"
  expect patched.outcomes[0] == :rejected(:overlaps(1))
}

fn bin_edits() -> List<Hunk<u8>> {
  original = "bin 1: 10 kg; bin 2: 10 kg;"
  [replacing(original, 7, 9, "25"), replacing(original, 21, 23, "40")]
}

test "a stray hunk doesn't displace one that matches exactly" {
  patched = patch("bin 2: 10 kg;", bin_edits(), distance: 50)
  expect patched.text == "bin 2: 40 kg;"
  expect patched.outcomes
    == [:rejected(:overlaps(1)), :applied(Placement { offset: -14, errors: 0, start: 7, end: 9 })]
}

test "with equal errors, the edit that came first wins" {
  patched = patch("bin 3: 10 kg;", bin_edits(), distance: 50)
  expect patched.text == "bin 3: 25 kg;"
  expect patched.outcomes
    == [:applied(Placement { offset: 0, errors: 1, start: 7, end: 9 }), :rejected(:overlaps(0))]
}

test "a hunk that lost to a better match doesn't block a worse one, or name it" {
  hunks = [
    hunk(2, "ab", "cXYf", "1", "gh", budget: 2),
    hunk(5, "de", "fZhi", "2", "jk", budget: 2),
    hunk(8, "gh", "ijk", "3", "lm", budget: 2),
  ]

  patched = patch("abcdefghijklmnop", hunks, distance: 50)
  expect patched.text == "ab1gh3lmnop"
  expect patched.order == [0, 2]
  expect patched.outcomes[1] == :rejected(:overlaps(2))
}

test "of the better matches in its way, a rejection names the first in the result" {
  hunks = [
    hunk(2, "ab", "cdXfYhi", "1", "jk", budget: 2),
    hunk(8, "gh", "ij", "2", "kl", budget: 2),
    hunk(2, "ab", "cd", "3", "Zf", budget: 2),
  ]

  patched = patch("abcdefghijklmnop", hunks, distance: 50)
  expect patched.text == "ab3efgh2klmnop"
  expect patched.order == [2, 1]
  expect patched.outcomes[0] == :rejected(:overlaps(2))
}

test "insertions at one position keep the patch's order" {
  expect patch("", [hunk(0, "", "", "b", ""), hunk(0, "", "", "a", "")], distance: 0).text == "ba"
}

test "insertions that drift together keep their original order" {
  hunks = [hunk(3, "", "", "2", "cd"), hunk(2, "ab", "", "1", "")]
  expect patch("abcd", hunks, distance: 1).text == "ab12cd"
}

test "an insertion stays ahead of a replacement whose elements have already gone" {
  big = hunk(4, "the ", "", "big ", "cat sat", budget: 3)
  dog = hunk(4, "the ", "cat", "dog", " sat", budget: 3)
  expect patch("the  sat", [big, dog], distance: 0).text == "the big dog sat"
  expect patch("the  sat", [dog, big], distance: 0).text == "the big dog sat"
}
