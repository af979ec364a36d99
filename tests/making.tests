// Makes patches from pairs of versions, as a user of the package would.
import fuzzypatch { Growth, Hunk, Placement }
import ./helpers { Written, patch, written }
import ../test/support/inputs { same }

fn by_letters(original: Str, revised: Str, removal_budget: Size? = none) -> List<Hunk<u8>> {
  fuzzypatch.make_patch(original.bytes, revised.bytes, same, 4, 2, removal_budget)
}

fn by_words(original: Str, revised: Str, removal_budget: Size? = none) -> List<Hunk<u8>> {
  fuzzypatch.make_patch(original.bytes, revised.bytes, same, 4, 2, removal_budget, b => b == ' ')
}

test "each edit is a hunk, with its context from the old version" {
  expect written(by_letters("the cat sat", "the dog sat down"))
    == [(4, "the ", "cat", "dog", " sat"), (11, " sat", "", " down", "")]
}

test "equal versions give no hunks, and either version may be empty" {
  expect by_letters("hi", "hi") == [] and by_letters("", "") == []
  expect by_letters("", "hi") == [Hunk { position: 0, insert: copy "hi".bytes, budget: 0 }]
  expect by_letters("hi", "") == [Hunk { position: 0, remove: copy "hi".bytes, budget: 1 }]
}

test "an edit that only inserts or only removes goes as late as it can" {
  expect written(by_letters("buy milk", "buy oat milk")) == [(4, "buy ", "", "oat ", "milk")]
  expect written(by_words("buy milk", "buy oat milk")) == [(4, "buy ", "", "oat ", "milk")]
  expect written(by_letters("GCACACAT", "GCACAT")) == [(5, "CACA", "CA", "", "T")]
}

test "with separators a whole word is replaced, so someone else's change to it is a conflict" {
  expect written(by_letters("pay 100 now", "pay 200 now", 0)) == [(4, "pay ", "1", "2", "00 n")]

  hunks = by_words("pay 100 now", "pay 200 now", 0)
  expect written(hunks) == [(4, "pay ", "100", "200", " now")]
  expect patch("pay 150 now", hunks, 50).outcomes
    == [:rejected(:conflict(Placement { offset: 0, errors: 1, start: 4, end: 7 }))]
}

test "words that are run together are one edit" {
  expect written(by_words("a red cat", "a redcat", 0)) == [(2, "a ", "red cat", "redcat", "")]
}

test "a short hunk gets a smaller budget, so it doesn't match just anywhere" {
  hunks = by_letters("Hi", "Hi!")
  expect written(hunks) == [(2, "Hi", "", "!", "")] and hunks[0].budget == 1
  expect patch("Yo", hunks, 50).outcomes == [:rejected(:no_match)]
}

test "kept elements stay as the old version had them" {
  hunks = fuzzypatch.make_patch(
    "Red cat".bytes,
    "red cab".bytes,
    (a, b) => a.lower_ascii() == b.lower_ascii(),
    4,
    2,
  )

  expect written(hunks) == [(6, "d ca", "t", "b", "")]
  expect patch("Red cat", hunks, 50).text == "Red cab"
}

test "elements may own memory or borrow it" {
  (original, revised) = ("one\ntwo\nthree".lines(), "one\n2\nthree\nfour".lines())
  borrowed = fuzzypatch.make_patch(original, revised, (a, b) => a == b, 1, 0)
  expect fuzzypatch.apply(original, borrowed, 0, (a, b) => a == b).items == revised

  owned = fuzzypatch.make_patch<Text>(["a", "b"], ["b"], (a, b) => a == b, 1, 0)
  expect owned == [Hunk<Text> { position: 0, remove: ["a"], after: ["b"], budget: 0 }]
}

fn with_gap(gap: Size) -> List<Written> {
  written(fuzzypatch.make_patch("abcdefghij".bytes, "aXcdYfghZj".bytes, same, 4, 2, gap: gap))
}

test "edits with at most the gap between them are one hunk" {
  expect with_gap(each(0, 1))
    == [(1, "a", "b", "X", "cdef"), (4, "abcd", "e", "Y", "fghi"), (8, "efgh", "i", "Z", "j")]
  expect with_gap(2) == [(1, "a", "bcde", "XcdY", "fghi"), (8, "efgh", "i", "Z", "j")]
  expect with_gap(3) == [(1, "a", "bcdefghi", "XcdYfghZ", "j")]
}

test "a gap counts elements and not words, and they're inserted as the new version has them" {
  gap = each(4, 5)
  hunks = fuzzypatch.make_patch(
    "a RED cat".bytes,
    "my red dog".bytes,
    (a, b) => a.lower_ascii() == b.lower_ascii(),
    0,
    0,
    is_separator: b => b == ' ',
    gap: gap,
  )

  expect written(hunks)
    == if gap == 5 {
      [(0, "", "a RED cat", "my red dog", "")]
    } else {
      [(0, "", "a", "my", ""), (6, "", "cat", "dog", "")]
    }
}

test "the largest sizes, gaps and distances don't overflow, and take no longer" {
  most = 1 << 56
  hunks = fuzzypatch.make_patch(
    "aaaaaaaaaa".bytes,
    "aaaaaaaaaab".bytes,
    same,
    each(0, most),
    most,
    most,
    gap: most,
    growth: Growth { largest_context: most, distance: most },
  )

  expect written(hunks) == [(10, "aaaaaaaaaa", "", "b", "")] and hunks[0].budget == 5
}
