// Helpers for the tests whose cases are written as text. They patch its bytes.
import fuzzypatch { Growth, Hunk, Outcome }
import ../test/support/inputs { same }

// Unless it's given a budget, the hunk has to match exactly.
pub fn hunk(
  position: Size,
  before: Str,
  remove: Str,
  insert: Str,
  after: Str,
  budget: Size = 0,
  removal_budget: Size? = none,
) -> Hunk<u8> {
  Hunk {
    position,
    before: copy before.bytes,
    remove: copy remove.bytes,
    insert: copy insert.bytes,
    after: copy after.bytes,
    budget,
    removal_budget,
  }
}

// Replaces original[start..end], with a context of 4 and a budget of 2.
pub fn replacing(
  original: Str,
  start: Size,
  end: Size,
  insert: Str,
  removal_budget: Size? = none,
) -> Hunk<u8> {
  Hunk.from_edit(original.bytes, start, end, insert.bytes, 4, 2, removal_budget)
}

// A hunk's position, before, remove, insert and after.
pub type Written = (Int, Text, Text, Text, Text)

pub fn written(hunks: [Hunk<u8>]) -> List<Written> {
  hunks.map(
    one => (
      one.position,
      one.before.utf8_lossy(),
      one.remove.utf8_lossy(),
      one.insert.utf8_lossy(),
      one.after.utf8_lossy(),
    )
  )
}

// Makes a patch with README.md's settings for prose.
pub fn prose_patch(original: Str, revised: Str, budget: Size = 4) -> List<Hunk<u8>> {
  fuzzypatch.make_patch(
    original.bytes,
    revised.bytes,
    same,
    context: 16,
    budget: budget,
    removal_budget: 0,
    is_separator: byte => byte == ' ' or byte == '\n',
    gap: 1,
    growth: Growth { largest_context: 200, distance: 500 },
  )
}

// What `apply` made of a target.
pub data PatchedText { target: Text, text: Text, outcomes: List<Outcome>, order: List<Size> }

// This is `apply` for text, so it only skips hunks if it's asked to.
pub fn patch(
  target: Str,
  hunks: [Hunk<u8>],
  distance: Size,
  skip_applied: Bool = false,
) -> PatchedText {
  patched = fuzzypatch.apply(target.bytes, hunks, distance, same, skip_applied)
  text = patched.items.utf8_lossy()
  PatchedText { target, text, outcomes: patched.outcomes, order: patched.order }
}

pub fn patch_skipping(target: Str, hunks: [Hunk<u8>], distance: Size) -> PatchedText {
  patch(target, hunks, distance, skip_applied: true)
}

pub fn skipped(offset: Int) -> Outcome { :rejected(:already_applied(offset)) }

// The patch's only hunk was applied.
pub fn PatchedText.expect_applied(self, text: Str, offset: Int, errors: Size = 0) {
  expect @text == text
  expect @outcomes is [:applied(place)] and place.offset == offset and place.errors == errors
}

// Every hunk was skipped, and nothing changed.
pub fn PatchedText.expect_skipped(self, offsets: [Int]) {
  expect @text == @target
  expect @outcomes == offsets.map(offset => skipped(offset))
}

// With or without skipping, the patch's only hunk is a conflict at start..end, and nothing changes.
pub fn expect_conflict_either_way(
  target: Str,
  hunks: [Hunk<u8>],
  distance: Size,
  start: Size,
  end: Size,
) {
  for skip_applied in [false, true] {
    PatchedText { text, outcomes, .. } = patch(target, hunks, distance, skip_applied)
    expect text == target
    expect outcomes is [:rejected(:conflict(place))] and place.start == start and place.end == end
  }
}
