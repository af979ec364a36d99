// Lemmas for the claims on `make_patch`.

part of fuzzypatch

proof fn hunks_make_the_edits<T>(
  hunks: [Hunk<T>],
  edits: [Edit],
  count: Int,
  original: [T],
  revised: [T],
  equal: pure fn(T, T) -> Bool,
) {
  require 0 <= count <= edits.size == hunks.size
    and script.is_patch(edits, original, revised, equal)
  require every i, hunk in hunks { makes(hunk, edits[i], original, revised) }
  decreases count
  claim turns_into(
    hunks[..count],
    script.old_pause(edits, count, original.size),
    script.new_pause(edits, count, revised.size),
    original,
    revised,
    equal,
  )

  if count > 0 {
    hunks_make_the_edits(hunks, edits, count - 1, original, revised, equal)
  }
}
