import random
import ../tests/diff_model { Separators }
import ../tests/model

test "as many units are kept as a plain table finds" (seed: u64, separators: Separators) {
  var rng = random.new(seed)
  for _ in 0..10 {
    (original, revised) = diff_model.random_versions(edit rng)
    versions = Versions.new(original, revised, letter => separators.has(letter))
    expect versions.original.count()
        + versions.revised.count()
        - 2 * count_kept(versions, model.fits)
      == diff_model.fewest_changes(original, revised, separators)
  }
}
