import random
import ../tests/diff_model { Separators }
import ../tests/model

test "as many units are kept as a plain table finds" (seed: u64, separators: Separators) {
  var rng = random.new(seed)
  for _ in 0..10 {
    (original, revised) = diff_model.random_versions(edit rng)
    versions = Versions.new(original, revised, letter => separators.has(letter))
    expect versions.original.count()
        + versions.revised.count()
        - 2 * count_kept(versions, model.fits)
      == diff_model.fewest_changes(original, revised, separators)
  }
}

test "the edits change the fewest units, and keep only equal ones" (
  seed: u64,
  separators: Separators,
) {
  var rng = random.new(seed)
  for _ in 0..10 {
    (original, revised) = diff_model.random_versions(edit rng)
    old_units = diff_model.units(original, separators)
    new_units = diff_model.units(revised, separators)
    edits =
      find_edits(Versions.new(original, revised, letter => separators.has(letter)), model.fits)
    expect edits.sum(change => change.removed() + change.inserted())
      == diff_model.fewest_changes(original, revised, separators)

    var old_kept = copy old_units, new_kept = copy new_units
    for change in reverse edits {
      old_kept.remove_range(change.old_start, change.old_end)
      new_kept.remove_range(change.new_start, change.new_end)
    }

    expect old_kept.size == new_kept.size
    for i, unit in old_kept { expect diff_model.are_equal(unit, new_kept[i]) }
  }
}
