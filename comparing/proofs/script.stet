// Why edits still turn one version into the other when they're counted in elements, and joined.

part of script

proof fn kept_units_are_alike<T>(
  x0: Int,
  y0: Int,
  x1: Int,
  y1: Int,
  versions: Versions<T>,
  equal: pure fn(T, T) -> Bool,
) {
  require 0 <= x0 <= versions.original.count() and 0 <= y0 <= versions.revised.count()
  require is_kept(x0, y0, x1, y1, versions, equal)
  decreases x1 - x0
  claim x1 <= versions.original.count() and y1 <= versions.revised.count()
  claim are_alike(
    versions.original.start(x0),
    versions.original.start(x1),
    versions.revised.start(y0),
    versions.revised.start(y1),
    versions.original.items,
    versions.revised.items,
    equal,
  )

  if x0 < x1 {
    kept_units_are_alike(x0, y0, x1 - 1, y1 - 1, versions, equal)
  }
}

pub proof fn a_script_makes_a_patch<T>(
  edits: [Edit],
  scaled: [Edit],
  versions: Versions<T>,
  equal: pure fn(T, T) -> Bool,
) {
  require is_script(edits, versions, equal) and are_further_apart_than(edits, 0)
  require scaled.size == edits.size
    and every i, change in edits { scaled[i] == change.in_elements(versions) }
  claim is_patch(scaled, versions.original.items, versions.revised.items, equal)

  prove every i, change in scaled {
    are_alike(
      old_resume(scaled, i),
      change.old_start,
      new_resume(scaled, i),
      change.new_start,
      versions.original.items,
      versions.revised.items,
      equal,
    )
  } by {
    kept_units_are_alike(
      old_resume(edits, i),
      new_resume(edits, i),
      edits[i].old_start,
      edits[i].new_start,
      versions,
      equal,
    )
  }

  kept_units_are_alike(
    old_resume(edits, edits.size),
    new_resume(edits, edits.size),
    versions.original.count(),
    versions.revised.count(),
    versions,
    equal,
  )
}

pub proof fn joining_keeps_a_patch<T>(
  wider: [Edit],
  edits: [Edit],
  gap: Size,
  original: [T],
  revised: [T],
  equal: pure fn(T, T) -> Bool,
) {
  require is_patch(edits, original, revised, equal)
  require is_joining(wider, edits, edits.size, gap) and are_in_order(wider)
  claim is_patch(wider, original, revised, equal)
}

pub proof fn all_are_apart(edits: [Edit], gap: Size) {
  require are_in_order(edits) and are_further_apart_than(edits, gap)
  decreases edits.size
  claim every i, change in edits {
    every j in 0..i { edits[j].old_end + gap < change.old_start }
  }

  if edits.size > 1 { all_are_apart(edits[..edits.size - 1], gap) }
}

pub proof fn joining_keeps_units_whole<T>(
  wider: [Edit],
  edits: [Edit],
  gap: Size,
  versions: Versions<T>,
) {
  require every change in edits { change.is_of_whole_units(versions) }
  require is_joining(wider, edits, edits.size, gap)
  claim every change in wider { change.is_of_whole_units(versions) }

  prove every k in 0..=wider.size {
    k == 0
      or (versions.original.are_cut_at(old_resume(wider, k))
        and versions.revised.are_cut_at(new_resume(wider, k)))
  }
}

// This checks the definition of the fewest changes: no list of edits that works has fewer.
pub proof fn no_script_changes_fewer<T>(
  edits: [Edit],
  versions: Versions<T>,
  equal: pure fn(T, T) -> Bool,
) {
  require is_script(edits, versions, equal)
  claim changed(edits) >= fewest_changes(versions, equal)

  none_keeps_more(edits, edits.size, versions, equal)
}

proof fn none_keeps_more<T>(
  edits: [Edit],
  count: Int,
  versions: Versions<T>,
  equal: pure fn(T, T) -> Bool,
) {
  require is_script(edits, versions, equal) and 0 <= count <= edits.size
  decreases count

  spec x = old_pause(edits, count, versions.original.count())
  spec y = new_pause(edits, count, versions.revised.count())
  claim changed(edits[..count]) >= x + y - 2 * most_kept(0, 0, x, y, versions, equal)

  (x0, y0) = (old_resume(edits, count), new_resume(edits, count))
  kept_units_count(
    x0,
    y0,
    old_pause(edits, count, versions.original.count()),
    new_pause(edits, count, versions.revised.count()),
    versions,
    equal,
  )
  if edits.get(count - 1) is some(last) {
    none_keeps_more(edits, count - 1, versions, equal)
    more_units_keep_no_less(last.old_start, last.new_start, x0, y0, versions, equal)
  }
}

proof fn kept_units_count<T>(
  x0: Int,
  y0: Int,
  x1: Int,
  y1: Int,
  versions: Versions<T>,
  equal: pure fn(T, T) -> Bool,
) {
  require 0 <= x0 and 0 <= y0 and is_kept(x0, y0, x1, y1, versions, equal)
  decreases x1 - x0
  claim most_kept(0, 0, x1, y1, versions, equal)
    >= most_kept(0, 0, x0, y0, versions, equal) + x1 - x0

  if x0 < x1 { kept_units_count(x0, y0, x1 - 1, y1 - 1, versions, equal) }
}
