// An edit script is a list of edits in order, which turns one version into the other.

part proofs/script

import ./common { more_units_keep_no_less, most_kept }
import ./units { Versions, are_alike }

// Replaces old_start..old_end of the original with new_start..new_end of the revision. These count
// units while the edits are being found, and elements after that.
pub data Edit { old_start: Size, old_end: Size, new_start: Size, new_end: Size }

pub fn Edit.removed(self) -> Int { @old_end - @old_start }
pub fn Edit.inserted(self) -> Int { @new_end - @new_start }

// One edit that covers both, and what's kept between them.
fn Edit.joined_to(self, later: Edit) -> Edit {
  Edit { ..self, old_end: later.old_end, new_end: later.new_end }
}

// Moves each edit that only inserts or only removes as late as it can go, and makes one edit of any
// that then have nothing kept between them.
pub fn moved_late<T>(
  edits: [Edit],
  versions: Versions<T>,
  equal: pure fn(T, T) -> Bool,
) -> List<Edit> {
  proved require is_script(edits, versions, equal)
  claim never panics
  claim terminates
  claim is_script(result, versions, equal) and changed(result) == changed(edits)
  claim are_further_apart_than(result, 0)
  claim every change in result { change.is_late(versions, equal) }

  var moved = List<Edit>()
  for i, next in edits {
    spec x = old_pause(edits, i, versions.original.count())
    spec y = new_pause(edits, i, versions.revised.count())

    invariant is_script_until(moved, x, y, versions, equal)
      and changed(moved) == changed(edits[..i])
    invariant are_further_apart_than(moved, 0)
    invariant every change in moved {
      change.is_late(versions, equal) or (i < edits.size and change.old_end == x)
    }

    var change = next
    if moved.last() is some(last) and last.old_end == next.old_start {
      change = last.joined_to(next)
      moved.pop()
    }

    until = if i + 1 < edits.size { edits[i + 1].old_start } else { versions.original.count() }
    moved.push(change.slid(until, versions, equal))
  }

  moved
}

// An edit can go one later by keeping its first unit, in place of the one that follows it.
fn Edit.slid<T>(self, until: Size, versions: Versions<T>, equal: pure fn(T, T) -> Bool) -> Edit {
  spec new_until = until - @old_end + @new_end
  proved require @is_inside(until, new_until)
    and until <= versions.original.count()
    and new_until <= versions.revised.count()
  proved require is_kept(@old_end, @new_end, until, new_until, versions, equal)
  claim never panics
  claim terminates
  claim result.removed() == @removed()
    and result.inserted() == @inserted()
    and result.old_end <= until
  claim is_kept(@old_start, @new_start, result.old_start, result.new_start, versions, equal)
  claim is_kept(result.old_end, result.new_end, until, new_until, versions, equal)
  claim result.is_late(versions, equal) or result.old_end == until

  if @removed() > 0 and @inserted() > 0 { return self }

  var steps: Size = 0
  while @old_end + steps < until
      and versions.matches(@old_start + steps, @new_start + steps, equal) {
    invariant @old_end + steps <= until
    invariant is_kept(
      @old_start,
      @new_start,
      @old_start + steps,
      @new_start + steps,
      versions,
      equal,
    )

    steps += 1
  }

  Edit {
    old_start: @old_start + steps,
    old_end: @old_end + steps,
    new_start: @new_start + steps,
    new_end: @new_end + steps,
  }
}

// The same edit, counted in elements and not in units.
pub fn Edit.in_elements<T>(self, versions: Versions<T>) -> Edit {
  Edit {
    old_start: versions.original.start(@old_start),
    old_end: versions.original.start(@old_end),
    new_start: versions.revised.start(@new_start),
    new_end: versions.revised.start(@new_end),
  }
}

// Makes one edit of any that have at most `gap` kept between them.
pub fn joined(edits: [Edit], gap: Size) -> List<Edit> {
  proved require are_in_order(edits)
  claim never panics
  claim is_joining(result, edits, edits.size, gap)
  claim are_in_order(result)

  var wider = List<Edit>()
  for done, next in edits {
    invariant is_joining(wider, edits, done, gap)

    if edit wider.last() is some(last) and next.old_start - last.old_end <= gap {
      last = last.joined_to(next)
    } else {
      wider.push(next)
    }
  }

  wider
}

// The claims are written in terms of these definitions, which are never compiled.

pub spec fn Edit.is_inside(self, old_size: Int, new_size: Int) -> Bool {
  @old_start <= @old_end <= old_size and @new_start <= @new_end <= new_size
}

// Where the kept stretch that's in front of edit `index` starts, in each version.
pub spec fn old_resume(edits: [Edit], index: Int) -> Int {
  if edits.get(index - 1) is some(previous) { previous.old_end } else { 0 }
}

pub spec fn new_resume(edits: [Edit], index: Int) -> Int {
  if edits.get(index - 1) is some(previous) { previous.new_end } else { 0 }
}

// Where that stretch ends, in a version of this size.
pub spec fn old_pause(edits: [Edit], index: Int, size: Int) -> Int {
  if edits.get(index) is some(next) { next.old_start } else { size }
}

pub spec fn new_pause(edits: [Edit], index: Int, size: Int) -> Int {
  if edits.get(index) is some(next) { next.new_start } else { size }
}

// Units x0..x1 of the original are equal to y0..y1 of the revision, one by one.
pub spec fn is_kept<T>(
  x0: Int,
  y0: Int,
  x1: Int,
  y1: Int,
  versions: Versions<T>,
  equal: pure fn(T, T) -> Bool,
) -> Bool {
  x0 <= x1
    and x1 - x0 == y1 - y0
    and every x in x0..x1 { versions.are_equal(x, x - x0 + y0, equal) }
}

// The edits turn the first x units of the original into the first y of the revision.
pub spec fn is_script_until<T>(
  edits: [Edit],
  x: Int,
  y: Int,
  versions: Versions<T>,
  equal: pure fn(T, T) -> Bool,
) -> Bool {
  (every i, change in edits {
    change.is_inside(x, y)
      and change.removed() + change.inserted() > 0
      and is_kept(
        old_resume(edits, i),
        new_resume(edits, i),
        change.old_start,
        change.new_start,
        versions,
        equal,
      )
  })
    and is_kept(old_resume(edits, edits.size), new_resume(edits, edits.size), x, y, versions, equal)
}

pub spec fn is_script<T>(
  edits: [Edit],
  versions: Versions<T>,
  equal: pure fn(T, T) -> Bool,
) -> Bool {
  is_script_until(edits, versions.original.count(), versions.revised.count(), versions, equal)
}

// How many units the edits remove and insert, in all.
pub spec fn changed(edits: [Edit]) -> Int { edits.sum(change => change.size()) }

spec fn Edit.size(self) -> Int { @old_end - @old_start + @new_end - @new_start }

pub spec fn fewest_changes<T>(versions: Versions<T>, equal: pure fn(T, T) -> Bool) -> Int {
  (old_count, new_count) = (versions.original.count(), versions.revised.count())
  old_count + new_count - 2 * most_kept(0, 0, old_count, new_count, versions, equal)
}

pub spec fn are_further_apart_than(edits: [Edit], gap: Int) -> Bool {
  every i in 1..edits.size { edits[i].old_start - edits[i - 1].old_end > gap }
}

// If the edit only inserts or only removes, it can't go any later, since the units that would then
// be kept in front of it aren't equal.
pub spec fn Edit.is_late<T>(self, versions: Versions<T>, equal: pure fn(T, T) -> Bool) -> Bool {
  (@removed() > 0 and @inserted() > 0) or not versions.are_equal(@old_start, @new_start, equal)
}

// The same as `is_script`, for edits that are counted in elements. Something is kept between them.
pub spec fn is_patch<T>(
  edits: [Edit],
  original: [T],
  revised: [T],
  equal: pure fn(T, T) -> Bool,
) -> Bool {
  (every i, change in edits {
    change.is_inside(original.size, revised.size)
      and are_alike(
        old_resume(edits, i),
        change.old_start,
        new_resume(edits, i),
        change.new_start,
        original,
        revised,
        equal,
      )
  })
    and are_alike(
      old_resume(edits, edits.size),
      original.size,
      new_resume(edits, edits.size),
      revised.size,
      original,
      revised,
      equal,
    )
    and are_further_apart_than(edits, 0)
}

// `wider` is the first `count` edits, cut into groups just where more than the gap is kept.
pub spec fn is_joining(wider: [Edit], edits: [Edit], count: Int, gap: Int) -> Bool {
  0 <= count <= edits.size
    and old_resume(wider, wider.size) == old_resume(edits, count)
    and new_resume(wider, wider.size) == new_resume(edits, count)
    and wider.is_empty() == (count == 0)
    and (every k in 0..wider.size {
      any i in 0..count { start_together(wider, k, edits, i) }
    })
    and (every i in 0..count {
      if i == 0 or edits[i].old_start - edits[i - 1].old_end > gap {
        any k in 0..wider.size { start_together(wider, k, edits, i) }
      }
    })
    and are_further_apart_than(wider, gap)
}

// The same stretch is kept in front of both edits.
spec fn start_together(wider: [Edit], k: Int, edits: [Edit], i: Int) -> Bool {
  wider.get(k) is some(one)
    and edits.get(i) is some(other)
    and one.old_start == other.old_start
    and one.new_start == other.new_start
    and old_resume(wider, k) == old_resume(edits, i)
    and new_resume(wider, k) == new_resume(edits, i)
}

pub spec fn are_in_order(edits: [Edit]) -> Bool {
  every i, change in edits {
    old_resume(edits, i) <= change.old_start <= change.old_end
      and new_resume(edits, i) <= change.new_start <= change.new_end
  }
}

// The edit, which is counted in elements, starts and ends between units in both versions.
pub spec fn Edit.is_of_whole_units<T>(self, versions: Versions<T>) -> Bool {
  versions.original.are_cut_at(@old_start)
    and versions.original.are_cut_at(@old_end)
    and versions.revised.are_cut_at(@new_start)
    and versions.revised.are_cut_at(@new_end)
}
