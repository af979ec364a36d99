// Works out how many units can be kept with so many changes, one row of that table at a time.
//
// It's the table of Myers' algorithm, but indexed by the changes to each version and not by their
// sum, as Wu, Manber, Myers and Miller's is. So a long insertion adds rows and doesn't widen them.
// A row's numbers only rise from one to the next, so it reads each version about once.

part proofs/frontier

import ./common { kept_from_the_front, most_kept }
import ./units { Versions }

// The versions as they're read from one point, which is after x units of the original and y of the
// revision. The table has a row for each change to the first version, which is the original unless
// the view is swapped, and a column for each change to the second.
pub data View { x: Size, y: Size, is_backward: Bool, is_swapped: Bool }

// Whether the units that come after `first` of one version and `second` of the other are equal.
inline fn View.matches<T>(
  self,
  first: Size,
  second: Size,
  versions: Versions<T>,
  equal: pure fn(T, T) -> Bool,
) -> Bool {
  proved require @has_room(first + 1, second + 1, versions)
  claim result == @are_equal(first, second, versions, equal)

  (dx, dy) = if @is_swapped { (second, first) } else { (first, second) }
  (x, y) = if @is_backward { (@x - 1 - dx, @y - 1 - dy) } else { (@x + dx, @y + dy) }
  versions.matches(x, y, equal)
}

// Returns the most units that can be kept with `changes` to the first version, for each number of
// changes to the second up to `last`. It stops counting at `limit`.
pub fn View.row<T>(
  self,
  changes: Size,
  last: Size,
  limit: Size,
  versions: Versions<T>,
  equal: pure fn(T, T) -> Bool,
) -> List<Size> {
  proved require @has_room(changes + limit, last + limit, versions)
  claim never panics
  claim terminates
  claim result.size == last + 1 and @is_row(result, changes, limit, versions, equal)
  claim every kept in result { kept <= limit }

  var row = List<Size>.filled(last + 1, 0)
  for done in 0..changes + 1 {
    invariant row.size == last + 1 and @is_row(row, done - 1, limit, versions, equal)
    invariant every kept in row { kept <= limit }

    @advance(edit row, done, limit, versions, equal)
  }

  row
}

// Turns the row for one change fewer into the row for `changes`.
pub fn View.advance<T>(
  self,
  edit row: [Size],
  changes: Size,
  limit: Size,
  versions: Versions<T>,
  equal: pure fn(T, T) -> Bool,
) {
  proved require @has_room(changes + limit, row.size - 1 + limit, versions)
  proved require @is_row(row, changes - 1, limit, versions, equal)
  claim never panics
  claim terminates
  claim @is_row(row, changes, limit, versions, equal)
  claim if every was in old row { was <= limit } {
    every now in row { now <= limit }
  }

  var kept: Size = 0
  for column in 0..row.size {
    invariant kept == if column == 0 { 0 } else { row[column - 1] }
    invariant every i in 0..column { @is_furthest(row[i], changes, i, limit, versions, equal) }
    invariant every i in column..row.size { row[i] == (old row)[i] }
    invariant if every was in old row { was <= limit } {
      every now in row { now <= limit }
    }

    spec (left, above) = (kept, row[column])
    proof more_changes_keep_no_less(self, left, above, changes, column, limit, versions, equal)
    kept = max(kept, row[column])
    while kept < limit and @matches(changes + kept, column + kept, versions, equal) {
      invariant max(left, above) <= kept <= max(max(left, above), limit)
      invariant @can_keep(kept, changes, column, versions, equal)

      proof one_step(self, changes + kept, column + kept, versions, equal)
      kept += 1
    }

    proof a_mismatch_is_the_furthest(
      self, kept, left, above, changes, column, limit, versions, equal,
    )
    row[column] = kept
  }
}

// The claims are written in terms of these definitions, which are never compiled.

// The versions have at least this many units to read.
pub spec fn View.has_room<T>(self, first: Int, second: Int, versions: Versions<T>) -> Bool {
  (dx, dy) = if @is_swapped { (second, first) } else { (first, second) }
  (x, y) = if @is_backward { (@x - dx, @y - dy) } else { (@x + dx, @y + dy) }
  0 <= x
    and max(x, @x) <= versions.original.count()
    and 0 <= y
    and max(y, @y) <= versions.revised.count()
}

spec fn View.are_equal<T>(
  self,
  first: Int,
  second: Int,
  versions: Versions<T>,
  equal: pure fn(T, T) -> Bool,
) -> Bool {
  (dx, dy) = if @is_swapped { (second, first) } else { (first, second) }
  (x, y) = if @is_backward { (@x - 1 - dx, @y - 1 - dy) } else { (@x + dx, @y + dy) }
  versions.are_equal(x, y, equal)
}

// The most that can be kept of the first `first` units of one version and `second` of the other.
pub spec fn View.common<T>(
  self,
  first: Int,
  second: Int,
  versions: Versions<T>,
  equal: pure fn(T, T) -> Bool,
) -> Int {
  opaque

  claim 0 <= result <= max(min(first, second), 0)

  (dx, dy) = if @is_swapped { (second, first) } else { (first, second) }
  if @is_backward {
    most_kept(@x - dx, @y - dy, @x, @y, versions, equal)
  } else {
    most_kept(@x, @y, @x + dx, @y + dy, versions, equal)
  }
}

pub spec fn View.can_keep<T>(
  self,
  kept: Int,
  changes: Int,
  column: Int,
  versions: Versions<T>,
  equal: pure fn(T, T) -> Bool,
) -> Bool {
  @common(changes + kept, column + kept, versions, equal) >= kept
}

pub spec fn View.is_furthest<T>(
  self,
  kept: Int,
  changes: Int,
  column: Int,
  limit: Int,
  versions: Versions<T>,
  equal: pure fn(T, T) -> Bool,
) -> Bool {
  @can_keep(kept, changes, column, versions, equal)
    and (kept >= limit or not @can_keep(kept + 1, changes, column, versions, equal))
}

pub spec fn View.is_row<T>(
  self,
  row: [Size],
  changes: Int,
  limit: Int,
  versions: Versions<T>,
  equal: pure fn(T, T) -> Bool,
) -> Bool {
  every column, kept in row { @is_furthest(kept, changes, column, limit, versions, equal) }
}
