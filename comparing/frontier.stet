// Works out how many units can be kept with so many changes, one row of that table at a time.
//
// It's the table of Myers' algorithm, but indexed by the changes to each version and not by their
// sum, as Wu, Manber, Myers and Miller's is. So a long insertion adds rows and doesn't widen them.
// A row's numbers only rise from one to the next, so it reads each version about once.

import ./units { Versions }

// The versions as they're read from one point, which is after x units of the original and y of the
// revision. The table has a row for each change to the first version, which is the original unless
// the view is swapped, and a column for each change to the second.
pub data View { x: Size, y: Size, is_backward: Bool, is_swapped: Bool }

// Whether the units that come after `first` of one version and `second` of the other are equal.
inline fn View.matches<T>(
  self,
  first: Size,
  second: Size,
  versions: Versions<T>,
  equal: pure fn(T, T) -> Bool,
) -> Bool {
  (dx, dy) = if @is_swapped { (second, first) } else { (first, second) }
  (x, y) = if @is_backward { (@x - 1 - dx, @y - 1 - dy) } else { (@x + dx, @y + dy) }
  versions.matches(x, y, equal)
}

// Returns the most units that can be kept with `changes` to the first version, for each number of
// changes to the second up to `last`. It stops counting at `limit`.
pub fn View.row<T>(
  self,
  changes: Size,
  last: Size,
  limit: Size,
  versions: Versions<T>,
  equal: pure fn(T, T) -> Bool,
) -> List<Size> {
  var row = List<Size>.filled(last + 1, 0)
  for done in 0..changes + 1 { @advance(edit row, done, limit, versions, equal) }
  row
}

// Turns the row for one change fewer into the row for `changes`.
pub fn View.advance<T>(
  self,
  edit row: [Size],
  changes: Size,
  limit: Size,
  versions: Versions<T>,
  equal: pure fn(T, T) -> Bool,
) {
  var kept: Size = 0
  for column in 0..row.size {
    kept = max(kept, row[column])
    while kept < limit and @matches(changes + kept, column + kept, versions, equal) { kept += 1 }
    row[column] = kept
  }
}
