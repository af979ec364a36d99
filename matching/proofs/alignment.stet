// Shows that no path in the band undercounts its errors, and that no count overflows.

part of alignment

// This is well beyond the size of any list, and well within a Size.
const far = 1 << 52

// A path has at most one error for each row and column that it has crossed.
spec fn Band.is_bounded(self) -> Bool {
  @first.abs() <= far and every i, cell in @cells {
    if cell is some(path) { path.errors <= 2 * (@first + @cells.size) + i }
  }
}

spec fn Band.is_in_the_text(self) -> Bool {
  every i, cell in @cells { cell is none or 0 <= @first + i <= far }
}

// Every path has just been cut, at its own column.
spec fn Band.is_at_cut(self, text_size: Int) -> Bool {
  every i, cell in @cells {
    if cell is some(path) { path.end == @first + i <= text_size }
  }
}

spec fn Band.is_cut(self, uncut: Band, bound: Bound) -> Bool {
  @first == uncut.first and @cells.size == uncut.cells.size and every i, cell in @cells {
    if uncut.cells[i] is some(was) {
      cell is some(path)
        and path.errors == was.errors
        and path.end == @first + i
        and path.start == if bound == :start { path.end } else { was.start }
    } else {
      cell is none
    }
  }
}

// The path continues the one that was in `origin` at its last cut, and has paid for getting from
// there through the piece to this column.
spec fn continues<T>(
  path: Alignment,
  column: Int,
  origin: Band,
  piece: [T],
  text: [T],
  equal: pure fn(T, T) -> Bool,
) -> Bool {
  path.end <= column <= text.size
    and 0 <= path.end - origin.first < origin.cells.size
    and origin.cells[path.end - origin.first] is some(source)
    and source.start == path.start
    and source.errors + edit_distance(piece, text[path.end..column], equal) <= path.errors
}

spec fn Band.follows<T>(
  self,
  origin: Band,
  piece: [T],
  text: [T],
  equal: pure fn(T, T) -> Bool,
) -> Bool {
  every i, cell in @cells {
    if cell is some(path) { continues(path, @first + i, origin, piece, text, equal) }
  }
}

// The path is the one in the cell, with more errors.
spec fn extends(path: Alignment, cell: Alignment?, more: Int) -> Bool {
  cell is some(was)
    and path.start == was.start
    and path.end == was.end
    and path.errors == was.errors + more
}

spec fn Band.is_row_below<T>(
  self,
  above: Band,
  element: T,
  text: [T],
  equal: pure fn(T, T) -> Bool,
) -> Bool {
  @first == above.first + 1 and @cells.size == above.cells.size and every i, cell in @cells {
    if cell is some(path) {
      (0 <= above.first + i < text.size
          and extends(
            path,
            above.cells[i],
            if equal(element, text[above.first + i]) { 0 } else { 1 },
          ))
        or (i + 1 < @cells.size and extends(path, above.cells[i + 1], 1))
    }
  }
}

spec fn Band.is_with_insertions(self, without: Band, text_size: Int) -> Bool {
  @first == without.first and @cells.size == without.cells.size and every i, cell in @cells {
    if cell is some(path) {
      cell == without.cells[i]
        or (i > 0 and @first + i <= text_size and extends(path, @cells[i - 1], 1))
    }
  }
}

proof fn insertions_are_counted<T>(
  origin: Band,
  without: Band,
  band: Band,
  piece: [T],
  text: [T],
  equal: pure fn(T, T) -> Bool,
  count: Int,
) {
  require 0 <= count <= band.cells.size
  require without.follows(origin, piece, text, equal)
  require band.is_with_insertions(without, text.size)
  claim every i in 0..count {
    if band.cells[i] is some(path) { continues(path, band.first + i, origin, piece, text, equal) }
  }

  if count == 0 { return }
  insertions_are_counted(origin, without, band, piece, text, equal, count - 1)
}
