// Shows that the band misses no path that's within the limit, unless it has a better one.

part of alignment

spec fn Band.limit(self) -> Int { @cells.size / 2 }

spec fn Band.at(self, column: Int) -> Alignment? {
  if 0 <= column - @first < @cells.size { @cells[column - @first] } else { none }
}

// Each step away from the band's middle costs an error, so no path leaves it within the limit.
spec fn Band.pays_to_stray(self) -> Bool {
  @cells.size % 2 == 1 and every i, cell in @cells {
    if cell is some(path) { (i - @limit()).abs() <= path.errors }
  }
}

// The cell is at least as good as the other one would be with more errors.
spec fn is_no_worse(cell: Alignment?, other: Alignment?, more: Int) -> Bool {
  if other is some(path) { is_as_good(cell, path.errors + more, path.start, path.end) }
}

spec fn Band.tries_each_step_down<T>(
  self,
  above: Band,
  element: T,
  text: [T],
  equal: pure fn(T, T) -> Bool,
) -> Bool {
  @first == above.first + 1 and @cells.size == above.cells.size and every i, cell in @cells {
    (if 0 <= above.first + i < text.size {
      is_no_worse(cell, above.cells[i], if equal(element, text[above.first + i]) { 0 } else { 1 })
    }) and if i + 1 < @cells.size { is_no_worse(cell, above.cells[i + 1], 1) }
  }
}

spec fn Band.tries_each_insertion(self, without: Band, text_size: Int) -> Bool {
  @first == without.first and @cells.size == without.cells.size and every i, cell in @cells {
    is_no_worse(cell, without.cells[i], 0)
      and if i > 0 and @first + i <= text_size { is_no_worse(cell, @cells[i - 1], 1) }
  }
}

// If the source can get through the piece to this column within the limit, the band has that path
// or a better one.
spec fn Band.reaches<T>(
  self,
  column: Int,
  source: Alignment,
  piece: [T],
  text: [T],
  equal: pure fn(T, T) -> Bool,
) -> Bool {
  if not (source.end <= column <= text.size) { return true }
  errors = source.errors + edit_distance(piece, text[source.end..column], equal)
  errors > @limit() or is_as_good(@at(column), errors, source.start, source.end)
}

spec fn Band.reaches_all<T>(
  self,
  source: Alignment,
  piece: [T],
  text: [T],
  equal: pure fn(T, T) -> Bool,
) -> Bool {
  every column in 0..=text.size { @reaches(column, source, piece, text, equal) }
}

spec fn Band.has_best_paths<T>(
  self,
  origin: Band,
  piece: [T],
  text: [T],
  equal: pure fn(T, T) -> Bool,
) -> Bool {
  every cell in origin.cells {
    if cell is some(source) { @reaches_all(source, piece, text, equal) }
  }
}

proof fn first_row_is_best<T>(
  origin: Band,
  band: Band,
  piece: [T],
  text: [T],
  equal: pure fn(T, T) -> Bool,
) {
  require origin.is_at_cut(text.size) and origin.pays_to_stray() and piece.is_empty()
  require band.tries_each_insertion(origin, text.size)
  claim band.has_best_paths(origin, piece, text, equal)
}

proof fn next_row_is_best<T>(
  origin: Band,
  above: Band,
  without: Band,
  band: Band,
  piece: [T],
  text: [T],
  equal: pure fn(T, T) -> Bool,
) {
  require origin.is_at_cut(text.size) and origin.pays_to_stray() and piece.size > 0
  require band.first == origin.first + piece.size and band.cells.size == origin.cells.size
  require above.has_best_paths(origin, piece[..piece.size - 1], text, equal)
  require without.tries_each_step_down(above, piece[piece.size - 1], text, equal)
  require band.tries_each_insertion(without, text.size)
  claim band.has_best_paths(origin, piece, text, equal)

  prove every cell in origin.cells {
    every column in 0..=text.size {
      if cell is some(source) { band.reaches(column, source, piece, text, equal) }
    }
  } by {
    if cell is some(source) {
      next_row_reaches(column, source, above, without, band, piece, text, equal)
    }
  }
}

proof fn next_row_reaches<T>(
  column: Int,
  source: Alignment,
  above: Band,
  without: Band,
  band: Band,
  piece: [T],
  text: [T],
  equal: pure fn(T, T) -> Bool,
) {
  require piece.size > 0 and band.cells.size % 2 == 1
  require (source.end + piece.size - band.first - band.limit()).abs() <= source.errors
  require above.reaches_all(source, piece[..piece.size - 1], text, equal)
  require without.tries_each_step_down(above, piece[piece.size - 1], text, equal)
  require band.tries_each_insertion(without, text.size)
  decreases max(column, 0)
  claim band.reaches(column, source, piece, text, equal)

  if not (source.end <= column <= text.size) { return }
  errors = source.errors + edit_distance(piece, text[source.end..column], equal)
  if errors > band.limit() or column == source.end { return }
  next_row_reaches(column - 1, source, above, without, band, piece, text, equal)
}

// Follows each way of lining the pieces up through the bands that `align` has had.
proof fn every_path_is_followed<T>(
  past_before: Band,
  at_start: Band,
  past_remove: Band,
  at_end: Band,
  past_after: Band,
  best: Alignment?,
  text: [T],
  from: Size,
  pieces: Pieces<T>,
  equal: pure fn(T, T) -> Bool,
) {
  spec source = Alignment { errors: 0, start: from, end: from }

  require past_before.cells.size == past_remove.cells.size == past_after.cells.size
  require past_before.reaches_all(source, pieces.before, text, equal)
  require at_start.is_cut(past_before, :start)
  require past_remove.has_best_paths(at_start, pieces.remove, text, equal)
  require every cell in past_remove.cells {
    if cell is some(path) { path.start == path.end }
  }

  require at_end.is_cut(past_remove, :end)
  require past_after.has_best_paths(at_end, pieces.after, text, equal)
  require every cell in past_after.cells { is_no_worse(best, cell, 0) }

  claim beats_every_cut(best, past_after.limit(), text, from, pieces, equal)

  prove every start in from..=text.size {
    every end in start..=text.size {
      every until in end..=text.size {
        if pieces.errors(text, from, start, end, until, equal) <= past_after.limit() {
          is_as_good(best, pieces.errors(text, from, start, end, until, equal), start, end)
        }
      }
    }
  } by {
    in_before = edit_distance(pieces.before, text[from..start], equal)
    prove past_before.reaches(start, source, pieces.before, text, equal)
    prove at_start.at(start) is some(path)
      and path.errors <= in_before
      and path.start == path.end == start
    if at_start.at(start) is some(path) {
      prove past_remove.reaches(end, path, pieces.remove, text, equal)
    }
  }
}

proof fn best_cut_has_fewest_errors<T>(
  best: Alignment?,
  limit: Int,
  text: [T],
  from: Int,
  pieces: Pieces<T>,
  equal: pure fn(T, T) -> Bool,
) {
  require 0 <= from <= text.size and beats_every_cut(best, limit, text, from, pieces, equal)
  require if best is some(path) { path.fits(text, from, pieces, equal) }

  spec front = pieces.before + pieces.remove
  spec fewest = fewest_errors(front + pieces.after, text[from..], equal)
  claim if best is some(path) { fewest <= path.errors }
  claim if fewest <= limit { best is some(path) and path.errors <= fewest }

  if best is some(path) {
    prove every until in path.end..=text.size {
      fewest <= pieces.errors(text, from, path.start, path.end, until, equal)
    } by {
      distance.parts_cost_no_less(
        pieces.before,
        pieces.remove,
        text[from..path.end],
        path.start - from,
        equal,
      )
      distance.parts_cost_no_less(front, pieces.after, text[from..until], path.end - from, equal)
    }
  }

  prove every size in 0..=text.size - from {
    whole = edit_distance(front + pieces.after, text[from..][..size], equal)
    if whole <= limit { best is some(path) and path.errors <= whole }
  } by {
    until = from + size
    end = from + distance.best_cut(front, pieces.after, text[from..until], equal)
    start = from + distance.best_cut(pieces.before, pieces.remove, text[from..end], equal)
    prove pieces.errors(text, from, start, end, until, equal)
      <= edit_distance(front + pieces.after, text[from..until], equal)
  }
}
