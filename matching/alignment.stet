// Carries an edit into a match, by working out which part of the match stands for the elements that
// the edit removes.
//
// This is the usual table of edit distances, with a row for each element of the hunk and a column
// for each of the text. Only the current row is kept, and of that only the band of columns that the
// errors allow. Each cell remembers where its best path entered and left the removed elements, so
// there's nothing to trace back.

part proofs/alignment, proofs/best_paths

import ./distance { edit_distance, fewest_errors }

// The parts of a hunk that are expected in the text, one after another.
pub data Pieces<T> { before: [T], remove: [T], after: [T] }

// A way to line a hunk up with the text, in which text[start..end] stands for its removed elements.
// While the table is being filled, both bounds stop at the last cut that the path has passed.
pub data Alignment { errors: Size, start: Size, end: Size }

// The band's cells are for the columns from `first` on. One that no path reaches is none.
type Band { first: Int, cells: List<Alignment?> }

// Lines the pieces up with a stretch of the text that begins at `from`, or returns none if that
// takes more than `limit` errors. Of the alignments with the fewest errors, it returns the one that
// removes least, since the text's other elements may be someone else's work, and then the latest.
pub fn align<T>(
  text: [T],
  from: Size,
  pieces: Pieces<T>,
  limit: Size,
  equal: pure fn(T, T) -> Bool,
) -> Alignment? {
  require from <= text.size
  claim never panics
  claim terminates
  claim if result is some(path) {
    path.errors <= limit and path.fits(text, from, pieces, equal)
  }

  claim beats_every_cut(result, limit, text, from, pieces, equal)

  // So cutting the hunk in three costs nothing, and the alignment agrees with the search.
  spec fewest = fewest_errors(pieces.before + pieces.remove + pieces.after, text[from..], equal)
  claim if result is some(path) { path.errors == fewest } else { fewest > limit }

  var band = Band.new(from, limit)
  band.cross(text, pieces.before, equal)
  spec past_before = band
  band.cut(:start)
  spec at_start = band
  band.cross(text, pieces.remove, equal)
  spec past_remove = band
  band.cut(:end)
  spec at_end = band
  band.cross(text, pieces.after, equal)
  prove every i, cell in band.cells {
    if cell is some(path) { path.fits_until(band.first + i, text, from, pieces, equal) }
  }

  var best: Alignment? = none
  for cell in band.cells { best = better(best, cell) }

  proof every_path_is_followed(
    past_before, at_start, past_remove, at_end, band, best, text, from, pieces, equal,
  )
  proof best_cut_has_fewest_errors(best, limit, text, from, pieces, equal)
  if best is some(path) and path.errors <= limit { path } else { none }
}

// Whether at most `limit` errors turn the piece into the whole of the text.
pub fn is_within<T>(piece: [T], text: [T], limit: Size, equal: pure fn(T, T) -> Bool) -> Bool {
  claim never panics
  claim terminates
  claim result == (edit_distance(piece, text, equal) <= limit)

  var band = Band.new(0, limit)
  band.cross(text, piece, equal)
  band.cells.get(text.size - band.first) is some(some(path)) and path.errors <= limit
}

// Its one path starts at `from`, and has room to stray by `limit` columns on each side.
fn Band.new(from: Size, limit: Size) -> Band {
  var band = Band { first: from - limit, cells: List.filled(2 * limit + 1, none) }
  band.cells[limit] = Alignment { errors: 0, start: from, end: from }
  band
}

type Bound = start | end

// Notes that each path has reached a bound of the removed elements, at the column where it is now.
fn Band.cut(edit self, bound: Bound) {
  proved require @is_in_the_text()
  claim never panics
  claim @is_cut(old self, bound)

  for i in 0..@cells.size {
    path = @cells[i] else continue
    column = @first + i
    @cells[i] = Alignment {
      ..path,
      start: if bound == :start { column } else { path.start },
      end: column,
    }
  }
}

// Extends every path through one piece of the hunk.
fn Band.cross<T>(edit self, text: [T], piece: [T], equal: pure fn(T, T) -> Bool) {
  proved require @is_at_cut(text.size)
  proved require @pays_to_stray()
  proved require @is_bounded() and @first + piece.size <= far
  claim never panics
  claim @is_bounded()
  claim @first == old @first + piece.size and @cells.size == old @cells.size
  claim @follows(old self, piece, text, equal)
  claim @pays_to_stray()
  claim @has_best_paths(old self, piece, text, equal)

  spec origin = self
  @insert(text.size)
  proof first_row_is_best(origin, self, piece[..0], text, equal)
  for done, element in piece {
    invariant @first == origin.first + done and @cells.size == origin.cells.size

    // No path undercounts its errors.
    invariant @follows(origin, piece[..done], text, equal)

    // None that's within the limit is missed.
    invariant @has_best_paths(origin, piece[..done], text, equal)

    spec above = self
    @consume(text, element, equal)
    spec consumed = self
    @insert(text.size)
    proof insertions_are_counted(
      origin,
      consumed,
      self,
      piece[..done + 1],
      text,
      equal,
      @cells.size,
    )
    proof next_row_is_best(origin, above, consumed, self, piece[..done + 1], text, equal)
  }
}

// Moves down a row, by matching, substituting or deleting an element of the hunk.
fn Band.consume<T>(edit self, text: [T], element: T, equal: pure fn(T, T) -> Bool) {
  proved require @is_bounded() and @first < far
  claim never panics
  claim @is_bounded()
  claim @is_row_below(old self, element, text, equal)
  claim @tries_each_step_down(old self, element, text, equal)

  for i in 0..@cells.size {
    paired = if text.get(@first + i) is some(found) {
      with_errors(@cells[i], Int(not equal(element, found)))
    } else {
      none
    }

    deleted = if i + 1 < @cells.size { with_errors(@cells[i + 1], 1) } else { none }
    @cells[i] = better(paired, deleted)
  }

  @first += 1
}

// Lets paths move along the row, over elements that were inserted in the text.
fn Band.insert(edit self, text_size: Size) {
  proved require @is_bounded()
  claim never panics
  claim @is_bounded()
  claim @is_with_insertions(old self, text_size)
  claim @tries_each_insertion(old self, text_size)

  for i in 1..@cells.size {
    invariant @is_bounded()

    if @first + i > text_size { break }
    @cells[i] = better(@cells[i], with_errors(@cells[i - 1], 1))
  }
}

fn with_errors(cell: Alignment?, more: Size) -> Alignment? {
  path = try cell
  Alignment { ..path, errors: path.errors + more }
}

fn better(a: Alignment?, b: Alignment?) -> Alignment? {
  first = a else return b
  second = b else return a
  if first.rank() <= second.rank() { a } else { b }
}

// Paths that meet in a cell go on in the same way, so this also ranks those that aren't finished.
// Among the removed elements, the one that started latest will remove least.
fn Alignment.rank(self) -> (Int, Int, Int) { (@errors, @end - @start, -@start) }

// The claims above are written in terms of these definitions, which are never compiled.

// With no more than this alignment's errors in all, before turns into text[from..start], remove
// into text[start..end], and after into some stretch that follows.
pub spec fn Alignment.fits<T>(
  self,
  text: [T],
  from: Int,
  pieces: Pieces<T>,
  equal: pure fn(T, T) -> Bool,
) -> Bool {
  any until in @end..=text.size { @fits_until(until, text, from, pieces, equal) }
}

pub spec fn Alignment.fits_until<T>(
  self,
  until: Int,
  text: [T],
  from: Int,
  pieces: Pieces<T>,
  equal: pure fn(T, T) -> Bool,
) -> Bool {
  0 <= from <= @start <= @end <= until <= text.size
    and pieces.errors(text, from, @start, @end, until, equal) <= @errors
}

// The errors that it takes to line the pieces up with the stretches between these bounds.
pub spec fn Pieces.errors(
  self,
  text: [T],
  from: Int,
  start: Int,
  end: Int,
  until: Int,
  equal: pure fn(T, T) -> Bool,
) -> Int {
  require 0 <= from <= start <= end <= until <= text.size

  edit_distance(@before, text[from..start], equal)
    + edit_distance(@remove, text[start..end], equal)
    + edit_distance(@after, text[end..until], equal)
}

// If any way to line the pieces up from `from` is within the limit, then there's a path, and it's
// at least as good.
pub spec fn beats_every_cut<T>(
  path: Alignment?,
  limit: Int,
  text: [T],
  from: Int,
  pieces: Pieces<T>,
  equal: pure fn(T, T) -> Bool,
) -> Bool {
  from >= 0 and every start in from..=text.size {
    every end in start..=text.size {
      every until in end..=text.size {
        errors = pieces.errors(text, from, start, end, until, equal)
        if errors <= limit { is_as_good(path, errors, start, end) }
      }
    }
  }
}

// There's a path, and it's at least as good as one that has these errors and bounds. Fewer errors
// win, then the one that removes less, and then the later one.
pub spec fn is_as_good(cell: Alignment?, errors: Int, start: Int, end: Int) -> Bool {
  path = cell else return false
  if path.errors != errors { return path.errors < errors }
  if path.end - path.start != end - start { return path.end - path.start < end - start }
  path.start >= start
}
