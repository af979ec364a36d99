// Carries an edit into a match, by working out which part of the match stands for the elements that
// the edit removes.
//
// This is the usual table of edit distances, with a row for each element of the hunk and a column
// for each of the text. Only the current row is kept, and of that only the band of columns that the
// errors allow. Each cell remembers where its best path entered and left the removed elements, so
// there's nothing to trace back.

// A way to line a hunk up with the text, in which text[start..end] stands for its removed elements.
// While the table is being filled, a bound that the path hasn't reached yet is 0.
pub data Alignment { errors: Size, start: Size, end: Size }

// The band's cells are for the columns from `first` on. One that no path reaches is none.
type Band { first: Int, cells: List<Alignment?> }

// Lines up before, remove and after with a prefix of the text, or returns none if that takes more
// than `limit` errors. Of the alignments with the fewest errors, it returns the one that removes
// least, since the text's other elements may be someone else's work, and then the earliest.
pub fn align<T>(
  text: [T],
  before: [T],
  remove: [T],
  after: [T],
  limit: Size,
  equal: pure fn(T, T) -> Bool,
) -> Alignment? {
  var band = Band { first: -limit, cells: List.filled(2 * limit + 1, none) }
  band.cells[limit] = Alignment { errors: 0, start: 0, end: 0 }

  band.cross(text, before, equal)
  for i, edit cell in band.cells {
    if edit cell is some(path) { path.start = band.first + i }
  }

  band.cross(text, remove, equal)
  for i, edit cell in band.cells {
    if edit cell is some(path) { path.end = band.first + i }
  }

  band.cross(text, after, equal)
  var best: Alignment? = none
  for cell in band.cells { best = better(best, cell) }
  if best is some(path) and path.errors <= limit { path } else { none }
}

// Extends every path through one piece of the hunk.
fn Band.cross<T>(edit self, text: [T], piece: [T], equal: pure fn(T, T) -> Bool) {
  @insert(text.size)
  for element in piece {
    @consume(text, element, equal)
    @insert(text.size)
  }
}

// Moves down a row, by matching, substituting or deleting an element of the hunk.
fn Band.consume<T>(edit self, text: [T], element: T, equal: pure fn(T, T) -> Bool) {
  for i in 0..@cells.size {
    paired = if text.get(@first + i) is some(found) {
      with_errors(@cells[i], Int(not equal(element, found)))
    } else {
      none
    }

    deleted = if i + 1 < @cells.size { with_errors(@cells[i + 1], 1) } else { none }
    @cells[i] = better(paired, deleted)
  }

  @first += 1
}

// Lets paths move along the row, over elements that were inserted in the text.
fn Band.insert(edit self, text_size: Size) {
  for i in 1..@cells.size {
    if @first + i > text_size { break }
    @cells[i] = better(@cells[i], with_errors(@cells[i - 1], 1))
  }
}

fn with_errors(cell: Alignment?, more: Size) -> Alignment? {
  path = try cell
  Alignment { ..path, errors: path.errors + more }
}

fn better(a: Alignment?, b: Alignment?) -> Alignment? {
  first = a else return b
  second = b else return a
  if first.rank() <= second.rank() { a } else { b }
}

// Paths that meet in a cell go on in the same way, so this also ranks those whose end is still 0.
fn Alignment.rank(self) -> (Int, Int, Int) { (@errors, @end - @start, @start) }
