// Carries an edit into a match, by working out which part of the match stands for the elements that
// the edit removes.
//
// This is the usual table of edit distances, with a row for each element of the hunk and a column
// for each of the text. Only the current row is kept, and of that only the band of columns that the
// errors allow. Each cell remembers where its best path entered and left the removed elements, so
// there's nothing to trace back.

// A way to line a hunk up with the text, in which text[start..end] stands for its removed elements.
// While the table is being filled, both bounds stop at the last cut that the path has passed.
pub data Alignment { errors: Size, start: Size, end: Size }

// The band's cells are for the columns from `first` on. One that no path reaches is none.
type Band { first: Int, cells: List<Alignment?> }

// Lines up before, remove and after with a stretch that begins at `from`, or returns none if that
// takes more than `limit` errors. Of the alignments with the fewest errors, it returns the one that
// removes least, since the text's other elements may be someone else's work, and then the latest.
pub fn align<T>(
  text: [T],
  from: Size,
  before: [T],
  remove: [T],
  after: [T],
  limit: Size,
  equal: pure fn(T, T) -> Bool,
) -> Alignment? {
  require from <= text.size

  var band = Band { first: from - limit, cells: List.filled(2 * limit + 1, none) }
  band.cells[limit] = Alignment { errors: 0, start: from, end: from }

  band.cross(text, before, equal)
  band.cut(:start)
  band.cross(text, remove, equal)
  band.cut(:end)
  band.cross(text, after, equal)
  var best: Alignment? = none
  for cell in band.cells { best = better(best, cell) }
  if best is some(path) and path.errors <= limit { path } else { none }
}

type Bound = start | end

// Notes that each path has reached a bound of the removed elements, at the column where it is now.
fn Band.cut(edit self, bound: Bound) {
  for i in 0..@cells.size {
    path = @cells[i] else continue
    column = @first + i
    @cells[i] = Alignment {
      ..path,
      start: if bound == :start { column } else { path.start },
      end: column,
    }
  }
}

// Extends every path through one piece of the hunk.
fn Band.cross<T>(edit self, text: [T], piece: [T], equal: pure fn(T, T) -> Bool) {
  @insert(text.size)
  for element in piece {
    @consume(text, element, equal)
    @insert(text.size)
  }
}

// Moves down a row, by matching, substituting or deleting an element of the hunk.
fn Band.consume<T>(edit self, text: [T], element: T, equal: pure fn(T, T) -> Bool) {
  for i in 0..@cells.size {
    paired = if text.get(@first + i) is some(found) {
      with_errors(@cells[i], Int(not equal(element, found)))
    } else {
      none
    }

    deleted = if i + 1 < @cells.size { with_errors(@cells[i + 1], 1) } else { none }
    @cells[i] = better(paired, deleted)
  }

  @first += 1
}

// Lets paths move along the row, over elements that were inserted in the text.
fn Band.insert(edit self, text_size: Size) {
  for i in 1..@cells.size {
    if @first + i > text_size { break }
    @cells[i] = better(@cells[i], with_errors(@cells[i - 1], 1))
  }
}

fn with_errors(cell: Alignment?, more: Size) -> Alignment? {
  path = try cell
  Alignment { ..path, errors: path.errors + more }
}

fn better(a: Alignment?, b: Alignment?) -> Alignment? {
  first = a else return b
  second = b else return a
  if first.rank() <= second.rank() { a } else { b }
}

// Paths that meet in a cell go on in the same way, so this also ranks those that aren't finished.
// Among the removed elements, the one that started latest will remove least.
fn Alignment.rank(self) -> (Int, Int, Int) { (@errors, @end - @start, -@start) }
