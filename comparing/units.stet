// Divides the two versions into the units that are compared: separators, and the words between
// them.

pub type Units<T> {
  pub readonly items: [T],
  // Where each unit starts, and then where the last one ends. It's left out if every element is a
  // separator, since it would be several times the size of a genome.
  bounds: List<Size>?,
}
  claim if @bounds is some(bounds) { bounds.last() == @items.size and rises_from_zero(bounds) }

pub fn Units.new(items: [T], is_separator: pure fn(T) -> Bool) -> Units<T> {
  claim never panics
  claim identical(result.items, items) and result.are_divided_by(is_separator)

  if items.all(item => is_separator(item)) { return Units { items, bounds: none } }

  var bounds: List<Size> = [0]
  for end in 1..items.size + 1 {
    invariant rises_from_zero(bounds) and bounds[bounds.size - 1] < end
    invariant every at in 0..end { bounds.has(at) == is_between_units(at, items, is_separator) }

    if end == items.size or is_separator(items[end - 1]) or is_separator(items[end]) {
      bounds.push(end)
    }
  }

  Units { items, bounds }
}

pub fn Units.count(self) -> Size {
  if @bounds is some(bounds) { bounds.size - 1 } else { @items.size }
}

// The number of elements in the first `index` units.
pub fn Units.start(self, index: Size) -> Size {
  if @bounds is some(bounds) { bounds[index] } else { index }
}

fn Units.get(self, index: Size) -> [T] { @items[@start(index)..@start(index + 1)] }

pub data Versions<T> { original: Units<T>, revised: Units<T> }

pub fn Versions.new(original: [T], revised: [T], is_separator: pure fn(T) -> Bool) -> Versions<T> {
  claim never panics
  claim identical(result.original.items, original) and result.original.are_divided_by(is_separator)
  claim identical(result.revised.items, revised) and result.revised.are_divided_by(is_separator)

  Versions {
    original: Units.new(original, is_separator),
    revised: Units.new(revised, is_separator),
  }
}

// Whether unit x of the original is equal to unit y of the revision.
pub inline fn Versions.matches(self, x: Size, y: Size, equal: pure fn(T, T) -> Bool) -> Bool {
  proved require x < @original.count() and y < @revised.count()
  claim never panics
  claim result == @are_equal(x, y, equal)

  // This gives the same answer as the rest, in about half the time.
  if @original.bounds is none and @revised.bounds is none {
    return equal(@original.items[x], @revised.items[y])
  }

  one = @original.get(x)
  other = @revised.get(y)
  if one.size != other.size { return false }
  for i, element in one {
    if not equal(element, other[i]) { return false }
  }

  true
}

// The claims are written in terms of these definitions, which are never compiled.

spec fn rises_from_zero(bounds: [Size]) -> Bool {
  bounds.first() == 0 and every i in 0..bounds.size {
    every j in 0..i { bounds[j] < bounds[i] }
  }
}

// A cut here doesn't split a word.
pub spec fn is_between_units<T>(at: Int, items: [T], is_separator: pure fn(T) -> Bool) -> Bool {
  0 <= at <= items.size
    and (at == 0 or at == items.size or is_separator(items[at - 1]) or is_separator(items[at]))
}

pub spec fn Units.are_cut_at(self, at: Int) -> Bool {
  any index in 0..=@count() { @start(index) == at }
}

// The units are cut wherever that doesn't split a word, and nowhere else.
pub spec fn Units.are_divided_by(self, is_separator: pure fn(T) -> Bool) -> Bool {
  (every index in 0..=@count() { is_between_units(@start(index), @items, is_separator) })
    and every index in 0..@count() {
      every at in @start(index) + 1..@start(index + 1) {
        not is_between_units(at, @items, is_separator)
      }
    }
}

// original[old_start..old_end] and revised[new_start..new_end] are as long, and equal element by
// element.
pub spec fn are_alike<T>(
  old_start: Int,
  old_end: Int,
  new_start: Int,
  new_end: Int,
  original: [T],
  revised: [T],
  equal: pure fn(T, T) -> Bool,
) -> Bool {
  0 <= old_start <= old_end <= original.size
    and 0 <= new_start <= new_end <= revised.size
    and old_end - old_start == new_end - new_start
    and every at in old_start..old_end { equal(original[at], revised[at - old_start + new_start]) }
}

// Both units exist, and they're equal.
pub spec fn Versions.are_equal(self, x: Int, y: Int, equal: pure fn(T, T) -> Bool) -> Bool {
  opaque

  0 <= x < @original.count()
    and 0 <= y < @revised.count()
    and are_alike(
      @original.start(x),
      @original.start(x + 1),
      @revised.start(y),
      @revised.start(y + 1),
      @original.items,
      @revised.items,
      equal,
    )
}
