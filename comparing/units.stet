// Divides the two versions into the units that are compared: separators, and the words between
// them.

pub type Units<T> {
  pub readonly items: [T],
  // Where each unit starts, and then where the last one ends. It's left out if every element is a
  // separator, since it would be several times the size of a genome.
  bounds: List<Size>?,
}

pub fn Units.new(items: [T], is_separator: pure fn(T) -> Bool) -> Units<T> {
  if items.all(item => is_separator(item)) { return Units { items, bounds: none } }

  var bounds: List<Size> = [0]
  for end in 1..items.size + 1 {
    if end == items.size or is_separator(items[end - 1]) or is_separator(items[end]) {
      bounds.push(end)
    }
  }

  Units { items, bounds }
}

pub fn Units.count(self) -> Size {
  if @bounds is some(bounds) { bounds.size - 1 } else { @items.size }
}

// The number of elements in the first `index` units.
pub fn Units.start(self, index: Size) -> Size {
  if @bounds is some(bounds) { bounds[index] } else { index }
}

fn Units.get(self, index: Size) -> [T] { @items[@start(index)..@start(index + 1)] }

pub data Versions<T> { original: Units<T>, revised: Units<T> }

pub fn Versions.new(original: [T], revised: [T], is_separator: pure fn(T) -> Bool) -> Versions<T> {
  Versions {
    original: Units.new(original, is_separator),
    revised: Units.new(revised, is_separator),
  }
}

// Whether unit x of the original is equal to unit y of the revision.
pub inline fn Versions.matches(self, x: Size, y: Size, equal: pure fn(T, T) -> Bool) -> Bool {
  // This gives the same answer as the rest, in about half the time.
  if @original.bounds is none and @revised.bounds is none {
    return equal(@original.items[x], @revised.items[y])
  }

  one = @original.get(x)
  other = @revised.get(y)
  if one.size != other.size { return false }
  for i, element in one {
    if not equal(element, other[i]) { return false }
  }

  true
}
