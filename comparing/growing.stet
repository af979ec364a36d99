// Finds how much context an edit needs, so that nothing near it can be mistaken for it.
//
// A rival could be taken for the edit's place, and a look-alike could hide whether the edit has
// been made. Each has its own search, for the smallest context that rules it out.

part look_alikes, rivals

// An edit that replaces original[start..end] with `insert`. A rival or a look-alike only counts if
// it starts within `radius` of the edit's context.
pub data Site<T> { original: [T], start: Size, end: Size, insert: [T], radius: Int }

// Returns the smallest context size in `least..=largest` that has neither a rival nor a look-alike.
// If there's none, it returns the smallest that has no rival, or else the largest.
pub fn Site.grown_context(self, least: Size, largest: Size, equal: pure fn(T, T) -> Bool) -> Size {
  proved require @is_valid() and least <= largest
  claim never panics
  claim terminates
  claim @is_grown(result, least, largest, equal)

  if least == largest { return largest }

  // The largest isn't searched for rivals, since it's the answer whether or not it has one.
  unrivaled = @smallest_without_rival(least, largest - 1, equal) else return largest

  // More context never brings a rival back.
  @smallest_without_look_alike(unrivaled, largest, equal) else unrivaled
}

// The claims are written in terms of these definitions, which are never compiled.

pub spec fn Site.is_valid(self) -> Bool { @start <= @end <= @original.size and @radius >= 0 }

// This is the rule for growth.
pub spec fn Site.is_grown(
  self,
  size: Int,
  least: Int,
  largest: Int,
  equal: pure fn(T, T) -> Bool,
) -> Bool {
  if not (least <= size <= largest) { return false }

  if @is_unmistakable(size, equal) {
    every smaller in least..size { not @is_unmistakable(smaller, equal) }
  } else {
    (every allowed in least..=largest { not @is_unmistakable(allowed, equal) })
      and (size == largest or not @has_rival(size, equal))
      and every smaller in least..size { @has_rival(smaller, equal) }
  }
}

spec fn Site.is_unmistakable(self, size: Int, equal: pure fn(T, T) -> Bool) -> Bool {
  not @has_rival(size, equal) and not @has_look_alike(size, equal)
}

// With this much context, what the edit removes has another match in the original.
spec fn Site.has_rival(self, size: Int, equal: pure fn(T, T) -> Bool) -> Bool {
  any shift in -@radius..=@radius { shift != 0 and @recurs_at(shift, size, equal) }
}

spec fn Site.recurs_at(self, shift: Int, size: Int, equal: pure fn(T, T) -> Bool) -> Bool {
  (first, last) = (max(@start - size, 0), min(@end + size, @original.size))
  has_copy_at(@original, first, last, @original, shift, equal)
}

// With this much context, what the edit inserts has a match before the edit is made, or what it
// removes has one afterward.
spec fn Site.has_look_alike(self, size: Int, equal: pure fn(T, T) -> Bool) -> Bool {
  if not (@start <= @end <= @original.size) { return false }
  edited = @original[..@start] + @insert + @original[@end..]
  has_match(edited, @start, @start + @insert.size, size, @original, @radius, equal)
    or has_match(@original, @start, @end, size, edited, @radius, equal)
}

// With this much context, one[start..end] matches in the other, within the radius.
spec fn has_match<T>(
  one: [T],
  start: Int,
  end: Int,
  size: Int,
  other: [T],
  radius: Int,
  equal: pure fn(T, T) -> Bool,
) -> Bool {
  any shift in -radius..=radius {
    has_copy_at(one, max(start - size, 0), min(end + size, one.size), other, shift, equal)
  }
}

// one[start..end] has an exact match in the other, `shift` elements later.
spec fn has_copy_at<T>(
  one: [T],
  start: Int,
  end: Int,
  other: [T],
  shift: Int,
  equal: pure fn(T, T) -> Bool,
) -> Bool {
  0 <= start
    and end <= one.size
    and 0 <= start + shift
    and end + shift <= other.size
    and every at in start..end { equal(one[at], other[at + shift]) }
}
