// Finds how much context tells an edit that's been made from one that hasn't.
//
// A look-alike is an exact match of the edit's result in the original, or of its context and
// removal in the original with the edit made. More context can only rule one out.

part of growing

// The original with its middle as it was, or as the edit leaves it. Nothing has to be copied.
data Stitched<T> { head: [T], middle: [T], tail: [T] }

fn Stitched.size(self) -> Int { @head.size + @middle.size + @tail.size }

fn Stitched.at(self, index: Int) -> read T {
  proved require 0 <= index < @size()

  past_head = index - @head.size
  if past_head < 0 { return @head[index] }
  if past_head < @middle.size { @middle[past_head] } else { @tail[past_head - @middle.size] }
}

// Returns the smallest context size in `least..=largest` that has no look-alike, if there's one.
fn Site.smallest_without_look_alike(
  self,
  least: Size,
  largest: Size,
  equal: pure fn(T, T) -> Bool,
) -> Size? {
  proved require @is_valid() and least <= largest
  claim never panics
  claim terminates
  claim if result is some(size) {
    least <= size <= largest and not @has_look_alike(size, equal)
  }

  claim every size in least..(result else largest + 1) { @has_look_alike(size, equal) }

  unedited = Stitched<T> {
    head: @original[..@start],
    middle: @original[@start..@end],
    tail: @original[@end..],
  }

  edited = Stitched<T> { ..unedited, middle: @insert }

  // A context can't take in more than all of the original.
  most = min(largest, max(least, @original.size))

  // Most edits need little more context or none, so the sizes double before they're bisected.
  var low: Int = least, high = most + 1
  while low < high {
    invariant least <= low <= high <= most + 1
    invariant high > most or not @has_look_alike(high, equal)
    invariant low == least or @has_look_alike(low - 1, equal)
    decreases high - low

    size = low + min(low - least, (high - low) / 2)
    if edited.is_found_in(unedited, size, @radius, equal)
        or unedited.is_found_in(edited, size, @radius, equal) {
      low = size + 1
    } else {
      high = size
    }
  }

  if low <= most { low } else { none }
}

// This one's middle, with `size` elements on each side, has a match in the other that starts
// within the radius of where it starts here.
fn Stitched.is_found_in(
  self,
  other: Stitched<T>,
  size: Size,
  radius: Int,
  equal: pure fn(T, T) -> Bool,
) -> Bool {
  proved require radius >= 0
  claim never panics
  claim terminates
  claim result == has_match(
    @items(),
    @head.size,
    @head.size + @middle.size,
    size,
    other.items(),
    radius,
    equal,
  )

  first = max(@head.size - size, 0)
  last = @size() - max(@tail.size - size, 0)

  // In a run, one odd element of either sequence spoils shift after shift. So two that differed
  // before are tried first, or else each shift would go through the whole run to find them.
  var odd_here = first, odd_there = first, credit = 0
  for shift in max(-radius, -first)..min(radius, other.size() - last) + 1 {
    invariant 0 <= odd_there <= max(first, other.size())
    invariant every earlier in -radius..shift {
      not has_copy_at(@items(), first, last, other.items(), earlier, equal)
    }

    if (first <= odd_here < last and @differs(other, odd_here, shift, equal))
        or (first <= odd_there - shift < last
          and @differs(other, odd_there - shift, shift, equal)) {
      continue
    }

    at = @last_difference(other, first, last, shift, equal) else return true

    // They're kept until other searches have cost as much as finding them did. Otherwise the shifts
    // that are out of step with a repeat would keep replacing them.
    cost = last - at
    if cost < credit {
      credit -= cost
    } else {
      (odd_here, odd_there, credit) = (at, at + shift, cost)
    }
  }

  false
}

// The last difference is the one that stays in reach for the most shifts.
fn Stitched.last_difference(
  self,
  other: Stitched<T>,
  first: Int,
  last: Int,
  shift: Int,
  equal: pure fn(T, T) -> Bool,
) -> Int? {
  proved require 0 <= first <= last <= @size() and -first <= shift <= other.size() - last
  claim never panics
  claim match result {
    some(at) =>
      first <= at < last and not has_copy_at(@items(), first, last, other.items(), shift, equal)
    none => has_copy_at(@items(), first, last, other.items(), shift, equal)
  }

  for at in reverse first..last {
    if @differs(other, at, shift, equal) { return at }
  }

  none
}

fn Stitched.differs(
  self,
  other: Stitched<T>,
  at: Int,
  shift: Int,
  equal: pure fn(T, T) -> Bool,
) -> Bool {
  proved require 0 <= at < @size() and 0 <= at + shift < other.size()
  claim result != equal(@items()[at], other.items()[at + shift])

  not equal(@at(at), other.at(at + shift))
}

spec fn Stitched.items(self) -> [T] { @head + @middle + @tail }
