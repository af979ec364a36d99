// Shows that Bitap's shifts and masks keep one limb of every row right.

part of bitap

// Whether the element matches the pattern's last element but `i`. The last limb has bits to spare,
// which stand for elements before the pattern's start that match nothing.
spec fn is_match<T>(pattern: [T], i: Int, element: T, equal: pure fn(T, T) -> Bool) -> Bool {
  0 <= i < pattern.size and equal(pattern[pattern.size - 1 - i], element)
}

// The fewest errors with which the pattern's last `count` elements match at the start of the text.
spec fn tail_errors<T>(pattern: [T], count: Int, text: [T], equal: pure fn(T, T) -> Bool) -> Int {
  decreases max(count, 0) + text.size
  claim result >= 0

  if count <= 0 { return 0 }
  if text.is_empty() { return count }
  paired = tail_errors(pattern, count - 1, text[1..], equal)
    + if is_match(pattern, count - 1, text[0], equal) { 0 } else { 1 }
  deleted = tail_errors(pattern, count - 1, text, equal) + 1
  inserted = tail_errors(pattern, count, text[1..], equal) + 1
  min(paired, min(deleted, inserted))
}

proof fn tail_errors_are_fewest<T>(
  pattern: [T],
  count: Int,
  text: [T],
  equal: pure fn(T, T) -> Bool,
) {
  require 0 <= count <= pattern.size
  decreases count + text.size
  claim tail_errors(pattern, count, text, equal)
    == fewest_errors(pattern[pattern.size - count..], text, equal)

  if count == 0 or text.is_empty() { return }
  distance.fewest_from_the_front(pattern[pattern.size - count..], text, equal)
  tail_errors_are_fewest(pattern, count - 1, text[1..], equal)
  tail_errors_are_fewest(pattern, count - 1, text, equal)
  tail_errors_are_fewest(pattern, count, text[1..], equal)
}

// These are the right bits for one limb of the row for `errors`, once the text has been read.
spec fn is_row<T>(
  bits: u64,
  limb: Int,
  errors: Int,
  pattern: [T],
  text: [T],
  equal: pure fn(T, T) -> Bool,
) -> Bool {
  every bit in 0..64 {
    has_bit(bits, bit) == (tail_errors(pattern, limb * bits_per_limb + bit, text, equal) <= errors)
  }
}

spec fn is_block<T>(
  rows: [u64],
  limb: Int,
  pattern: [T],
  text: [T],
  equal: pure fn(T, T) -> Bool,
) -> Bool {
  every errors, bits in rows { is_row(bits, limb, errors, pattern, text, equal) }
}

// The highest bit of each of these rows is right as the lowest bit of the limb.
spec fn carries_into<T>(
  rows: [u64],
  limb: Int,
  pattern: [T],
  text: [T],
  equal: pure fn(T, T) -> Bool,
) -> Bool {
  every errors, bits in rows {
    has_bit(bits, bits_per_limb)
      == (tail_errors(pattern, limb * bits_per_limb, text, equal) <= errors)
  }
}

spec fn is_mask<T>(
  mask: u64,
  count: Int,
  pattern: [T],
  element: T,
  equal: pure fn(T, T) -> Bool,
) -> Bool {
  every bit in 0..count { has_bit(mask, bit) == is_match(pattern, bit, element, equal) }
}

// The mask has `count` comparisons from the `first` on, and its other bits are clear.
spec fn has_compared<T>(
  mask: u64,
  first: Int,
  count: Int,
  pattern: [T],
  element: T,
  equal: pure fn(T, T) -> Bool,
) -> Bool {
  every bit in 0..64 {
    has_bit(mask, bit) == (bit < count and is_match(pattern, first + bit, element, equal))
  }
}

// What one more error makes of a row, given its bits before and after an element is read.
spec fn spread(was: u64, now: u64) -> u64 { was | ((was | now) <<% 1) }

spec fn next_row(was: u64, mask: u64, with_an_error: u64, previous_limb: u64) -> u64 {
  ((was & mask) <<% 1) | with_an_error | (previous_limb >> bits_per_limb)
}

spec fn is_advanced(errors: Int, previous_limb: [u64], was: [u64], now: [u64], mask: u64) -> Bool {
  0 <= errors < now.size
    and previous_limb.size == was.size == now.size
    and now[errors] == next_row(
      was[errors],
      mask,
      if errors > 0 { spread(was[errors - 1], now[errors - 1]) } else { 0 },
      previous_limb[errors],
    )
}

proof fn bit_of_next_row(was: u64, mask: u64, with_an_error: u64, previous_limb: u64, bit: Int) {
  require 0 <= bit < 64
  claim has_bit(next_row(was, mask, with_an_error, previous_limb), bit)
    == ((has_bit(was, bit - 1) and has_bit(mask, bit - 1))
      or has_bit(with_an_error, bit)
      or (bit == 0 and has_bit(previous_limb, bits_per_limb)))
}

proof fn bits_are_within_the_width(bits: u64) {
  claim every bit in 0..64 {
    if has_bit(bits, bit) { bit < bits.bit_width() }
  }
}

// Advancing a limb that was right for the rest of the text makes its first `count` rows right for
// all of it. The mask only has to be right as far as the last row has bits.
proof fn rows_are_advanced<T>(
  previous_limb: [u64],
  was: [u64],
  now: [u64],
  mask: u64,
  limb: Int,
  count: Int,
  pattern: [T],
  text: [T],
  equal: pure fn(T, T) -> Bool,
) {
  require 0 <= count <= now.size and previous_limb.size == was.size == now.size
  require was.size > 0 and text.size > 0 and 0 <= limb * bits_per_limb <= pattern.size
  require carries_into(previous_limb, limb, pattern, text, equal)
  require is_block(was, limb, pattern, text[1..], equal)
  require is_mask(
    mask,
    was[was.size - 1].bit_width(),
    pattern[..pattern.size - limb * bits_per_limb],
    text[0],
    equal,
  )
  require every errors in 0..now.size { is_advanced(errors, previous_limb, was, now, mask) }
  decreases count
  claim every errors in 0..count { is_row(now[errors], limb, errors, pattern, text, equal) }

  if count == 0 { return }
  last = count - 1
  rows_are_advanced(previous_limb, was, now, mask, limb, last, pattern, text, equal)
  bits_are_within_the_width(was[was.size - 1])
  lowest = limb * bits_per_limb
  prove every bit in 0..64 {
    if has_bit(was[last], bit) {
      has_bit(mask, bit) == is_match(pattern, lowest + bit, text[0], equal)
    }
  } by {
    prove if has_bit(was[last], bit) { has_bit(was[was.size - 1], bit) }
  }

  with_an_error: u64 = if last > 0 { spread(was[last - 1], now[last - 1]) } else { 0 }

  // A bit at a time, the shifts are the three cases of `tail_errors`.
  prove every bit in 0..64 {
    has_bit(now[last], bit) == (tail_errors(pattern, lowest + bit, text, equal) <= last)
  } by {
    bit_of_next_row(was[last], mask, with_an_error, previous_limb[last], bit)
  }
}
