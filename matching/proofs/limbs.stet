// Shows that the scanner keeps every limb right, although it only visits the live ones.

part of bitap

// A limb's value in every row. Limb -1 is the block that comes first.
spec fn block_of(blocks: [u64], row_count: Int, limb: Int) -> [u64] {
  first = (limb + 1) * row_count
  if 0 <= first <= first + row_count <= blocks.size { blocks[first..first + row_count] } else { [] }
}

spec fn Scanner.block(self, limb: Int) -> [u64] { block_of(@blocks, @row_count, limb) }

spec fn differs_only_in(limb: Int, was: [u64], now: [u64], row_count: Int) -> Bool {
  first = (limb + 1) * row_count
  now.size == was.size
    and every i in 0..now.size { first <= i < first + row_count or now[i] == was[i] }
}

proof fn other_blocks_are_kept(limb: Int, was: [u64], now: [u64], limb_count: Int, row_count: Int) {
  require row_count > 0 and differs_only_in(limb, was, now, row_count)
  claim every other in -1..limb_count {
    other == limb or block_of(now, row_count, other) == block_of(was, row_count, other)
  }
}

// The scanner has the right size for the pattern, and its first block is as it should always be.
spec fn Scanner.fits(self, pattern_size: Int) -> Bool {
  @row_count > 0
    and @limb_count == pattern_size / bits_per_limb + 1
    and @blocks.size == (@limb_count + 1) * @row_count
    and every bits in @block(-1) { has_bit(bits, bits_per_limb) }
}

// No row up to the limit should have a bit set in this limb.
spec fn is_empty<T>(
  limb: Int,
  limit: Int,
  pattern: [T],
  text: [T],
  equal: pure fn(T, T) -> Bool,
) -> Bool {
  every bit in 0..64 {
    tail_errors(pattern, limb * bits_per_limb + bit, text, equal) > limit
  }
}

// The list rises from 0, and has each of the first `count` limbs that isn't empty.
spec fn lists_live_limbs<T>(
  live: [Size],
  count: Int,
  limit: Int,
  pattern: [T],
  text: [T],
  equal: pure fn(T, T) -> Bool,
) -> Bool {
  live.size > 0
    and live[0] == 0
    and (every limb in live { limb < count })
    and (every i in 0..live.size {
      every j in 0..i { live[j] < live[i] }
    })
    and every limb in 0..count {
      live.has(limb) or is_empty(limb, limit, pattern, text, equal)
    }
}

spec fn Scanner.has_read<T>(self, pattern: [T], text: [T], equal: pure fn(T, T) -> Bool) -> Bool {
  @fits(pattern.size)
    and lists_live_limbs(@live, @limb_count, @row_count - 1, pattern, text, equal)
    and every limb in 0..@limb_count { is_block(@block(limb), limb, pattern, text, equal) }
}

// The first `count` limbs have read the text's first element, and the others haven't yet.
spec fn Scanner.has_advanced<T>(
  self,
  count: Int,
  pattern: [T],
  text: [T],
  equal: pure fn(T, T) -> Bool,
) -> Bool {
  @fits(pattern.size)
    and text.size > 0
    and (every limb in 0..count { is_block(@block(limb), limb, pattern, text, equal) })
    and every limb in count..@limb_count { is_block(@block(limb), limb, pattern, text[1..], equal) }
}

spec fn is_first_row(bits: u64, limb: Int, errors: Int) -> Bool {
  every bit in 0..64 { has_bit(bits, bit) == (limb * bits_per_limb + bit <= errors) }
}

spec fn is_first_block(rows: [u64], limb: Int) -> Bool {
  every errors, bits in rows { is_first_row(bits, limb, errors) }
}

spec fn Scanner.is_new(self, pattern_size: Int) -> Bool {
  @fits(pattern_size)
    and @live.size == min((@row_count - 1) / bits_per_limb + 1, @limb_count)
    and (every i, limb in @live { limb == i })
    and every limb in 0..@limb_count { is_first_block(@block(limb), limb) }
}

proof fn nothing_is_read<T>(
  scanner: Scanner,
  pattern: [T],
  text: [T],
  equal: pure fn(T, T) -> Bool,
) {
  require scanner.is_new(pattern.size) and text.is_empty()
  claim scanner.has_read(pattern, text, equal)
}

proof fn limb_is_advanced<T>(
  was: Scanner,
  now: Scanner,
  limb: Int,
  mask: u64,
  pattern: [T],
  text: [T],
  equal: pure fn(T, T) -> Bool,
) {
  require 0 <= limb < was.limb_count and was.has_advanced(limb, pattern, text, equal)
  require now.row_count == was.row_count and now.limb_count == was.limb_count
  require differs_only_in(limb, was.blocks, now.blocks, was.row_count)
  require was.block(limb).last() is some(widest)
    and is_mask(
      mask,
      widest.bit_width(),
      pattern[..pattern.size - limb * bits_per_limb],
      text[0],
      equal,
    )
  require every errors in 0..was.row_count {
    is_advanced(errors, was.block(limb - 1), was.block(limb), now.block(limb), mask)
  }

  claim now.has_advanced(limb + 1, pattern, text, equal)

  other_blocks_are_kept(limb, was.blocks, now.blocks, was.limb_count, was.row_count)
  rows_are_advanced(
    was.block(limb - 1),
    was.block(limb),
    now.block(limb),
    mask,
    limb,
    was.row_count,
    pattern,
    text,
    equal,
  )
}

// An empty limb stays empty, unless its lowest bit is set from the limb before.
proof fn stays_empty<T>(
  limb: Int,
  limit: Int,
  highest: Int,
  pattern: [T],
  text: [T],
  equal: pure fn(T, T) -> Bool,
) {
  require limb >= 0 and 0 <= highest < 64 and text.size > 0
  require is_empty(limb, limit, pattern, text[1..], equal)
  require tail_errors(pattern, limb * bits_per_limb, text, equal) > limit
  decreases highest
  claim every bit in 0..=highest {
    tail_errors(pattern, limb * bits_per_limb + bit, text, equal) > limit
  }

  if highest > 0 { stays_empty(limb, limit, highest - 1, pattern, text, equal) }
}

// If a limb doesn't spill, then the empty limbs between it and `next` are right as they are.
proof fn empty_limbs_are_skipped<T>(
  scanner: Scanner,
  limb: Int,
  next: Int,
  bits: u64,
  pattern: [T],
  text: [T],
  equal: pure fn(T, T) -> Bool,
) {
  spec limit = scanner.row_count - 1

  require 0 <= limb < next <= scanner.limb_count
  require scanner.has_advanced(limb + 1, pattern, text, equal)
  require is_row(bits, limb, limit, pattern, text, equal)
  require next == limb + 1 or not has_bit(bits, bits_per_limb)
  require every other in limb + 1..next { is_empty(other, limit, pattern, text[1..], equal) }
  decreases next

  claim scanner.has_advanced(next, pattern, text, equal)
  claim every other in limb + 1..next { is_empty(other, limit, pattern, text, equal) }

  last = next - 1
  if last == limb { return }
  empty_limbs_are_skipped(scanner, limb, last, bits, pattern, text, equal)

  // The limb before the last either doesn't spill, or has just been shown to be empty.
  stays_empty(last, limit, bits_per_limb, pattern, text, equal)
}

// One bit of the last limb stands for the whole pattern.
proof fn whole_pattern_bit<T>(
  scanner: Scanner,
  pattern: [T],
  text: [T],
  equal: pure fn(T, T) -> Bool,
) {
  require scanner.has_read(pattern, text, equal)
  claim scanner.block(scanner.limb_count - 1).size == scanner.row_count
  claim every errors, bits in scanner.block(scanner.limb_count - 1) {
    has_bit(bits, pattern.size % bits_per_limb) == (fewest_errors(pattern, text, equal) <= errors)
  }

  tail_errors_are_fewest(pattern, pattern.size, text, equal)
}
