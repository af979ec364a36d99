// Bitap with errors (Wu and Manber), for patterns of any length and elements that can only be
// compared.
//
// The target is read backward, so that a match is noticed at its start. There's a row of bits for
// each number of errors. Bit i of row d says that the pattern's last i elements are within d errors
// of some stretch of the target that begins at the element that was read last. A row can be any
// length, so it's cut into limbs, each of which is a u64.
//
// Textbook Bitap looks each element up in a table of masks, which needs a hash. Here the mask is
// made by comparing, but only up to the highest bit that's set, and only the limbs of a row that
// have a bit set are visited. So unless the data is repetitive, the work for an element follows the
// number of errors allowed, and not the pattern's length.

part proofs/limbs, proofs/rows

import ./distance { fewest_errors }

// A limb's lowest bit repeats the highest bit of the limb before it, so shifts need no carries.
const bits_per_limb = 63

// Comparing in whole groups wastes a few comparisons, but makes the loop's branches predictable.
const group_size = 8

type Scanner {
  row_count: Size,
  limb_count: Size,
  // For each limb in turn, its value in every row. A block of limbs whose highest bits are always
  // set comes first, since the empty end of the pattern matches anywhere.
  blocks: List<u64>,
  live: List<Size>,      // The limbs that have a bit set in any row, in ascending order.
  was_live: List<Size>,  // Scratch space.
}

// Calls `visit` for each start in `first..=last`, from the last to the first, at which the pattern
// matches with at most `limit` errors. It's given the start and the fewest errors of a match there.
pub fn each_match<T>(
  target: [T],
  pattern: [T],
  first: Size,
  last: Size,
  limit: Size,
  equal: pure fn(T, T) -> Bool,
  visit: fn(Int, Size),
) {
  require first <= last <= target.size

  var scanner = Scanner.new(pattern.size, limit)
  proof nothing_is_read(scanner, pattern, target[..0], equal)

  // No match that starts by `last` can reach further than this.
  reach = min(last + pattern.size + limit, target.size)
  for start in reverse first..=reach {
    invariant scanner.has_read(pattern, target[min(start + 1, reach)..reach], equal)

    spec text = target[start..reach]
    if start < reach {
      scanner.read(pattern, target[start], equal, target[start..reach])
    }

    proof whole_pattern_bit(scanner, pattern, text, equal)
    proof if start <= last {
      distance.the_rest_is_too_far(pattern, target[start..], reach - start, limit, equal)
    }

    // This is the function's promise. A claim can't name the calls of `visit`.
    prove if start <= last {
      fewest = fewest_errors(pattern, target[start..], equal)
      if scanner.errors(pattern.size) is some(errors) {
        errors == fewest <= limit
      } else {
        fewest > limit
      }
    }

    if start <= last and scanner.errors(pattern.size) is some(errors) { visit(start, errors) }
  }
}

fn Scanner.new(pattern_size: Size, limit: Size) -> Scanner {
  claim result.row_count == limit + 1 and result.is_new(pattern_size)

  row_count = limit + 1
  limb_count = pattern_size / bits_per_limb + 1
  var blocks = List.filled((limb_count + 1) * row_count, u64(0))
  blocks[..row_count].fill(1 << bits_per_limb)

  // Before anything is read, the only way to match i elements is to delete them all.
  live = List<Size>.filled_by(min(limit / bits_per_limb + 1, limb_count), limb => limb)
  spec blank = blocks
  for done, limb in live {
    invariant every other in -1..limb_count {
      if 0 <= other < done {
        is_first_block(block_of(blocks, row_count, other), other)
      } else {
        block_of(blocks, row_count, other) == block_of(blank, row_count, other)
      }
    }

    spec was = blocks
    lowest = limb * bits_per_limb
    for errors in lowest..row_count {
      blocks[(limb + 1) * row_count + errors] = bits_through(errors - lowest)
    }

    proof other_blocks_are_kept(limb, was, blocks, limb_count, row_count)
  }

  Scanner { row_count, limb_count, blocks, live, was_live: [] }
}

// A limb with bits 0 to `highest` set, or as many of those as it has.
fn bits_through(highest: Size) -> u64 {
  claim every bit in 0..64 { has_bit(result, bit) == (bit <= highest) }

  u64.max_value() >> max(bits_per_limb - highest, 0)
}

// Reads one element. `text` is only for the proofs. It's all that has been read, beginning with
// this element.
inline fn Scanner.read<T>(
  edit self,
  pattern: [T],
  element: T,
  equal: pure fn(T, T) -> Bool,
  text: [T],
) {
  proved require text.size > 0 and identical(text[0], element)
  proved require @has_read(pattern, text[1..], equal)
  claim @row_count == old @row_count and @has_read(pattern, text, equal)

  // Away from a match, this is usually the only limb that's live.
  bits = @advance(0, pattern, element, equal, text)
  if @live.size > 1 or @spills(0, bits) {
    @advance_later_limbs(bits, pattern, element, equal, text)
  } else {
    proof empty_limbs_are_skipped(self, 0, @limb_count, bits, pattern, text, equal)
  }
}

// Whether a limb that has these bits brings the next one to life.
fn Scanner.spills(self, limb: Size, bits: u64) -> Bool {
  claim result == (has_bit(bits, bits_per_limb) and limb + 1 < @limb_count)

  bits >> bits_per_limb != 0 and limb + 1 < @limb_count
}

fn Scanner.advance_later_limbs<T>(
  edit self,
  first_bits: u64,
  pattern: [T],
  element: T,
  equal: pure fn(T, T) -> Bool,
  text: [T],
) {
  proved require text.size > 0 and identical(text[0], element)
  proved require @has_advanced(1, pattern, text, equal)
  proved require is_row(first_bits, 0, @row_count - 1, pattern, text, equal)
  proved require lists_live_limbs(@live, @limb_count, @row_count - 1, pattern, text[1..], equal)
  claim never panics
  claim terminates
  claim @row_count == old @row_count and @has_read(pattern, text, equal)

  swap(edit @live, edit @was_live)
  @live.clear()
  @live.push(0)

  var limb = 0, bits = first_bits, waiting = 1
  while @spills(limb, bits) or waiting < @was_live.size {
    invariant 0 <= limb < @limb_count and @has_advanced(limb + 1, pattern, text, equal)
    invariant is_row(bits, limb, @row_count - 1, pattern, text, equal)
    invariant lists_live_limbs(@live, limb + 1, @row_count - 1, pattern, text, equal)
    invariant 1 <= waiting <= @was_live.size
    invariant every i, other in @was_live { (i < waiting) == (other <= limb) }
    decreases @limb_count - limb

    spec previous = limb
    limb = if @spills(limb, bits) { limb + 1 } else { @was_live[waiting] }
    proof empty_limbs_are_skipped(self, previous, limb, bits, pattern, text, equal)
    if @was_live.get(waiting) == limb { waiting += 1 }
    bits = @advance(limb, pattern, element, equal, text)
    if bits != 0 { @live.push(limb) }
  }

  proof empty_limbs_are_skipped(self, limb, @limb_count, bits, pattern, text, equal)
}

// Updates one limb of every row, given that the limb before it is up to date. Returns its value in
// the last row, which has every bit that the others have.
inline fn Scanner.advance<T>(
  edit self,
  limb: Size,
  pattern: [T],
  element: T,
  equal: pure fn(T, T) -> Bool,
  _text: [T],
) -> u64 {
  proved require _text.size > 0 and identical(_text[0], element)
  proved require limb < @limb_count and @has_advanced(limb, pattern, _text, equal)
  claim never panics
  claim identical(self, Scanner { ..old self, blocks: @blocks })
  claim @has_advanced(limb + 1, pattern, _text, equal)
  claim is_row(result, limb, @row_count - 1, pattern, _text, equal)

  spec was = self
  block = (limb + 1) * @row_count
  unmatched = pattern[..pattern.size - limb * bits_per_limb]
  mask = compare_last(unmatched, @blocks[block + @row_count - 1].bit_width(), element, equal)
  bits =
    advance_rows(@blocks[block - @row_count..block], edit @blocks[block..block + @row_count], mask)
  proof limb_is_advanced(was, self, limb, mask, pattern, _text, equal)
  bits
}

// Bit i says whether the element matches the pattern's last element but i. It's right for the first
// `count` bits, and any of the others may be left clear.
inline fn compare_last<T>(
  pattern: [T],
  count: Size,
  element: T,
  equal: pure fn(T, T) -> Bool,
) -> u64 {
  proved require count <= 64
  claim never panics
  claim is_mask(result, count, pattern, element, equal)

  needed = min(count, pattern.size)
  var mask = u64(0), done = 0
  while done < needed and done + group_size <= pattern.size {
    invariant 0 <= done <= min(pattern.size, 64) and done % group_size == 0

    // The groups so far are right, and the rest of the mask is clear.
    invariant has_compared(mask, 0, done, pattern, element, equal)

    group = pattern[pattern.size - done - group_size..pattern.size - done]
    var bits = u64(0)
    for i in 0..group_size {
      invariant has_compared(bits, done, i, pattern, element, equal)

      bits |= u64(equal(group[group_size - 1 - i], element)) << i
    }

    mask |= bits << done
    done += group_size
  }

  for i in done..needed {
    invariant has_compared(mask, 0, max(i, done), pattern, element, equal)

    mask |= u64(equal(pattern[pattern.size - 1 - i], element)) << i
  }

  mask
}

fn advance_rows(previous_limb: [u64], edit rows: [u64], mask: u64) -> u64 {
  require previous_limb.size == rows.size
  claim rows.size == old rows.size and result == (rows.last() else 0)
  claim every errors in 0..rows.size { is_advanced(errors, previous_limb, old rows, rows, mask) }

  var with_an_error = u64(0), updated = u64(0)
  for errors in 0..rows.size {
    invariant every done in 0..errors { is_advanced(done, previous_limb, old rows, rows, mask) }
    invariant if errors == 0 {
      with_an_error == 0 and updated == 0
    } else {
      updated == rows[errors - 1] and with_an_error == spread((old rows)[errors - 1], updated)
    }

    bits = rows[errors]
    updated = ((bits & mask) <<% 1) | with_an_error | (previous_limb[errors] >> bits_per_limb)
    rows[errors] = updated

    // The next row also gets what an insertion, a substitution and a deletion make of this one.
    with_an_error = bits | ((bits | updated) <<% 1)
  }

  updated
}

// The fewest errors with which the whole pattern matches here, if that's within the limit.
fn Scanner.errors(self, pattern_size: Size) -> Size? {
  proved require @fits(pattern_size)
  claim never panics
  spec bit = pattern_size % bits_per_limb
  spec last_block = @block(@limb_count - 1)
  claim if result is some(errors) {
    errors < last_block.size
      and has_bit(last_block[errors], bit)
      and (errors == 0 or not has_bit(last_block[errors - 1], bit))
  } else {
    last_block.last() is some(bits) and not has_bit(bits, bit)
  }

  rows = @blocks[@limb_count * @row_count..]
  whole = u64(1) << (pattern_size % bits_per_limb)
  if rows[rows.size - 1] & whole == 0 { return none }
  rows.find_where(bits => bits & whole != 0)
}
