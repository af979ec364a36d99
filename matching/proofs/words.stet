// Shows that the scanner keeps every word right, although it only visits the live ones.

part of bitap

// A word's value in every row. Word -1 is the block that comes first.
spec fn block_of(blocks: [u64], row_count: Int, word: Int) -> [u64] {
  first = (word + 1) * row_count
  if 0 <= first <= first + row_count <= blocks.size { blocks[first..first + row_count] } else { [] }
}

spec fn Scanner.block(self, word: Int) -> [u64] { block_of(@blocks, @row_count, word) }

spec fn differs_only_in(word: Int, was: [u64], now: [u64], row_count: Int) -> Bool {
  first = (word + 1) * row_count
  now.size == was.size
    and every i in 0..now.size { first <= i < first + row_count or now[i] == was[i] }
}

proof fn other_blocks_are_kept(word: Int, was: [u64], now: [u64], word_count: Int, row_count: Int) {
  require row_count > 0 and differs_only_in(word, was, now, row_count)
  claim every other in -1..word_count {
    other == word or block_of(now, row_count, other) == block_of(was, row_count, other)
  }
}

// The scanner has the right size for the pattern, and its first block is as it should always be.
spec fn Scanner.fits(self, pattern_size: Int) -> Bool {
  @row_count > 0
    and @word_count == pattern_size / bits_per_word + 1
    and @blocks.size == (@word_count + 1) * @row_count
    and every bits in @block(-1) { has_bit(bits, bits_per_word) }
}

// No row up to the limit should have a bit set in this word.
spec fn is_empty<T>(
  word: Int,
  limit: Int,
  pattern: [T],
  text: [T],
  equal: pure fn(T, T) -> Bool,
) -> Bool {
  every bit in 0..64 {
    tail_errors(pattern, word * bits_per_word + bit, text, equal) > limit
  }
}

// The list rises from 0, and has each of the first `count` words that isn't empty.
spec fn lists_live_words<T>(
  live: [Size],
  count: Int,
  limit: Int,
  pattern: [T],
  text: [T],
  equal: pure fn(T, T) -> Bool,
) -> Bool {
  live.size > 0
    and live[0] == 0
    and (every word in live { word < count })
    and (every i in 0..live.size {
      every j in 0..i { live[j] < live[i] }
    })
    and every word in 0..count {
      live.has(word) or is_empty(word, limit, pattern, text, equal)
    }
}

spec fn Scanner.has_read<T>(self, pattern: [T], text: [T], equal: pure fn(T, T) -> Bool) -> Bool {
  @fits(pattern.size)
    and lists_live_words(@live, @word_count, @row_count - 1, pattern, text, equal)
    and every word in 0..@word_count { is_block(@block(word), word, pattern, text, equal) }
}

// The first `count` words have read the text's first element, and the others haven't yet.
spec fn Scanner.has_advanced<T>(
  self,
  count: Int,
  pattern: [T],
  text: [T],
  equal: pure fn(T, T) -> Bool,
) -> Bool {
  @fits(pattern.size)
    and text.size > 0
    and (every word in 0..count { is_block(@block(word), word, pattern, text, equal) })
    and every word in count..@word_count { is_block(@block(word), word, pattern, text[1..], equal) }
}

spec fn is_first_row(bits: u64, word: Int, errors: Int) -> Bool {
  every bit in 0..64 { has_bit(bits, bit) == (word * bits_per_word + bit <= errors) }
}

spec fn is_first_block(rows: [u64], word: Int) -> Bool {
  every errors, bits in rows { is_first_row(bits, word, errors) }
}

spec fn Scanner.is_new(self, pattern_size: Int) -> Bool {
  @fits(pattern_size)
    and @live.size == min((@row_count - 1) / bits_per_word + 1, @word_count)
    and (every i, word in @live { word == i })
    and every word in 0..@word_count { is_first_block(@block(word), word) }
}

proof fn nothing_is_read<T>(
  scanner: Scanner,
  pattern: [T],
  text: [T],
  equal: pure fn(T, T) -> Bool,
) {
  require scanner.is_new(pattern.size) and text.is_empty()
  claim scanner.has_read(pattern, text, equal)
}

proof fn word_is_advanced<T>(
  was: Scanner,
  now: Scanner,
  word: Int,
  mask: u64,
  pattern: [T],
  text: [T],
  equal: pure fn(T, T) -> Bool,
) {
  require 0 <= word < was.word_count and was.has_advanced(word, pattern, text, equal)
  require now.row_count == was.row_count and now.word_count == was.word_count
  require differs_only_in(word, was.blocks, now.blocks, was.row_count)
  require was.block(word).last() is some(widest)
    and is_mask(
      mask,
      widest.bit_width(),
      pattern[..pattern.size - word * bits_per_word],
      text[0],
      equal,
    )
  require every errors in 0..was.row_count {
    is_advanced(errors, was.block(word - 1), was.block(word), now.block(word), mask)
  }

  claim now.has_advanced(word + 1, pattern, text, equal)

  other_blocks_are_kept(word, was.blocks, now.blocks, was.word_count, was.row_count)
  rows_are_advanced(
    was.block(word - 1),
    was.block(word),
    now.block(word),
    mask,
    word,
    was.row_count,
    pattern,
    text,
    equal,
  )
}

// An empty word stays empty, unless its lowest bit is set from the word before.
proof fn stays_empty<T>(
  word: Int,
  limit: Int,
  highest: Int,
  pattern: [T],
  text: [T],
  equal: pure fn(T, T) -> Bool,
) {
  require word >= 0 and 0 <= highest < 64 and text.size > 0
  require is_empty(word, limit, pattern, text[1..], equal)
  require tail_errors(pattern, word * bits_per_word, text, equal) > limit
  decreases highest
  claim every bit in 0..=highest {
    tail_errors(pattern, word * bits_per_word + bit, text, equal) > limit
  }

  if highest > 0 { stays_empty(word, limit, highest - 1, pattern, text, equal) }
}

// If a word doesn't spill, then the empty words between it and `next` are right as they are.
proof fn empty_words_are_skipped<T>(
  scanner: Scanner,
  word: Int,
  next: Int,
  bits: u64,
  pattern: [T],
  text: [T],
  equal: pure fn(T, T) -> Bool,
) {
  spec limit = scanner.row_count - 1

  require 0 <= word < next <= scanner.word_count
  require scanner.has_advanced(word + 1, pattern, text, equal)
  require is_row(bits, word, limit, pattern, text, equal)
  require next == word + 1 or not has_bit(bits, bits_per_word)
  require every other in word + 1..next { is_empty(other, limit, pattern, text[1..], equal) }
  decreases next

  claim scanner.has_advanced(next, pattern, text, equal)
  claim every other in word + 1..next { is_empty(other, limit, pattern, text, equal) }

  last = next - 1
  if last == word { return }
  empty_words_are_skipped(scanner, word, last, bits, pattern, text, equal)

  // The word before the last either doesn't spill, or has just been shown to be empty.
  stays_empty(last, limit, bits_per_word, pattern, text, equal)
}

// One bit of the last word stands for the whole pattern.
proof fn whole_pattern_bit<T>(
  scanner: Scanner,
  pattern: [T],
  text: [T],
  equal: pure fn(T, T) -> Bool,
) {
  require scanner.has_read(pattern, text, equal)
  claim scanner.block(scanner.word_count - 1).size == scanner.row_count
  claim every errors, bits in scanner.block(scanner.word_count - 1) {
    has_bit(bits, pattern.size % bits_per_word) == (fewest_errors(pattern, text, equal) <= errors)
  }

  tail_errors_are_fewest(pattern, pattern.size, text, equal)
}
