// Makes the large inputs for the scripts in test/, whose elements are bytes.
import random

pub const bases = "ACGT"

pub fn same(a: u8, b: u8) -> Bool { a == b }

pub fn draw_text(edit rng: random.Rng, letters: Str, size: Size) -> List<u8> {
  List.filled_by(size, _ => letters.bytes[rng.below(letters.size)])
}

pub fn random_text(seed: u64, letters: Str, size: Size) -> List<u8> {
  var rng = random.new(seed)
  draw_text(edit rng, letters, size)
}

pub fn random_bases(seed: u64, size: Size) -> List<u8> { random_text(seed, bases, size) }

// Returns a copy that has `byte` at `first`, and at every `step` after it.
pub fn overwritten(original: [u8], first: Size, step: Size, byte: u8) -> List<u8> {
  var changed = copy original
  for at in first..changed.size by step { changed[at] = byte }
  changed
}
