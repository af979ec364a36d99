// Patches large inputs with `skip_applied`, checks the results, and prints how long each took.
import fuzzypatch { Hunk }
import ./support/inputs { overwritten, random_bases, same }
import ./support/jobs { Patcher }

// The limit is about ten times what the slowest job takes in the gate, which doesn't optimize.
const patcher = Patcher { skip_applied: true, time_limit: 30s }

fn substitutions(original: [u8], step: Size) -> List<Hunk<u8>> {
  var hunks = List<Hunk<u8>>()
  for at in 50..original.size by step {
    hunks.push(Hunk.from_edit(original, at, at + 1, "x".bytes, 20, 3))
  }

  hunks
}

fn nothing_to_skip(original: [u8]) {
  many = substitutions(original, 100)
  patcher.check("100,000 hunks, no drift", original, many, 500, overwritten(original, 50, 100, 'x'))

  hunks = substitutions(original, 1000)
  shifted = random_bases(2, 300) + original
  mutated = overwritten(shifted, 345, 1000, '-')
  patcher.check(
    "10,000 hunks, moved and mutated",
    mutated,
    hunks,
    500,
    overwritten(mutated, 350, 1000, 'x'),
  )

  // Looking for each hunk's result in the whole of this distance would run out of time.
  patcher.check(
    "10,000 hunks, moved by 300",
    shifted,
    hunks,
    shifted.size,
    overwritten(shifted, 350, 1000, 'x'),
  )
}

// Without skipping, these edits would be made again.
fn replays(original: [u8]) {
  var hunks = List<Hunk<u8>>()
  for at in 50..original.size by 2000 {
    hunks.push(Hunk.from_edit(original, at, at, "x".bytes, 20, 3))
    hunks.push(Hunk.from_edit(original, at + 100, at + 101, [], 20, 3))
  }

  once = random_bases(2, 300) + fuzzypatch.apply(original, hunks, 0, same).items
  patcher.check("10,000 hunks, replayed and moved by 300", once, hunks, 500, once)

  paste = Hunk.from_edit(original, 1000, 1000, random_bases(7, 1_000_000), 20, 20)
  pasted = original[77..1000] + paste.insert + original[1000..]
  patcher.check("a paste of a million, replayed", pasted, [paste], 1000, pasted)
}

fn main() {
  original = random_bases(1, 10_000_000)
  nothing_to_skip(original)
  replays(original)
}
