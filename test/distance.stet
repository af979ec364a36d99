// Checks that once the distance covers the whole target, more costs nothing.
import fuzzypatch { Hunk }
import random

data WrongResult { name: Text }
data TooSlow { name: Text }

const largest_distance = 1 << 56

// Other work on the machine can slow either of two runs, but won't do so every time.
const tries = 5
const timer_noise = 5ms

fn same(a: u8, b: u8) -> Bool { a == b }

fn random_bases(edit rng: random.Rng, size: Size) -> List<u8> {
  List.filled_by(size, _ => "ACGT".bytes[rng.below(4)])
}

// The job is given a distance, and returns whether its result was right.
fn time_of(name: Str, distance: Size, job: fn(Size) -> Bool) -> Duration {
  started = Clock.monotonic()
  if not job(distance) { fail WrongResult { name } }
  Clock.monotonic() - started
}

fn check(name: Str, enough: Size, job: fn(Size) -> Bool) {
  for _ in 0..tries {
    (near, far) = (time_of(name, enough, job), time_of(name, largest_distance, job))
    Console.print("{name}: {near.ms()} ms at {enough}, and {far.ms()} ms at the largest distance")
    if far <= near * 2 + timer_noise { return }
  }

  fail TooSlow { name }
}

fn hunks_with_one_error(edit rng: random.Rng) {
  original = random_bases(edit rng, 1_000_000)
  var hunks = List<Hunk<u8>>(), target = copy original
  for at in 25_000..original.size by 50_000 {
    hunks.push(Hunk.from_edit(original, at, at + 1, "x".bytes, 20, 4))
    target[at - 10] = '-'
  }

  for skip_applied in [false, true] {
    check("20 hunks with one error, skipping {skip_applied}", target.size, distance => {
      fuzzypatch.apply(target, hunks, distance, same, skip_applied).outcomes.all(outcome => {
        outcome is :applied(place) and place.offset == 0 and place.errors == 1
      })
    })
  }
}

fn main() {
  var rng = random.new(1)
  hunks_with_one_error(edit rng)
}
