// Checks that once the distance covers the whole target, more costs nothing.
import fuzzypatch { Growth, Hunk }
import random
import ./support/inputs { bases, draw_text, same }
import ./support/jobs { WrongResult }

data TooSlow { name: Text }

const rounds = 24
const largest_distance = 1 << 56

// Other work on the machine can slow either of two runs, but won't do so every time.
const tries = 5
const timer_noise = 5ms

// The job is given a distance, and returns whether its result was right.
fn time_of(name: Str, distance: Size, job: fn(Size) -> Bool) -> Duration {
  (is_right, elapsed) = jobs.timed(() => job(distance))
  if not is_right { fail WrongResult { name } }
  elapsed
}

fn check(name: Str, enough: Size, job: fn(Size) -> Bool) {
  for _ in 0..tries {
    (near, far) = (time_of(name, enough, job), time_of(name, largest_distance, job))
    Console.print("{name}: {near.ms()} ms at {enough}, and {far.ms()} ms at the largest distance")
    if far <= near * 2 + timer_noise { return }
  }

  fail TooSlow { name }
}

fn hunks_with_one_error(edit rng: random.Rng) {
  original = draw_text(edit rng, bases, 1_000_000)
  var hunks = List<Hunk<u8>>(), target = copy original
  for at in 25_000..original.size by 50_000 {
    hunks.push(Hunk.from_edit(original, at, at + 1, "x".bytes, 20, 4))
    target[at - 10] = '-'
  }

  for skip_applied in [false, true] {
    check("20 hunks with one error, skipping {skip_applied}", target.size, distance => {
      fuzzypatch.apply(target, hunks, distance, same, skip_applied).outcomes.all(outcome => {
        outcome is :applied(place) and place.offset == 0 and place.errors == 1
      })
    })
  }
}

// The hunk may be short or long, and intact, changed or lost. It's expected anywhere in the target,
// or past its end.
fn drawn_hunk(edit rng: random.Rng) {
  original = draw_text(edit rng, bases, 100_000)
  (at, context) = (200 + rng.below(original.size - 400), [20, 100][rng.below(2)])
  (errors, skip_applied) = ([0, 1, 9][rng.below(3)], rng.below(2) == 0)
  made = Hunk.from_edit(original, at, at + 1, "x".bytes, context, rng.below(5))
  hunk = Hunk { ..made, position: context + rng.below(2 * original.size) }
  var target = copy original
  for i in 0..errors { target[at - 2 * i] = '-' }

  enough = 2 * target.size
  patched = fuzzypatch.apply(target, [hunk], enough, same, skip_applied)
  name = "a context of {context}, {errors} errors, skipping {skip_applied}"
  check(name, enough, distance => {
    fuzzypatch.apply(target, [hunk], distance, same, skip_applied) == patched
  })

  hunks = grown_patch(original, target, enough)
  check("growing {errors} hunks", enough, distance => {
    grown_patch(original, target, distance) == hunks
  })
}

fn grown_patch(original: [u8], revised: [u8], distance: Size) -> List<Hunk<u8>> {
  growth = Growth { largest_context: 200, distance }
  fuzzypatch.make_patch(original, revised, same, 20, 4, growth: growth)
}

fn main() {
  var rng = random.new(1)
  for _ in 0..rounds { drawn_hunk(edit rng) }
  hunks_with_one_error(edit rng)
}
