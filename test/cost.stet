// Draws hunks of many sizes, budgets and distances, in data that's more or less repetitive. None
// may take much longer than filling in a plain table of edit distances would.
import fuzzypatch { Hunk }
import random
import ./support/inputs { bases, draw_text }
import ./support/jobs { Patcher }

const rounds = 150
const most_cells = 200_000_000

// These are over ten times what they should take.
const time_to_start = 500ms
const time_for_1000_cells = 50us

data Job {
  size: Size,
  budget: Size,
  distance: Size,
  period: Size,  // The data repeats itself after this many elements.
  errors: Size,  // How many of every `size` elements have been overwritten.
}

// The table has a row for each element of the hunk, and only the columns that a match could use.
fn Job.cells(self) -> Int { @size * (2 * @distance + 2 * @budget + 1) }

fn draw_job(edit rng: random.Rng) -> Job {
  loop {
    size = [300, 3000, 20_000, 100_000, 1_000_000][rng.below(5)]
    budget = [0, 8, 60, size / 100, size / 4][rng.below(5)]
    job = Job {
      size,
      budget,
      distance: [5, 100, 3000, 100_000][rng.below(4)],
      period: [1, 7, 1 << 30][rng.below(3)],
      errors: [0, budget / 4, size / 2][rng.below(3)],
    }

    if job.cells() <= most_cells { return job }
  }
}

fn check(job: Job, edit rng: random.Rng) {
  // Only the context before the edit is unlike the rest, so there's one right place.
  margin = job.distance + 100
  start = margin + 10
  end = start + job.size
  unit = draw_text(edit rng, bases, min(job.period, end + margin))
  var original = List.filled_by(end + margin, i => unit[i % unit.size])
  for i, digit in "0123456789".bytes { original[margin + i] = digit }
  hunk = Hunk.from_edit(original, start, end, "x".bytes, 10, job.budget)

  var changed = copy original
  if job.errors > 0 {
    step = job.size / job.errors
    for at in (start + step / 2) % step..changed.size by step {
      if at < margin or at >= start { changed[at] = '-' }
    }
  }

  target = changed[5..]
  expected = if job.errors <= job.budget {
    changed[5..start] + "x".bytes + changed[end..]
  } else {
    copy target
  }

  time_limit = time_to_start + time_for_1000_cells * (job.cells() / 1000)
  patcher = Patcher { skip_applied: false, time_limit }
  patcher.check("{job}", target, [hunk], job.distance, expected)
}

fn main() {
  var rng = random.new(1)
  for _ in 0..rounds {
    job = draw_job(edit rng)
    check(job, edit rng)
  }
}
