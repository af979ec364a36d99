// Makes patches from large and awkward versions, checks them, and prints how long each took.
import fuzzypatch { Growth }
import random
import ./support/inputs { bases, random_bases, random_text, same }
import ./support/jobs { WrongResult }

// This is about ten times what the slowest job should take.
const time_limit = 40s

const prose = "abcdefghijklmnopqrstuvwxyz     "

data Job {
  name: Text,
  has_words: Bool = false,
  growth: Growth? = none,
  most_changed: Size? = none,  // How many elements its hunks may remove and insert, in all.
}

fn check(job: Job, original: [u8], revised: [u8]) {
  hunks = jobs.run(job.name, time_limit, () => {
    if job.has_words {
      fuzzypatch.make_patch(
        original,
        revised,
        same,
        20,
        4,
        is_separator: is_space,
        growth: job.growth,
      )
    } else {
      fuzzypatch.make_patch(original, revised, same, 20, 4, growth: job.growth)
    }
  })

  changed = hunks.sum(hunk => hunk.remove.size + hunk.insert.size)
  if fuzzypatch.apply(original, hunks, 500, same).items != revised
      or (job.most_changed is some(most) and changed > most) {
    fail WrongResult { name: job.name }
  }
}

fn is_space(byte: u8) -> Bool { byte == ' ' }

// Returns a copy with scattered substitutions, insertions and deletions.
fn mutated(original: [u8], letters: Str, changes: Size) -> List<u8> {
  var rng = random.new(9), revised = List<u8>()
  step = original.size / changes
  for start in 0..original.size by step {
    at = start + rng.below(step)
    kind = rng.below(3)
    revised.extend(original[start..at])
    if kind != 0 { revised.push(letters.bytes[rng.below(letters.size)]) }
    revised.extend(original[at + Int(kind != 1)..start + step])
  }

  revised
}

fn genome() {
  original = random_bases(1, 10_000_000)
  growth = Growth { largest_context: 200, distance: 500 }
  job = Job { name: "10 million bases, 1,000 changes", growth, most_changed: 2000 }
  check(job, original, mutated(original, bases, 1000))
  check(Job { name: "10 million bases, unchanged", most_changed: 0 }, original, original)

  // These would take an hour if the time went by the square of the number changed.
  shorter = mutated(original[..4_000_000], bases, 10) + original[5_000_000..]
  check(Job { name: "a million bases cut", most_changed: 1_000_020 }, original, shorter)
  check(Job { name: "a million bases pasted", most_changed: 1_000_020 }, shorter, original)
  check(Job { name: "all but 20 bases cut" }, original, original[5_000_000..5_000_020])
}

fn unrelated_texts() {
  (original, revised) = (random_text(2, prose, 20_000), random_text(3, prose, 20_000))
  check(Job { name: "unrelated texts of 20,000" }, original, revised)
  check(Job { name: "the same, by words", has_words: true }, original, revised)
}

fn long_text() {
  original = random_text(4, prose, 10_000_000)
  job = Job { name: "10 million characters by words, 1,000 changes", has_words: true }
  check(job, original, mutated(original, prose, 1000))

  // Any two of these words only differ at their ends.
  words = List.filled_by(2000, i => "{"a".repeat(1000)}{1000 + i}")
  job_of_long_words = Job { name: "1,000 long words, all changed", has_words: true }
  check(job_of_long_words, words[..1000].join(" ").bytes, words[1000..].join(" ").bytes)
}

// Every diagonal matches for a long way, and every hunk has rivals.
fn repetitive_data() {
  run = List.filled(1_000_000, u8('A'))
  growth = Growth { largest_context: 1 << 40, distance: 1 << 40 }
  job = Job {
    name: "a run of a million, 100 changes",
    growth: Growth { ..growth, largest_context: 200 },
  }

  check(job, run, mutated(run, bases, 100))
  check(
    Job { name: "one change in it, with no limit on growth", growth },
    run,
    run[..500_000] + "C".bytes + run[500_000..],
  )
  check(Job { name: "half of it cut", growth }, run + "C".bytes, run[..500_000] + "C".bytes)
}

// A look-alike nearly matches at each of these places, so comparing them afresh runs out of time.
fn long_repeats() {
  growth = Growth { largest_context: 1 << 56, distance: 1 << 56 }
  for unit in ["A", "CAG"] {
    (short, long) = (unit.repeat(50_000), unit.repeat(150_000))
    broken = "{short}C{long}"
    check(Job { name: "two runs of {unit} joined", growth }, broken.bytes, "{short}{long}".bytes)
    check(Job { name: "the first lengthened", growth }, broken.bytes, "{unit}{broken}".bytes)
  }
}

fn main() {
  genome()
  unrelated_texts()
  long_text()
  repetitive_data()
  long_repeats()
}
