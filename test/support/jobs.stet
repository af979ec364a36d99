// Times the jobs of the scripts in test/, and checks their results.
import fuzzypatch { Hunk }
import tasks
import ./inputs { same }

pub data WrongResult { name: Text }

// Returns the job's result, and how long it took.
pub fn timed<R: Owned, E>(job: fn() -> R fails E) -> (R, Duration) fails E {
  started = Clock.monotonic()
  answer = job()
  (answer, Clock.monotonic() - started)
}

// Returns the job's result, and prints how long it took. It fails if the job needs more of the
// processor's time than the limit.
pub fn run<R: Owned + Copy>(name: Str, time_limit: Duration, job: pure fn() -> R) -> R {
  limits = tasks.Limits { cpu: :total(time_limit) }
  (answer, elapsed) = timed(() => tasks.isolated(limits: limits, () => job())) catch stopped {
    Console.print("{name}: stopped")
    fail stopped
  }

  Console.print("{name}: {elapsed.ms()} ms of {time_limit.ms()}")
  answer
}

// How a script applies its patches.
pub data Patcher { skip_applied: Bool, time_limit: Duration }

// Applies the patch, and fails unless that gives the expected result in time.
pub fn Patcher.check(
  self,
  name: Str,
  target: [u8],
  hunks: [Hunk<u8>],
  distance: Size,
  expected: [u8],
) {
  patched =
    run(name, @time_limit, () => fuzzypatch.apply(target, hunks, distance, same, @skip_applied))
  if patched.items != expected { fail WrongResult { name } }
}
