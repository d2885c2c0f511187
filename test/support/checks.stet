// How the scripts in test/ and bench/ time their steps, and fail.

pub data Broken { rule: Text }

pub fn check(holds: Bool, rule: Str) {
  if not holds { fail Broken { rule } }
}

// Tries every shape of a load, and then fails with those that were too slow.
pub fn check_quick<Shape: Copy + Owned + Shown, E>(
  shapes: [Shape],
  is_quick: fn(Shape) -> Bool fails E,
) fails E | Broken {
  slow = shapes.filter(shape => not is_quick(shape))
  check(slow.is_empty(), "these shapes are quick: {slow}")
}

pub fn time_of<E>(work: fn() fails E) -> Duration fails E {
  start = Clock.monotonic()
  work()
  Clock.monotonic() - start
}

// Prints how long a step takes, and returns its result.
pub fn timed<T, E>(step: Str, work: fn() -> T fails E) -> T fails E {
  start = Clock.monotonic()
  result = work()
  print_time(step, Clock.monotonic() - start)
  result
}

// The shortest of three runs, since other work on the machine can hold one up.
pub fn best_time<E>(step: Str, work: fn() fails E) -> Duration fails E {
  var best = 1h
  for _ in 0..3 { best = min(best, time_of(work)) }
  print_time(step, best)
  best
}

fn print_time(step: Str, taken: Duration) {
  Console.print("  {step}: {(taken.float_seconds() * 1000.0).to_fixed(2)} ms")
}
