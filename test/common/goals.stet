// A script fails at the first goal that it misses, and says which one that was.

pub data Missed { goal: Text }

pub Missed is Shown {
  fn text(self) -> Text { "expected {@goal}" }
}

pub fn check(is_met: Bool, goal: Str) {
  if not is_met { fail Missed { goal } }
}

// Does a job, prints how long it took, and returns its result if that was less than the limit.
pub fn timed<T, E>(name: Str, limit: Duration, job: fn() -> T fails E) -> T {
  start = Clock.monotonic()
  done = job()
  took = Clock.monotonic() - start
  Console.print("{name} took {took}")
  check(took < limit, "{name} to take under {limit}")
  done
}
