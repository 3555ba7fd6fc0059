// The checks that the scripts here share. It has no main, so it isn't a script itself.
import ../reclaim { Census, Pool }

pub data Broken { rule: Text }
pub data TooSlow { label: Text, took: Duration }
pub data WrongCensus { found: Census, expected: Census }

pub fn check(holds: Bool, rule: Str) {
  if not holds { fail Broken { rule } }
}

// Prints how long the work took, and fails unless that's under the limit.
pub fn check_time<E>(label: Str, limit: Duration, work: fn() fails E) {
  start = Clock.monotonic()
  work()
  took = Clock.monotonic() - start
  Console.print("{label}: {took}")
  if took >= limit { fail TooSlow { label, took } }
}

pub fn check_census(pool: Pool, expected: Census) {
  found = pool.census()
  if found != expected { fail WrongCensus { found, expected } }
}
