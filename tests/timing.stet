// The timer for the scripts in test/.

data TooSlow { job: Text, took: Duration }

// Prints what the work says that it did, and how long that took. Fails if it's over the limit.
pub fn timed<E>(job: Str, limit: Duration, work: fn() -> Text fails E) {
  start = Clock.monotonic()
  details = work()
  took = Clock.monotonic() - start
  Console.print("{job}: {details} in {took}")
  if took > limit { fail TooSlow { job, took } }
}
