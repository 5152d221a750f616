// Checks that the scripts in test/ share. Each ends its script with a panic if it fails.

// `what` says what has to be true, as in "the last steps are the same".
pub fn check(is_true: Bool, what: Str) {
  if not is_true { panic("it's not so that {what}") }
}

// Checks that some work takes less than a limit. It has a second try, in case the machine was busy.
pub fn check_time<E>(what: Str, limit: Duration, work: fn() fails E) fails E {
  for _ in 0..2 {
    start = Clock.monotonic()
    work()
    time = Clock.monotonic() - start
    if time < limit { return }
    Log.line("{what} took {time}, and the limit is {limit}")
  }

  panic("{what} took too long")
}
