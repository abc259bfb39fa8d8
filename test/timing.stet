// For the scripts that time the built server.

pub fn time_of<E>(work: fn() fails E) -> Duration {
  since = Clock.monotonic()
  work()
  Clock.monotonic() - since
}

// The machine may be busy, so only the best of five tries has to be within the limit. `time_try`
// is given the number of the try, from 0.
pub fn check_best_of_five<E>(what: Str, limit: Duration, time_try: fn(Int) -> Duration fails E) {
  var best = 1h
  for number in 0..5 { best = min(best, time_try(number)) }
  if best > limit { panic("{what} took {best}") }
}
