// How the scripts in this folder check answers and times. It has no `main`, so it isn't one itself.

pub data WrongAnswer { expected: Text }
pub data TooSlow { name: Text }

pub fn check(is_right: Bool, expected: Str) {
  if not is_right { fail WrongAnswer { expected } }
}

pub fn time_of<E>(run: fn() fails E) -> Duration fails E {
  start = Clock.monotonic()
  run()
  Clock.monotonic() - start
}

// Prints a time that has no limit.
pub fn print_time(name: Str, took: Duration) { Console.print("{name}: {took}") }

// Prints a time, and fails unless it's under its limit. Base the limit on another time from the
// same run, so that the check doesn't depend on how fast the machine is.
pub fn check_time(name: Str, took: Duration, allowed: Duration) {
  Console.print("{name}: {took}, of {allowed} allowed")
  if took >= allowed { fail TooSlow { name } }
}
