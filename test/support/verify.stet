// Runs one of a script's checks, and reports how long it took.

pub data WrongAnswer { name: Text }
pub data TooSlow { name: Text, time: Duration }

pub fn verify<E>(name: Str, is_right: fn() -> Bool fails E, time_limit: Duration? = none)
    fails E | WrongAnswer | TooSlow {
  start = Clock.monotonic()
  if not is_right() { fail WrongAnswer { name } }
  time = Clock.monotonic() - start
  if time_limit is some(limit) and time >= limit { fail TooSlow { name, time } }
  Console.print("{name}: right, in {time}")
}
