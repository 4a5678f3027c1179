// Times the scripts' checks. A budget can't show a slow step, since it counts that the same as a
// quick one.

import relations { Mistake }

// The one timer. It prints how long the check took, and returns that. It panics if the check is
// false or too slow.
fn timed(title: Str, limit: Duration?, holds: fn() -> Bool fails Mistake) -> Duration {
  start = Clock.monotonic()
  if not holds() { panic("wrong result: {title}") }

  taken = Clock.monotonic() - start
  Console.print("{taken.ms()} ms: {title}")
  if limit is some(most) and taken >= most { panic("too slow: {title}") }
  taken
}

pub fn check(title: Str, holds: fn() -> Bool fails Mistake, limit: Duration? = none) {
  _ = timed(title, limit, holds)
}

// Checks that the time grows with the size, and not with its square. Sixteen times the size may
// take 64 times as long, where its square would take 256. The extra seconds are for a busy machine.
pub fn check_growth(title: Str, holds: fn(Size) -> Bool fails Mistake) {
  small = timed("{title}, at size 2,000", none, () => holds(2000))
  _ = timed("{title}, at size 32,000", small * 64 + 2s, () => holds(32_000))
}
