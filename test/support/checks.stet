// What the scripts in test/ and slow/ check and time their work with.

pub fn check(holds: Bool, rule: Str) {
  if not holds { panic("this doesn't hold: {rule}") }
}

// Scripts run side by side and can slow any one try, so it's the best of several that counts.
type Best { time: Duration = 1h }

fn Best.run<T, E>(edit self, work: fn() -> T fails E) fails E {
  start = Clock.monotonic()
  _ = work()
  @time = min(@time, Clock.monotonic() - start)
}

pub fn least_time<E>(tries: Size, work: fn() fails E) -> Duration fails E {
  var best = Best {}
  for _ in 0..tries { best.run(work) }
  best.time
}

// Returns how many times as long some work takes as the usual work. The two take turns, so that a
// busy spell slows both.
pub fn slowdown<T, E>(work: fn() -> T fails E, usual: fn() -> T fails E) -> F64 fails E {
  var best = Best {}, best_usual = Best {}
  for _ in 0..3 {
    best.run(work)
    best_usual.run(usual)
  }

  best.time.float_seconds() / best_usual.time.float_seconds()
}
