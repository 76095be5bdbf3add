// What the scripts in test/ share. It's in a folder of its own, since it isn't one of them.
import overcommit { Adviser, Policy }

pub data Broken { rule: Text }

pub fn check(holds: Bool, rule: Str) {
  if not holds { fail Broken { rule } }
}

pub fn time_of<E>(work: fn() fails E) -> Duration fails E {
  started = Clock.monotonic()
  work()
  Clock.monotonic() - started
}

// Prints how long the work took.
pub fn timed<E>(name: Str, work: fn() fails E) fails E {
  Console.print("  {name}: {time_of(work)}")
}

// Takes two measurements by turns, and returns the least of each, which is steady on a busy
// machine. `measure` is told whether it's the first one's turn.
pub fn best_times_of<E>(tries: Size, measure: fn(Bool) -> Duration fails E) -> (Duration, Duration)
    fails E {
  var first = 1h, second = 1h
  for _ in 0..tries {
    first = min(first, measure(true))
    second = min(second, measure(false))
  }

  (first, second)
}

// Has learned of 500 guests who claimed and 500 who lapsed, all after a day.
pub fn with_the_records(policy: Policy) -> Adviser {
  var adviser = Adviser(policy)
  for i in 0..1000 {
    adviser.learn("guest", if i % 2 == 0 { :claimed } else { :lapsed }, 24h)
  }

  adviser
}
