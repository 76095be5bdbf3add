// Checks that a named pool is about as fast as the adviser's own, with many classes.
import overcommit { Adviser, Outcome, Policy }
import random

const now = Moment.epoch()
const policy = Policy { capacity: 1000, max_promised: 10_000 }

data Broken { rule: Text }

fn check(holds: Bool, rule: Str) {
  if not holds { fail Broken { rule } }
}

fn time_of<E>(work: fn() fails E) -> Duration fails E {
  started = Clock.monotonic()
  work()
  Clock.monotonic() - started
}

// These are spread evenly on a log scale, from a second to 30 days.
fn some_age(edit rng: random.Rng) -> Duration {
  (1e6 * F64(30 * 24 * 60 * 60).pow(rng.float())).to_int_clamped(0) * 1us
}

fn some_outcome(edit rng: random.Rng) -> Outcome {
  if rng.chance(0.5) { :claimed } else { :lapsed }
}

fn with_records(classes: Size, records: Size) -> Adviser {
  var adviser = Adviser(policy), rng = random.new(1)
  for i in 0..classes * records {
    adviser.learn("class {i % classes}", some_outcome(edit rng), some_age(edit rng))
  }

  adviser.open_pool("hall", policy)
  adviser
}

// Makes promises of random classes until one is refused.
fn fill(edit adviser: Adviser, is_named: Bool) {
  var rng = random.new(2)
  loop {
    class = "class {rng.below(1000)}"
    _ = (if is_named {
      adviser.promise_in("hall", class, 1, now)
    } else {
      adviser.promise(class, 1, now)
    }) catch overcommit.Refusal(_) {
      return
    }
  }
}

fn compare_filling() {
  var adviser = with_records(1000, 2000)
  own = time_of(() => fill(edit adviser, false))
  named = time_of(() => fill(edit adviser, true))
  Console.print("{adviser.promised()} promises of 1,000 classes: {own} and {named}")
  check(adviser.promised_in("hall") == adviser.promised(), "a named pool makes as many")
  check(named <= 5 * own, "a named pool fills in at most five times as long")
}

fn main() { compare_filling() }
