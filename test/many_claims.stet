// Checks that a million claims don't slow an increase down, whether they're held or released.
import overcommit { Adviser, Policy, PromiseId }

const now = Moment.epoch()
const million = 1_000_000

data Broken { rule: Text }

fn check(holds: Bool, rule: Str) {
  if not holds { fail Broken { rule } }
}

// The best of many tries is steady on a busy machine.
fn best_time_of<E>(work: fn() fails E) -> Duration fails E {
  var best = 1h
  for _ in 0..20 {
    started = Clock.monotonic()
    for _ in 0..500 { work() }
    best = min(best, Clock.monotonic() - started)
  }

  best
}

// The adviser's own pool, or one named "hall".
data Hall { adviser: Adviser, is_named: Bool }

fn Hall.make(edit self, class: Str, count: Size) -> List<PromiseId> {
  if @is_named {
    return @adviser.promise_many_in("hall", class, 1, count, now)
  }

  @adviser.promise_many(class, 1, count, now)
}

// Has the records and a million claims, which may have been released, and is overbooked with
// guests.
fn with_claims(is_named: Bool, are_held: Bool) -> (Hall, PromiseId) {
  policy = Policy { capacity: million + 1000, max_promised: 2 * million }
  var hall = Hall { adviser: Adviser(policy), is_named }
  hall.adviser.open_pool("hall", policy)
  for i in 0..1000 {
    hall.adviser.learn("guest", if i % 2 == 0 { :claimed } else { :lapsed }, 24h)
  }

  for id in hall.make("quota", million) { hall.adviser.settle(id, :claimed, now) }
  if not are_held {
    hall.adviser.release_all()
    hall.adviser.release_all_in("hall")
    hall.adviser.set_policy(Policy { ..policy, capacity: 100 })
    hall.adviser.set_policy_in("hall", Policy { ..policy, capacity: 100 })
  }

  ids = hall.make("guest", if are_held { 1200 } else { 120 })
  (hall, ids[0])
}

fn Hall.promise_and_decline(edit self) { @adviser.settle(@make("guest", 1)[0], :declined, now) }

fn Hall.grow_and_shrink(edit self, id: PromiseId) {
  for size in [2, 1] { @adviser.resize(id, size, now) }
}

fn compare_with_a_promise(edit hall: Hall, id: PromiseId) {
  promising = best_time_of(() => hall.promise_and_decline())
  growing = best_time_of(() => hall.grow_and_shrink(id))
  Console.print("  500 promises and 500 increases: {promising} and {growing}")
  check(growing <= 3 * promising, "an increase takes at most three times as long as a promise")
}

fn main() {
  for is_named in [false, true] {
    for are_held in [true, false] {
      Console.print("named: {is_named}, claims held: {are_held}")
      var (hall, id) = with_claims(is_named, are_held)
      compare_with_a_promise(edit hall, id)
    }
  }
}
