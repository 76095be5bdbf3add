// Checks that other pools don't slow a pool down, and runs many pools, and large ones, through each
// call.
import json
import overcommit { Adviser, Outcome, Policy, PromiseId }
import random
import ./support/harness { best_times_of, check, time_of, timed, with_the_records }

const start = Moment.epoch()
const policy = Policy { capacity: 100, max_promised: 1000 }

// Has the records, and this many full pools.
fn with_full_pools(count: Size) -> Adviser {
  var adviser = with_the_records(policy)
  for i in 0..count {
    adviser.open_pool("event {i}", policy)
    _ = adviser.promise_many_in("event {i}", "guest", 1, 160, start)
  }

  adviser
}

// Times deciding, and then settling. Each turn of settling adds a level of caution, wears it off
// and shares an answer, all of which concern every pool.
fn times_in(edit adviser: Adviser) -> [Duration; 2] {
  adviser.open_pool("timed", Policy { ..policy, max_risk: 0.5 })
  deciding = time_of(() => {
    for _ in 0..2000 { _ = adviser.refusal_in("timed", "guest", 1, 150, start) }
  })

  var settling = 0s
  for _ in 0..2000 {
    for size in [101, 100, 100] {
      id = adviser.record_in("timed", "crowd", size, start)
      settling += time_of(() => adviser.settle(id, :claimed, start))
      adviser.release_all_in("timed")
    }

    id = adviser.record("crowd", 1, start)
    settling += time_of(() => adviser.settle(id, :lapsed, start))
  }

  _ = adviser.call_off_pool("timed")
  [deciding, settling]
}

// Visiting every pool would take many times as long.
fn compare_with_none() {
  Console.print("2,000 turns with no other pools, and with 1,000 full ones")
  var alone = with_full_pools(0), crowded = with_full_pools(1000)
  for at, name in ["deciding", "settling"] {
    (best_alone, best_crowded) = best_times_of(20, is_alone => {
      if is_alone { times_in(edit alone)[at] } else { times_in(edit crowded)[at] }
    })

    Console.print("  {name}: {best_alone} and {best_crowded}")
    check(best_crowded <= 3 * best_alone, "other pools don't slow {name} down")
  }
}

fn run_many(count: Size) {
  Console.print("{count} pools")
  var adviser = with_full_pools(0)
  timed("open and promise", () => {
    for i in 0..count {
      adviser.open_pool("event {i}", policy)
      _ = adviser.promise_many_in("event {i}", "guest", 1, 5, start)
    }
  })

  timed("save and restore", () => adviser = json.decode<Adviser>(json.encode(adviser)))
  timed("close them all", () => {
    for name in adviser.pool_names() { _ = adviser.close_pool(name, start + 24h) }
  })

  check(json.encode(adviser).size < 1000, "ended pools leave nothing behind")
}

// One pool, with answers at every age. About half of its promises get claimed.
fn run_large(count: Size, classes: Size) {
  Console.print("a pool with {count} promises of {classes} classes")
  var adviser = Adviser(policy), rng = random.new(1), ids = List<PromiseId>()
  now = start + 20 * 24h
  for i in 0..1_000_000 {
    outcome: Outcome = if rng.chance(0.5) { :claimed } else { :lapsed }
    adviser.learn("class {i % classes}", outcome, rng.below(30 * 24 * 60) * 1m)
  }

  adviser.open_pool("hall", Policy { capacity: count * 95 / 100, max_promised: 1 << 56 })
  for i in 0..count {
    made_at = now - rng.below(24 * 60) * 1m
    ids.push(adviser.record_in("hall", "class {i % classes}", 1, made_at))
  }

  var room = 0
  timed("room", () => room = adviser.room_in("hall", "class 0", 1, now))
  check(room > 0, "it overcommits")
  _ = adviser.promise_many_in("hall", "class 0", 1, room - 1, now)
  timed("promise", () => _ = adviser.promise_in("hall", "class 0", 1, now))
  check(adviser.risk_in("hall", now) <= 0.01, "the risk is within the limit")

  timed("refuse an increase", () => {
    adviser.resize(ids[0], count, now) catch overcommit.Refusal.too_risky(_) { return }
    check(false, "an increase past the capacity is refused")
  })

  // With room for them all, no change has to look at the other promises.
  adviser.set_policy_in("hall", Policy { capacity: 1 << 56, max_promised: 1 << 56 })
  timed("grow and shrink them all", () => {
    for size in [3, 2] {
      for id in ids { adviser.resize(id, size, now) }
    }
  })

  check(adviser.promised_in("hall") == 2 * count + room, "each promise has its latest size")

  timed("save and restore", () => adviser = json.decode<Adviser>(json.encode(adviser)))
  timed("settle half", () => {
    for id in ids[..count / 2] { adviser.settle(id, :claimed, now) }
  })

  timed("close", () => ids = adviser.close_pool("hall", now))
  check(ids.size == count / 2 + room, "every open promise is reported")
}

fn main() {
  compare_with_none()
  run_many(100_000)
  run_large(1_000_000, 3)
  run_large(60_000, 20_000)
}
