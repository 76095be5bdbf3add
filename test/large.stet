// Runs large books of promises through each call, checks the limits, and prints the times.
import json
import overcommit { Adviser, Policy, PromiseId }
import random
import ./support/harness { check, timed }

// Fills an adviser with promises of three classes, made over 20 days. About half get claimed.
fn run(count: Size, largest_size: Size) {
  Console.print("{count} promises of up to {largest_size} units")
  classes = ["gold", "silver", "bronze"]
  capacity = count * (largest_size + 1) * 30 / 100
  var adviser = Adviser(Policy { capacity, max_promised: 1 << 56 })
  var rng = random.new(1), ids = List<PromiseId>()
  now = Moment.epoch() + 20 * 24h

  for i in 0..300_000 {
    outcome: overcommit.Outcome = if rng.chance(0.5) { :claimed } else { :lapsed }
    adviser.learn(classes[i % 3], outcome, rng.below(30 * 24 * 60) * 1m)
  }

  for i in 0..count {
    made_at = now - rng.below(20 * 24 * 60) * 1m
    ids.push(adviser.record(classes[i % 3], rng.between(1, largest_size), made_at))
  }

  var room = 0
  timed("room", () => room = adviser.room("gold", largest_size, now))
  check(room > 0, "there's room")
  ids += adviser.promise_many("gold", largest_size, room - 1, now)
  timed("promise", () => ids.push(adviser.promise("gold", largest_size, now)))
  check(adviser.promised() > capacity, "it overcommits")
  check(adviser.risk(now) <= 0.01, "the risk is within the limit")

  // The last promise gives its units up, and then takes them back.
  adviser.resize(ids[ids.size - 1], 1, now)
  timed("grow one", () => adviser.resize(ids[ids.size - 1], largest_size, now))

  timed("save and restore", () => adviser = json.decode<Adviser>(json.encode(adviser)))
  promised = adviser.promised()
  timed("settle them all", () => {
    for id in ids { adviser.settle(id, :claimed, now) }
  })

  check(adviser.claimed() == promised, "every claim is counted")
}

fn main() {
  for count in [1000, 100_000, 1_000_000] {
    for largest_size in [1, 8, 1 << 30] { run(count, largest_size) }
  }
}
