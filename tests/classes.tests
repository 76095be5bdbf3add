// A user may give each customer a class of their own. Work that grew with the classes times the
// promises would take minutes, and pass the limit on a test's time.
import json
import overcommit { Adviser, Policy, PromiseId }

const start = Moment.epoch()
const customers = 20_000

fn with_a_class_for_each_customer() -> Adviser {
  var adviser = Adviser(Policy { capacity: 3 * customers, max_promised: 10 * customers })
  for i in 0..3 * customers { _ = adviser.promise("customer {i % customers}", 1, start) }
  adviser
}

test "a saved adviser with many classes opens" {
  adviser = with_a_class_for_each_customer()
  expect json.decode<Adviser>(json.encode(adviser)) == adviser
}

test "every call copes with many classes, in and out of doubt" {
  var adviser = with_a_class_for_each_customer()
  adviser.set_policy(Policy { capacity: 4000 * customers, max_promised: 1 << 56, min_history: 1 })
  for i in 0..customers / 2 {
    adviser.learn("customer {i}", :lapsed, 24h)
    _ = adviser.record("customer {i}", 1000 + i % 7, start)
  }

  now = start + 1h
  adviser = json.decode<Adviser>(json.encode(adviser))
  room = adviser.room("customer 0", 1_000_000, now)
  _ = adviser.promise_many("customer 0", 1_000_000, room - 1, now)
  _ = adviser.promise("customer 0", 1_000_000, now)
  expect adviser.expected_demand(now) < F64(adviser.policy.capacity) < F64(adviser.promised())
  expect 0.0 < adviser.risk(now) <= 0.01 and adviser.claim_rate("customer 0", 1h, now) < 1.0

  for id in 0..3 * customers { adviser.settle(PromiseId(id), :claimed, now) }
  adviser = json.decode<Adviser>(json.encode(adviser))
  for id in 0..customers { adviser.release(PromiseId(id)) }
  expect adviser.claimed() == 2 * customers
}
