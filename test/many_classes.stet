// Checks that a named pool is about as fast as the adviser's own, however much has been learned.
import overcommit { Adviser, Outcome, Policy, PromiseId }
import random
import ./support/harness { best_times_of, check, time_of }

const now = Moment.epoch()
const policy = Policy { capacity: 1000, max_promised: 10_000 }

// These are spread evenly on a log scale, from a second to 30 days.
fn some_age(edit rng: random.Rng) -> Duration {
  (1e6 * F64(30 * 24 * 60 * 60).pow(rng.float())).to_int_clamped(0) * 1us
}

fn some_outcome(edit rng: random.Rng) -> Outcome {
  if rng.chance(0.5) { :claimed } else { :lapsed }
}

fn with_records(classes: Size, records: Size) -> Adviser {
  var adviser = Adviser(policy), rng = random.new(1)
  for i in 0..classes * records {
    adviser.learn("class {i % classes}", some_outcome(edit rng), some_age(edit rng))
  }

  adviser.open_pool("hall", policy)
  adviser
}

// Makes promises of random classes until one is refused.
fn fill(edit adviser: Adviser, is_named: Bool) {
  var rng = random.new(2)
  loop {
    class = "class {rng.below(1000)}"
    _ = (if is_named {
      adviser.promise_in("hall", class, 1, now)
    } else {
      adviser.promise(class, 1, now)
    }) catch overcommit.Refusal(_) {
      return
    }
  }
}

fn compare_filling() {
  var adviser = with_records(1000, 2000)
  own = time_of(() => fill(edit adviser, false))
  named = time_of(() => fill(edit adviser, true))
  Console.print("{adviser.promised()} promises of 1,000 classes: {own} and {named}")
  check(adviser.promised_in("hall") == adviser.promised(), "a named pool makes as many")
  check(named <= 5 * own, "a named pool fills in at most five times as long")
}

type Call = refusal | room | risk | chance_above | expected_demand | claim_rate | resize

fn Call.make(self, edit adviser: Adviser, id: PromiseId) {
  match self {
    :refusal => _ = adviser.refusal("class 0", 1, 1, now)
    :room => _ = adviser.room("class 0", 1, now)
    :risk => _ = adviser.risk(now)
    :chance_above => _ = adviser.chance_above(policy.capacity, now)
    :expected_demand => _ = adviser.expected_demand(now)
    :claim_rate => _ = adviser.claim_rate("class 0", 1h, now)
    :resize => adviser.resize(id, 1000, now) catch overcommit.Refusal(_) {}
  }
}

fn Call.make_in(self, edit adviser: Adviser, id: PromiseId) {
  match self {
    :refusal => _ = adviser.refusal_in("hall", "class 0", 1, 1, now)
    :room => _ = adviser.room_in("hall", "class 0", 1, now)
    :risk => _ = adviser.risk_in("hall", now)
    :chance_above => _ = adviser.chance_above_in("hall", policy.capacity, now)
    :expected_demand => _ = adviser.expected_demand_in("hall", now)
    :claim_rate => _ = adviser.claim_rate_in("hall", "class 0", 1h, now)
    :resize => adviser.resize(id, 1000, now) catch overcommit.Refusal(_) {}
  }
}

// Both pools have the same promises open, and have had this many unshared answers in each class.
fn compare_calls(take taught: Adviser, classes: Size, records: Size, answers: Size) {
  var adviser = taught, rng = random.new(3)
  var ids = List<(PromiseId, PromiseId)>()
  for i in 0..1500 + classes * answers {
    (class, made_at) = ("class {i % classes}", now - some_age(edit rng))
    ids.push((adviser.record(class, 1, made_at), adviser.record_in("hall", class, 1, made_at)))
  }

  for (own, named) in ids[1500..] {
    outcome = some_outcome(edit rng)
    for id in [own, named] { adviser.settle(id, outcome, now) }
  }

  adviser.release_all()
  adviser.release_all_in("hall")
  for call in Call.all {
    (own, named) = best_times_of(10, is_own => time_of(() => {
      if is_own { call.make(edit adviser, ids[0].0) } else { call.make_in(edit adviser, ids[0].1) }
    }))

    what = "{call}, with {classes} classes of {records} records and {answers} answers"
    Console.print("{what}: {own} and {named}")
    check(named <= 5 * own, "a named pool takes at most five times as long over {what}")
  }
}

fn main() {
  for (classes, records) in [(3, 100_000), (1000, 50), (300, 2000)] {
    taught = with_records(classes, records)
    for answers in [0, 1, 300] { compare_calls(copy taught, classes, records, answers) }
  }

  compare_filling()
}
