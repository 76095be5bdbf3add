// Checks that a million claims don't slow any call down, whether they're held or released.
import overcommit { Adviser, Policy, PromiseId, Units }
import ./support/harness { best_times_of, check, time_of, with_the_records }

const now = Moment.epoch()
const million = 1_000_000

// The adviser's own pool, or one named "hall".
data Hall { adviser: Adviser, is_named: Bool }

fn Hall.make(edit self, class: Str, count: Size, size: Units = 1) -> List<PromiseId> {
  if @is_named {
    return @adviser.promise_many_in("hall", class, size, count, now)
  }

  @adviser.promise_many(class, size, count, now)
}

// Has the records, and is overbooked with guests. A million units have been claimed in this many
// claims, and may have been released.
fn with_claims(claims: Size, is_named: Bool, are_held: Bool) -> (Hall, PromiseId) {
  policy = Policy { capacity: million + 1000, max_promised: 2 * million }
  var hall = Hall { adviser: with_the_records(policy), is_named }
  hall.adviser.open_pool("hall", policy)
  for id in hall.make("quota", claims, million / claims) { hall.adviser.settle(id, :claimed, now) }
  if not are_held {
    hall.adviser.release_all()
    hall.adviser.release_all_in("hall")
    hall.adviser.set_policy(Policy { ..policy, capacity: 100 })
    hall.adviser.set_policy_in("hall", Policy { ..policy, capacity: 100 })
  }

  ids = hall.make("guest", if are_held { 1200 } else { 120 })
  (hall, ids[0])
}

fn Hall.promise_and_decline(edit self) { @adviser.settle(@make("guest", 1)[0], :declined, now) }

fn Hall.grow_and_shrink(edit self, id: PromiseId) {
  for size in [2, 1] { @adviser.resize(id, size, now) }
}

fn compare_with_a_promise(edit hall: Hall, id: PromiseId) {
  (promising, growing) = best_times_of(20, is_first => time_of(() => {
    for _ in 0..500 {
      if is_first { hall.promise_and_decline() } else { hall.grow_and_shrink(id) }
    }
  }))

  Console.print("  500 promises and 500 increases: {promising} and {growing}")
  check(growing <= 3 * promising, "an increase takes at most three times as long as a promise")
}

type Call =
  | grow
  | grow_too_far
  | promise
  | claim_and_release
  | room
  | risk
  | demand
  | rate
  | release_all

fn Hall.call(edit self, call: Call, id: PromiseId) {
  match (call, @is_named) {
    (:grow, _) => @grow_and_shrink(id)
    (:grow_too_far, _) => @adviser.resize(id, 5000, now) catch overcommit.Refusal.too_risky(_) {}
    (:promise, _) => @promise_and_decline()
    (:claim_and_release, _) => {
      made = @make("member", 1)[0]
      @adviser.settle(made, :claimed, now)
      @adviser.release(made)
    }
    (:room, false) => _ = @adviser.room("guest", 1, now)
    (:room, true) => _ = @adviser.room_in("hall", "guest", 1, now)
    (:risk, false) => _ = @adviser.risk(now)
    (:risk, true) => _ = @adviser.risk_in("hall", now)
    (:demand, false) => _ = @adviser.expected_demand(now)
    (:demand, true) => _ = @adviser.expected_demand_in("hall", now)
    (:rate, false) => _ = @adviser.claim_rate("guest", 0s, now)
    (:rate, true) => _ = @adviser.claim_rate_in("hall", "guest", 0s, now)
    (:release_all, _) => {
      @adviser.settle(@make("member", 1)[0], :claimed, now)
      if @is_named { @adviser.release_all_in("hall") } else { @adviser.release_all() }
    }
  }
}

// Compares each call with the same in a pool where the million units were one claim.
fn compare_with_one_claim(edit hall: Hall, id: PromiseId, are_held: Bool) {
  var (plain, plain_id) = with_claims(1, hall.is_named, are_held)

  // A call that's quicker than a decision may be slowed just by a larger table.
  (deciding, _) = best_times_of(20, _ => time_of(() => {
    for _ in 0..20 { plain.promise_and_decline() }
  }))

  for call in Call.all {
    (with_one, with_many) = best_times_of(20, is_first => time_of(() => {
      for _ in 0..20 {
        if is_first { plain.call(call, plain_id) } else { hall.call(call, id) }
      }
    }))

    Console.print("  {call}, 20 times, with one claim and a million: {with_one} and {with_many}")
    check(with_many <= 3 * max(with_one, deciding), "a million claims don't slow {call} down")
  }
}

fn main() {
  for is_named in [false, true] {
    for are_held in [true, false] {
      Console.print("named: {is_named}, claims held: {are_held}")
      var (hall, id) = with_claims(million, is_named, are_held)
      compare_with_a_promise(edit hall, id)
      compare_with_one_claim(edit hall, id, are_held)
    }
  }
}
