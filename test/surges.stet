// Fills 30 events together for 1,000 rounds, and checks how many overflow and how many seats are
// used.
import overcommit { Policy }
import random
import ./support/harness { check, with_the_records }

const policy = Policy { capacity: 100, max_promised: 1000 }
const events = 30
const rounds = 1000

// Half of the guests come, but this share does in every tenth round.
fn run(surge: F64) -> (F64, F64) {
  var adviser = with_the_records(policy), rng = random.new(1), overflows = 0, seats = 0
  names = List.filled_by(events, i => "event {i}")
  for round in 1..=rounds {
    now = Moment.epoch() + round * 48h
    for name in names { adviser.open_pool(name, policy) }
    ids = names.flat_map(name => {
      adviser.promise_many_in(name, "guest", 1, adviser.room_in(name, "guest", 1, now), now)
    })

    turnout = if round % 10 == 0 { surge } else { 0.5 }
    for id in ids {
      if rng.chance(turnout) { adviser.settle(id, :claimed, now + 24h) }
    }

    for name in names {
      if adviser.claimed_in(name) > policy.capacity { overflows += 1 }
      seats += min(adviser.claimed_in(name), policy.capacity)
      _ = adviser.close_pool(name, now + 24h)
    }
  }

  overflowed = F64(overflows) / F64(events * rounds)
  used = F64(seats) / F64(events * rounds * policy.capacity)
  Console.print("at {surge}: {overflowed.to_fixed(4)} overflowed, {used.to_fixed(4)} of seats used")
  (overflowed, used)
}

fn main() {
  (overflowed, _) = run(0.75)
  (_, used) = run(0.5)
  check(overflowed < policy.max_risk, "under 1% of events overflow")
  check(used >= 0.79, "at least 79% of seats are used")
}
