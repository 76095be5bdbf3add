// The hall that most tests are set in.
import overcommit { Adviser, Outcome, Policy }

pub const start = Moment.epoch()
pub const day = 24h
pub const policy = Policy { capacity: 100, max_promised: 1000, max_risk: 0.01, min_history: 30 }

// Has learned of this many guests for each way and age.
pub fn taught(records: [(Size, Outcome, Duration)], limits: Policy = policy) -> Adviser {
  var adviser = Adviser(limits)
  for (count, outcome, age) in records {
    for _ in 0..count { adviser.learn("guest", outcome, age) }
  }

  adviser
}

// Of 1,000 guests, half claimed and half lapsed, all after a day.
pub const the_records: List<(Size, Outcome, Duration)> = [(500, :claimed, day), (500, :lapsed, day)]

pub fn with_the_records(capacity: Size, max_promised: Size = 1_000_000) -> Adviser {
  taught(the_records, Policy { capacity, max_promised })
}

// Adds a level of caution. Another class overflows, so that the others' histories stay as they
// were.
pub fn overflow(edit adviser: Adviser) {
  level = adviser.caution()
  adviser.settle(adviser.record("crowd", adviser.policy.capacity + 1, start), :claimed, start)
  adviser.release_all()
  expect adviser.caution() == level + 1
}
