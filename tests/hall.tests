// The hall that the tickets' cases are set in.
import overcommit { Adviser, Outcome, Policy }

// Has 100 seats and a risk limit of 1%, and has learned of this many guests for each way and age.
pub fn taught(records: [(Size, Outcome, Duration)]) -> Adviser {
  var adviser = Adviser(Policy { capacity: 100, max_promised: 1000, max_risk: 0.01 })
  for (count, outcome, age) in records {
    for _ in 0..count { adviser.learn("guest", outcome, age) }
  }

  adviser
}
