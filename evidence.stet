// Says what a count of answers shows, and when one may stand for another. Only proofs use this.

import ./margin { share }
import ./promises { Outcome }

// Whether an answer that came at one age is in the tally for another. An answer from before its
// promise was made came at age 0, so the tally for any age below 0 has every answer.
pub spec fn outlasts(answered: Duration, age: Duration) -> Bool { max(answered, 0s) > age }

// What a tally has to show for a promise: how much history there is, and the claims and the others
// that its rate comes from.
pub spec data Evidence { settled: Int, claims: Int, others: Int }

pub spec fn Evidence.share(self) -> F64 { share(@claims, @others) }

pub spec fn Evidence.counting(self, outcome: Outcome, does_count: Bool) -> Evidence {
  if not does_count { return self }
  Evidence {
    settled: @settled + 1,
    claims: @claims + if outcome is :claimed { 1 } else { 0 },
    others: @others + if outcome is :claimed { 0 } else { 1 },
  }
}

pub spec fn Evidence.is_as_wary_as(self, other: Evidence) -> Bool {
  @settled <= other.settled and @claims >= other.claims and @others <= other.others
}

pub spec fn Evidence.plus(self, other: Evidence) -> Evidence {
  Evidence {
    settled: @settled + other.settled,
    claims: @claims + other.claims,
    others: @others + other.others,
  }
}

// Whether this errs only toward more claims at this age, and not at all at age 0 or just below it.
pub spec fn Evidence.stands_for(self, exact: Evidence, age: Duration) -> Bool {
  @is_as_wary_as(exact) and if age == -1us or age == 0s { self == exact }
}
