// Compares the rates with a plain list of every promise, while some are still waiting for answers.
// Ages are whole hours and far apart, so no rate may err high.
import overcommit { Adviser, Outcome, Policy, PromiseId }

const now = Moment.epoch()
const min_history = 4

type Hours = Int where 0 <= it <= 3
type Few = Int where 1 <= it <= 3
type Step = learn(Few, Outcome, Hours) | open(Few, Hours) | settle(Few, Outcome, Hours)

// An answer is finished if it's from old records, or if nothing was open at some time after it.
data Answer { outcome: Outcome, age: Duration, is_finished: Bool }

// The upper end of Wilson's score interval, as the textbooks give it.
fn wilson(claims: Int, total: Int, deviations: F64) -> F64 {
  rate = F64(claims) / F64(total)
  spread = deviations * deviations / F64(total)
  (rate + spread / 2.0 + (spread * rate * (1.0 - rate) + spread * spread / 4.0).sqrt())
    / (1.0 + spread)
}

fn high_rate(answers: [Answer], more_claims: Int, deviations: F64) -> F64 {
  claims = answers.count(answer => answer.outcome == :claimed)
  wilson(claims + more_claims, answers.size + more_claims, deviations)
}

fn plain_rate(answers: [Answer], waiting: Int, age: Duration, deviations: F64) -> F64 {
  later = answers.filter(answer => answer.age > age)
  if later.size < min_history { return 1.0 }

  finished = later.filter(answer => answer.is_finished)
  due = answers.filter(answer => answer.age == age and answer.outcome == :claimed)
  worst_case = high_rate(later, due.size + waiting, deviations)
  if finished.size < min_history { return worst_case }

  finished_rate = high_rate(finished, due.count(answer => answer.is_finished), deviations)
  min(max(finished_rate, high_rate(later, due.size, deviations)), worst_case)
}

test "rates agree with a plain list, with promises open at any age" (
  steps: [Step; 20],
  is_strict: Bool,
) {
  // The deviations are from the normal table, which the adviser follows to within 0.003.
  (max_risk, deviations) = if is_strict { (1e-6, 4.7534) } else { (0.05, 1.6449) }
  var adviser = Adviser(Policy { capacity: 1000, max_promised: 1000, max_risk, min_history })
  var answers = List<Answer>(), open = List<(PromiseId, Duration)>()
  for step in steps {
    match step {
      :learn(count, outcome, hours) => for _ in 0..count {
        adviser.learn("guest", outcome, hours * 1h)
        answers.push(Answer { outcome, age: hours * 1h, is_finished: true })
      }
      :open(count, hours) => for _ in 0..2 * count {
        open.push((adviser.record("guest", count, now - hours * 1h), hours * 1h))
        _ = adviser.record("other", 1, now - 3h)
      }
      :settle(count, outcome, hours) => for _ in 0..count {
        (id, age) = open.pop() else break
        adviser.settle(id, outcome, now - age + hours * 1h)
        answers.push(Answer { outcome, age: hours * 1h, is_finished: false })
      }
    }

    if open.is_empty() {
      for edit answer in answers { answer.is_finished = true }
    }

    for age in [0h, 1h, 2h, 3h] {
      waiting = open.count(((_, open_age)) => open_age >= age)
      expect adviser.claim_rate("guest", age, now)
        .is_near(plain_rate(answers, waiting, age, deviations), 1e-3)
    }
  }
}

// The claims are between two lapses that are close to them, so they share a step with the later
// one.
test "finished claims still count where they're close to other answers" {
  var adviser = Adviser(Policy { capacity: 1000, max_promised: 1000 })
  for _ in 0..900 { adviser.learn("guest", :claimed, 1040us) }
  for _ in 0..99 { adviser.learn("guest", :lapsed, 1h) }
  adviser.learn("guest", :lapsed, 1024us)
  adviser.learn("guest", :lapsed, 1050us)

  // Early lapses from a round that's under way don't lower the rate that finished history shows.
  for _ in 0..20_000 { _ = adviser.record("guest", 1, now) }
  for id in 0..1000 { adviser.settle(PromiseId(id), :lapsed, now + 1h) }
  expect adviser.claim_rate("guest", 1030us, now + 1h) >= 0.9
}
