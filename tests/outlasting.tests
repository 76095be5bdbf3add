// Compares the rate at each age with a plain list of every answer.
import overcommit { Adviser }
import ./hall { start }
import ./waves { Doublings, Wave, When, ages_around, fair_rate, policy, report }

test "a promise never looks less likely to be claimed than those that outlasted it were" (
  waves: [Wave; 12],
  open: [When; 3],
  doublings: Doublings,
  base: u8,
) {
  scale = (Int(base) << doublings) * 1us
  var adviser = Adviser(policy)
  var answers = report(edit adviser, waves[..6], scale)

  // The later answers arrive while these are open.
  for when in open { _ = adviser.record("guest", 1, start - when.age(scale)) }
  answers += report(edit adviser, waves[6..], scale)

  for age in ages_around(waves, scale) {
    expect adviser.claim_rate("guest", age, start) >= fair_rate(answers, age) - 1e-12
  }

  expect adviser.expected_demand(start)
    >= open.map(when => fair_rate(answers, when.age(scale))).sum() - 1e-12
}

test "a rate only errs high where other answers came within a thirtieth of the age of it" (
  waves: [Wave; 12],
  doublings: Doublings,
  base: u8,
) {
  scale = (Int(base) << doublings) * 1us
  var adviser = Adviser(policy)
  answers = report(edit adviser, waves, scale)
  for age in ages_around(waves, scale) {
    if answers.any(answer => answer.age != age and (answer.age - age).abs() * 30 < age) { continue }
    expect adviser.claim_rate("guest", age, start).is_near(fair_rate(answers, age), 1e-12)
  }
}
