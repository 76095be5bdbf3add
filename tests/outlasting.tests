// Compares the rate at each age with a plain list of every answer. The answers are drawn close
// together, on any scale from microseconds to millennia.
import json
import overcommit { Adviser, Outcome, Policy }

const start = Moment.epoch()
const min_history = 5
const policy = Policy { capacity: 100, max_promised: 1000, max_risk: 0.01, min_history }

type Doublings = Int where 0 <= it <= 50
type Offset = Int where 0 <= it <= 40
type Few = Int where 1 <= it <= 6
type When = at_once | near(Offset) | spread(Offset) | far(Offset)

// Some promises that ended alike. They come from old records, or else are settled here.
data Wave { count: Few, outcome: Outcome, when: When, is_learned: Bool }
data Answer { outcome: Outcome, age: Duration }

fn When.age(self, scale: Duration) -> Duration {
  match self {
    :at_once => 0s
    :near(offset) => scale + scale * offset / 500
    :spread(offset) => scale + scale * offset / 100
    :far(offset) => scale * offset / 10
  }
}

fn report(edit adviser: Adviser, waves: [Wave], scale: Duration) -> List<Answer> {
  var answers = List<Answer>()
  for wave in waves {
    age = wave.when.age(scale)
    for _ in 0..wave.count {
      answers.push(Answer { outcome: wave.outcome, age })
      if wave.is_learned {
        adviser.learn("guest", wave.outcome, age)
      } else {
        adviser.settle(adviser.record("guest", 1, start), wave.outcome, start + age)
      }
    }
  }

  adviser.release_all()
  answers
}

// The age of each answer, and ages on both sides of it.
fn ages_around(waves: [Wave], scale: Duration) -> List<Duration> {
  waves.flat_map(wave => {
    age = wave.when.age(scale)
    ages: List<Duration> = [
      age - age / 31,
      age - age / 100,
      age - 1us,
      age,
      age + 1us,
      age + age / 50,
    ]
    ages
  })
}

// The share that was claimed of the later answers and the claims at exactly this age, with the
// safety margin. That comes from a new adviser, which is told of just those, and not of their ages.
fn fair_rate(answers: [Answer], age: Duration) -> F64 {
  later = answers.filter(answer => answer.age > max(age, 0s))
  if later.size < min_history { return 1.0 }

  due = answers.filter(answer => answer.age == max(age, 0s) and answer.outcome == :claimed)
  ahead = later + due

  var fresh = Adviser(policy)
  for answer in ahead { fresh.learn("guest", answer.outcome, 1h) }
  rate = fresh.claim_rate("guest", 0s, start)
  expect rate >= F64(ahead.count(answer => answer.outcome == :claimed)) / F64(ahead.size)
  rate
}

test "a promise never looks less likely to be claimed than those that outlasted it were" (
  waves: [Wave; 12],
  open: [When; 3],
  doublings: Doublings,
  base: u8,
) {
  scale = (Int(base) << doublings) * 1us
  var adviser = Adviser(policy)
  var answers = report(edit adviser, waves[..6], scale)

  // The later answers arrive while these are open.
  for when in open { _ = adviser.record("guest", 1, start - when.age(scale)) }
  answers += report(edit adviser, waves[6..], scale)

  for age in ages_around(waves, scale) {
    expect adviser.claim_rate("guest", age, start) >= fair_rate(answers, age) - 1e-12
  }

  expect adviser.expected_demand(start)
    >= open.map(when => fair_rate(answers, when.age(scale))).sum() - 1e-12
}

test "a rate only errs high where other answers came within a thirtieth of the age of it" (
  waves: [Wave; 12],
  doublings: Doublings,
  base: u8,
) {
  scale = (Int(base) << doublings) * 1us
  var adviser = Adviser(policy)
  answers = report(edit adviser, waves, scale)
  for age in ages_around(waves, scale) {
    if answers.any(answer => answer.age != age and (answer.age - age).abs() * 30 < age) { continue }
    expect adviser.claim_rate("guest", age, start).is_near(fair_rate(answers, age), 1e-12)
  }
}

// The first version kept a tally for each band of ages, of those settled in it or a later one.
fn saved_by_first_version(answers: [Answer]) -> Text {
  var bands = List<(Int, Int)>()
  for answer in answers {
    ms = answer.age.ms()
    shift = max(60 - ms.leading_zeros(), 0)
    size = 8 * shift + (ms >> shift) + 1
    bands.grow_to(size, (0, 0))
    for edit band in bands[..size] {
      band = (band.0 + 1, band.1 + Int(answer.outcome == :claimed))
    }
  }

  tallies =
    bands.map(band => `{"settled":` + "{band.0}" + `,"claimed":` + "{band.1}" + `}`).join(",")
  history = `{"all":[` + tallies + `],"finished":[` + tallies + `],"open":0}`
  json.encode(Adviser(policy)).replace(`"histories":{}`, `"histories":{"guest":` + history + `}`)
}

test "history that the first version saved errs high, and only within an eighth of its answers" (
  waves: [Wave; 12],
  doublings: Doublings,
  base: u8,
) {
  scale = (Int(base) << doublings) * 1us
  var adviser = Adviser(policy)
  old_answers = report(edit adviser, waves[..8], scale)
  adviser = json.decode<Adviser>(saved_by_first_version(old_answers))
  answers = old_answers + report(edit adviser, waves[8..], scale)

  for age in ages_around(waves, scale).flat_map(age => [age - age / 7, age, age + age / 7]) {
    rate = adviser.claim_rate("guest", age, start)
    expect rate >= fair_rate(answers, age) - 1e-12

    // That version couldn't tell the rest of the first millisecond from age 0.
    is_exact = if age <= 0s {
      not old_answers.any(answer => 0s < answer.age < 1ms)
    } else {
      answers.all(answer => (answer.age - age).abs() > age / 8 + 1ms)
    }

    if is_exact { expect rate.is_near(fair_rate(answers, age), 1e-12) }
  }
}

// The second version had the same steps, but kept the answers at age 0 with those at a microsecond.
fn saved_by_second_version(answers: [Answer]) -> Text {
  var adviser = Adviser(policy)
  for answer in answers { adviser.learn("guest", answer.outcome, max(answer.age, 1us)) }
  text = json.encode(adviser)
  expect text.contains(`"stet_version":3`)
  text.replace(`"stet_version":3`, `"stet_version":2`)
}

test "history that the second version saved is as good as new, after the first microsecond" (
  waves: [Wave; 12],
  doublings: Doublings,
  base: u8,
) {
  scale = (Int(base) << doublings) * 1us
  var fresh = Adviser(policy)
  old_answers = report(edit fresh, waves[..8], scale)
  var opened = json.decode<Adviser>(saved_by_second_version(old_answers))
  answers = old_answers + report(edit opened, waves[8..], scale)
  _ = report(edit fresh, waves[8..], scale)

  // Only the two ages that shared a step can be mistaken for each other.
  for age in ages_around(waves, scale) + [0s, 1us, 2us] {
    rate = opened.claim_rate("guest", age, start)
    expect rate >= fair_rate(answers, age) - 1e-12
    if age > 1us or old_answers.all(answer => answer.age != if age == 1us { 0s } else { 1us }) {
      expect rate == fresh.claim_rate("guest", age, start)
    }
  }
}
