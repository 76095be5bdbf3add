// Draws answers close together, on any scale from microseconds to millennia, and works out the rate
// at each age from a plain list of them.
import overcommit { Adviser, Outcome, Policy }
import ./hall { start }

const min_history = 5
pub const policy = Policy { capacity: 100, max_promised: 1000, max_risk: 0.01, min_history }

pub type Doublings = Int where 0 <= it <= 50
type Offset = Int where 0 <= it <= 40
type Few = Int where 1 <= it <= 6
pub type When = at_once | near(Offset) | spread(Offset) | far(Offset)

// Some promises that ended alike. They come from old records, or else are settled here.
pub data Wave { count: Few, outcome: Outcome, when: When, is_learned: Bool }
pub data Answer { outcome: Outcome, age: Duration }

pub fn When.age(self, scale: Duration) -> Duration {
  match self {
    :at_once => 0s
    :near(offset) => scale + scale * offset / 500
    :spread(offset) => scale + scale * offset / 100
    :far(offset) => scale * offset / 10
  }
}

pub fn report(edit adviser: Adviser, waves: [Wave], scale: Duration) -> List<Answer> {
  var answers = List<Answer>()
  for wave in waves {
    age = wave.when.age(scale)
    for _ in 0..wave.count {
      answers.push(Answer { outcome: wave.outcome, age })
      if wave.is_learned {
        adviser.learn("guest", wave.outcome, age)
      } else {
        adviser.settle(adviser.record("guest", 1, start), wave.outcome, start + age)
      }
    }
  }

  adviser.release_all()
  answers
}

// The age of each answer, and ages on both sides of it.
pub fn ages_around(waves: [Wave], scale: Duration) -> List<Duration> {
  waves.flat_map(wave => {
    age = wave.when.age(scale)
    ages: List<Duration> = [
      age - age / 31,
      age - age / 100,
      age - 1us,
      age,
      age + 1us,
      age + age / 50,
    ]
    ages
  })
}

// The share that was claimed of the later answers and the claims at exactly this age, with the
// safety margin. That comes from a new adviser, which is told of just those, and not of their ages.
pub fn fair_rate(answers: [Answer], age: Duration) -> F64 {
  later = answers.filter(answer => answer.age > max(age, 0s))
  if later.size < min_history { return 1.0 }

  due = answers.filter(answer => answer.age == max(age, 0s) and answer.outcome == :claimed)
  ahead = later + due

  var fresh = Adviser(policy)
  for answer in ahead { fresh.learn("guest", answer.outcome, 1h) }
  rate = fresh.claim_rate("guest", 0s, start)
  expect rate >= F64(ahead.count(answer => answer.outcome == :claimed)) / F64(ahead.size)
  rate
}
