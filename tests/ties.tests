// Tops up at the very moment that answers come, as happens when records only have dates.
import overcommit { Adviser, Outcome, Policy, PromiseId }
import ./hall { day, start, taught }

// Makes all the promises that there's room for, which should be this many.
fn fill(edit adviser: Adviser, room: Size) -> List<PromiseId> {
  expect adviser.room("guest", 1, start) == room
  adviser.promise_many("guest", 1, room, start)
}

test "claims that are due at this very moment are still expected" {
  var adviser = taught([(500, :claimed, day), (500, :lapsed, 2 * day)])
  _ = fill(edit adviser, 160)
  age = each(day - 1us, day)
  expect adviser.claim_rate("guest", age, start + age).is_near(0.537, 5e-4)
  expect adviser.room("guest", 1, start + age) == 0
  expect adviser.promise("guest", 1, start + age) fails :too_risky(_)
}

test "a wave of claims only makes room at a later time than theirs" {
  var adviser = taught([(500, :claimed, day), (500, :lapsed, 2 * day)])
  for id in fill(edit adviser, 160)[..80] { adviser.settle(id, :claimed, start + day) }
  expect adviser.room("guest", 1, start + day) == 0
  expect adviser.room("guest", 1, start + day + each(1us, 1h)) == 23
}

test "a wave of declines makes room at that very moment" {
  var adviser = taught([(300, :declined, 29 * day), (700, :claimed, 30 * day)])
  for id in fill(edit adviser, 122)[..38] { adviser.settle(id, :declined, start + 29 * day) }
  expect adviser.room("guest", 1, start + 29 * day) == 17
}

test "claims that are due at this very moment don't make up the minimum history" {
  (lapses, is_guess) = each((29, true), (30, false))
  adviser = taught([(500, :claimed, day), (lapses, :lapsed, 2 * day)])
  expect (adviser.claim_rate("guest", day, start) == 1.0) == is_guess
}

test "declines that come at once make room when they're reported, and not before" {
  (lapses, room, declines) = each((0, 100, 30), (350, 158, 47))
  var adviser =
    taught([(300, :declined, 0s), (700 - lapses, :claimed, 30 * day), (lapses, :lapsed, 30 * day)])

  for id in fill(edit adviser, room)[..declines] { adviser.settle(id, :declined, start) }
  expect adviser.room("guest", 1, start) == declines
}

test "answers at age 0 don't make up the minimum history" {
  (count, lapse_age) = each((500, 0s), (20, 30 * day))
  adviser = taught([(count, :claimed, 0s), (count, :lapsed, lapse_age)])
  expect adviser.room("guest", 1, start) == 100
}

test "claims that come at once are expected of a new promise, and not a moment later" {
  adviser = taught([(300, :claimed, 0s), (700, :lapsed, 30 * day)])
  expect adviser.room("guest", 1, start) == 247
  expect adviser.claim_rate("guest", 1us, start) < 0.01
}

test "answers after a microsecond are history for a new promise" {
  expect taught([(500, :claimed, 1us), (500, :lapsed, 1us)]).room("guest", 1, start) == 160
}

test "answers from before their promise was made came at age 0" {
  adviser = taught([(300, :declined, -1h), (350, :claimed, -1h), (350, :lapsed, day)])
  expect adviser.claim_rate("guest", each(-2h, -1h, 0s), start)
    == taught([(350, :claimed, day), (350, :lapsed, day)]).claim_rate("guest", 0s, start)
}

const seats = 20

type Days = Int where 0 <= it <= 3
type Several = Int where 0 <= it <= 30

data Wave { count: Several, outcome: Outcome, days: Days }
data Answer { outcome: Outcome, age: Duration }

fn share_claimed(answers: [Answer]) -> F64 {
  if answers.is_empty() { return 1.0 }
  F64(answers.count(answer => answer.outcome == :claimed)) / F64(answers.size)
}

// The share that was claimed of those that lasted as long, with the ties or without them.
fn share_that_lasted(answers: [Answer], age: Duration) -> F64 {
  max(
    share_claimed(answers.filter(answer => answer.age >= age)),
    share_claimed(answers.filter(answer => answer.age > age)),
  )
}

// The chance that more come than there are seats, if each guest comes with one of these chances.
fn plain_risk(chances: [F64]) -> F64 {
  var within = List.filled(seats + 1, 0.0)
  within[0] = 1.0
  for chance in chances {
    within = List.filled_by(within.size, total => {
      within[total] * (1.0 - chance) + (within.get(total - 1) else 0.0) * chance
    })
  }

  1.0 - within.sum()
}

// This takes no rate from the adviser, and knows nothing of its rule for ties.
test "with dates only, no top-up takes the risk that the records show past the limit" (
  records: [Wave; 5],
  reports: [[Wave; 2]; 4],
) {
  var adviser = Adviser(Policy { capacity: seats, max_promised: 5 * seats, min_history: 5 })
  var answers = List<Answer>(), open = List<(PromiseId, Moment)>()
  for wave in records {
    for _ in 0..4 * wave.count {
      adviser.learn("guest", wave.outcome, wave.days * day)
      answers.push(Answer { outcome: wave.outcome, age: wave.days * day })
    }
  }

  for today, waves in reports {
    now = start + today * day
    for wave in waves {
      ids = adviser.promise_many("guest", 1, adviser.room("guest", 1, now), now)
      open += ids.map(id => (id, now))
      if not ids.is_empty() {
        chances = open.map(((_, made_at)) => share_that_lasted(answers, now - made_at))
        expect plain_risk(chances + List.filled(adviser.claimed(), 1.0)) <= 0.01 + 1e-12
      }

      for _ in 0..wave.count / 2 {
        at = open.find_where(((_, made_at)) => now - made_at == wave.days * day) else break
        adviser.settle(open.remove(at).0, wave.outcome, now)
        answers.push(Answer { outcome: wave.outcome, age: wave.days * day })
      }
    }
  }
}
