// Plays whole seasons against simulated guests, and counts the overflows that really happen.
import overcommit { Adviser, Policy, PromiseId }
import random

const capacity = 100

// `surge` is the share of events at which 90% come, whatever the usual turnout is. `delay` is how
// long after a round its declines arrive, and at 24h they come just before the next decision.
data Crowd { turnout: F64, delay: Duration, surge: F64 = 0.0 }
data Season { overflows: Int = 0, seated: Int = 0 }

// Invitations go out on each of four days. After each round, half of those who won't come say so,
// and the rest keep quiet. Everyone who comes claims a seat at the event itself.
fn hold_event(edit adviser: Adviser, edit rng: random.Rng, turnout: F64, delay: Duration) -> Int {
  start = Moment.epoch()
  var invited = List<(PromiseId, Bool)>()
  for day in 0..4 {
    now = start + day * 24h
    for id in adviser.promise_many("guest", 1, adviser.room("guest", 1, now), now) {
      invited.push((id, rng.chance(turnout)))
    }

    var quiet = List<(PromiseId, Bool)>()
    for (id, is_coming) in invited {
      if is_coming or rng.chance(0.5) {
        quiet.push((id, is_coming))
      } else {
        adviser.settle(id, :declined, now + delay)
      }
    }

    invited = quiet
  }

  for (id, is_coming) in invited {
    adviser.settle(id, if is_coming { :claimed } else { :lapsed }, start + 120h)
  }

  guests = adviser.claimed()
  adviser.release_all()
  guests
}

fn play(edit adviser: Adviser, crowd: Crowd, events: Int, seed: Int = 1) -> Season {
  var rng = random.new(seed), season = Season {}
  for _ in 0..events {
    turnout = if rng.chance(crowd.surge) { 0.9 } else { crowd.turnout }
    guests = hold_event(edit adviser, edit rng, turnout, crowd.delay)
    if guests > capacity { season.overflows += 1 }
    season.seated += min(guests, capacity)
  }

  season
}

fn new_adviser() -> Adviser {
  Adviser(Policy { capacity, max_promised: 1000, max_risk: 0.05 })
}

// Chance overflows bring caution too, which costs the most seats when the turnout is low.
test "independent guests overflow less often than the limit, and fill most seats" {
  var adviser = new_adviser()
  crowd = Crowd { turnout: each(0.2, 0.5, 0.9), delay: each(1h, 24h) }
  season = play(edit adviser, crowd, 200)
  expect season.overflows <= 10
  expect season.seated >= 200 * 85
}

test "a new adviser keeps to the limit in its first events" {
  crowd = Crowd { turnout: 0.5, delay: each(1h, 24h) }
  var overflows = 0
  for seed in 0..100 {
    var adviser = new_adviser()
    overflows += play(edit adviser, crowd, 2, seed).overflows
  }

  expect overflows <= 10
}

test "overflows bring a clustered crowd back under the limit" {
  var adviser = new_adviser()
  crowd = Crowd { turnout: 0.5, delay: each(1h, 24h), surge: 0.25 }
  _ = play(edit adviser, crowd, 100)
  season = play(edit adviser, crowd, 400, seed: 2)
  expect season.overflows <= 20
}

test "a lasting rise in turnout costs only a few overflows" {
  var adviser = new_adviser()
  delay = each(1h, 24h)
  _ = play(edit adviser, Crowd { turnout: 0.4, delay }, 100)

  // Nothing could foresee the change, so the limit only applies once it has been met.
  expect play(edit adviser, Crowd { turnout: 0.7, delay }, 20).overflows <= 5
  expect play(edit adviser, Crowd { turnout: 0.7, delay }, 200, seed: 2).overflows <= 10
}
