// Tops up at the very moment that answers come, as happens when records only have dates.
import overcommit { Adviser, PromiseId }
import ./hall { taught }

const start = Moment.epoch()
const day = 24h

// Makes all the promises that there's room for, which should be this many.
fn fill(edit adviser: Adviser, room: Size) -> List<PromiseId> {
  expect adviser.room("guest", 1, start) == room
  adviser.promise_many("guest", 1, room, start)
}

test "claims that are due at this very moment are still expected" {
  var adviser = taught([(500, :claimed, day), (500, :lapsed, 2 * day)])
  _ = fill(edit adviser, 160)
  age = each(day - 1us, day)
  expect adviser.claim_rate("guest", age, start + age).is_near(0.537, 5e-4)
  expect adviser.room("guest", 1, start + age) == 0
  expect adviser.promise("guest", 1, start + age) fails :too_risky(_)
}

test "a wave of claims only makes room at a later time than theirs" {
  var adviser = taught([(500, :claimed, day), (500, :lapsed, 2 * day)])
  for id in fill(edit adviser, 160)[..80] { adviser.settle(id, :claimed, start + day) }
  expect adviser.room("guest", 1, start + day) == 0
  expect adviser.room("guest", 1, start + day + each(1us, 1h)) == 23
}

test "a wave of declines makes room at that very moment" {
  var adviser = taught([(300, :declined, 29 * day), (700, :claimed, 30 * day)])
  for id in fill(edit adviser, 122)[..38] { adviser.settle(id, :declined, start + 29 * day) }
  expect adviser.room("guest", 1, start + 29 * day) == 17
}

test "claims that are due at this very moment don't make up the minimum history" {
  (lapses, is_guess) = each((29, true), (30, false))
  adviser = taught([(500, :claimed, day), (lapses, :lapsed, 2 * day)])
  expect (adviser.claim_rate("guest", day, start) == 1.0) == is_guess
}
