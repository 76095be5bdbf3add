// Saves and restores an adviser, in today's format. old_saves.tests has the earlier ones.
import json
import overcommit { Adviser, Outcome, Policy, PromiseId }
import ./wrapping { Unmarked, expect_whole_or_refused }

const now = Moment.epoch()

// Promise 0 is claimed, and promise 1 is open.
fn saved() -> Text {
  var adviser = Adviser(Policy { capacity: 10, max_promised: 20 })
  adviser.settle(adviser.promise("guest", 3, now), :claimed, now)
  _ = adviser.promise("guest", 4, now)
  json.encode(adviser)
}

test "a restart settles nothing twice, and reuses no id" {
  var adviser = json.decode<Adviser>(saved())
  expect adviser.settle(PromiseId(0), :claimed, now) fails :already_settled
  adviser.settle(PromiseId(1), :claimed, now)
  expect adviser.claimed() == 7
  expect Int(adviser.promise("guest", 1, now)) == 2
}

test "a saved adviser whose books don't add up is refused" {
  (good, bad) = each(
    (`"promised":7`, `"promised":4`),
    (`"claimed":3`, `"claimed":0`),
    (`"issued":2`, `"issued":1`),
    (`"class":"guest"`, `"class":"other"`),
    (`"open":1`, `"open":0`),
    (`"settled":1`, `"settled":0`),
    (`"until":0`, `"until":-1`),
    (`"max_risk":0.01`, `"max_risk":"NaN"`),
  )

  expect saved().contains(good)
  expect json.decode<Adviser>(saved().replace(good, bad)) fails _
}

// Promise 0 is open in the adviser's own pool. In "mon", 1 is claimed and 2 is open.
fn saved_with_pools() -> Text {
  var adviser = Adviser(Policy { capacity: 10, max_promised: 20 })
  for name in ["mon", "tue"] { adviser.open_pool(name, adviser.policy) }
  _ = adviser.promise("guest", 1, now)
  adviser.settle(adviser.promise_in("mon", "guest", 3, now), :claimed, now)
  _ = adviser.promise_in("mon", "guest", 4, now)
  json.encode(adviser)
}

test "a saved adviser whose pools don't add up is refused" {
  (good, bad) = each(
    (`"promised":7`, `"promised":4`),
    (`"issued":3`, `"issued":2`),
    // An id is in the wrong pool, in none, or in two.
    (`[2,"mon"]`, `[2,"tue"]`),
    (`[2,"mon"]`, `[2,"wed"]`),
    (`[1,"mon"],`, ""),
    (`,[2,"mon"]`, ""),
    (`"open":[[0,`, `"open":[[2,`),
    // A pool is from the future.
    (`"as_of":0`, `"as_of":1`),
    (`"pools_opened":2`, `"pools_opened":1`),
  )

  expect saved_with_pools().contains(good)
  expect json.decode<Adviser>(saved_with_pools().replace(good, bad)) fails _
}

// Both of its pools have overflowed, so level 1 holds one overflow extra.
fn saved_after_a_surge() -> Text {
  var adviser = Adviser(Policy { capacity: 10, max_promised: 20 })
  adviser.open_pool("mon", adviser.policy)
  ids = [adviser.record("guest", 11, now), adviser.record_in("mon", "guest", 11, now)]
  for id in ids { adviser.settle(id, :claimed, now) }
  json.encode(adviser)
}

test "a saved caution that no overflows could have led to is refused" {
  (good, bad) = each(
    (`"present":1`, `"present":0`),
    (`"extra":[[1,1]]`, `"extra":[[0,1]]`),
    (`"extra":[[1,1]]`, `"extra":[[1,0]]`),
    (`"changes":1`, `"changes":0`),
    (`"first_overflow":1`, `"first_overflow":2`),
    (`"counted_before":0`, `"counted_before":2`),
    (`"counted_at":1`, `"counted_at":2`),
    (`"counted_at":1`, `"counted_at":0`),
  )

  expect saved_after_a_surge().contains(good)
  expect json.decode<Adviser>(saved_after_a_surge().replace(good, bad)) fails _
}

// Of the 1,000 answers that it has learned, 100 claims and 200 lapses came after the first hour.
fn saved_with_history() -> Text {
  var adviser = Adviser(Policy { capacity: 100, max_promised: 1000 })
  for _ in 0..100 {
    for _ in 0..6 { adviser.learn("guest", :claimed, 1h) }
    adviser.learn("guest", :lapsed, 1h)
    adviser.learn("guest", :claimed, 24h)
    for _ in 0..2 { adviser.learn("guest", :lapsed, 24h) }
  }

  json.encode(adviser)
}

fn tally(settled: Int, claimed: Int, most_claimed: Int) -> Text {
  "\{\"settled\":{settled},\"claimed\":{claimed},\"most_claimed\":{most_claimed}}"
}

test "a saved history that no answers could have led to is refused" {
  (first, last) = (tally(1000, 700, 700), tally(300, 100, 100))
  (good, bad) = each(
    // More were claimed than the most that were. This once took the room from 122 to 1,000.
    (first, tally(1000, 700, 100)),
    (last, tally(300, 100, 0)),
    (`"finished":` + last, `"finished":` + tally(300, 100, 99)),
    // A tally rises with age.
    (last, tally(401, 100, 100)),
    (last, tally(300, 100, 701)),
    (first, tally(399, 99, 700)),
    (`"finished":` + first, `"finished":` + tally(899, 700, 700)),
    // More has finished than there is in all.
    (`"finished":` + first, `"finished":` + tally(1001, 700, 700)),
    (`"finished":` + last, `"finished":` + tally(300, 100, 101)),
    (`"all":` + last, `"all":` + tally(299, 99, 100)),
    // The steps are out of order.
    (`"until":3600000000`, `"until":86400000001`),
  )

  text = saved_with_history()
  expect json.decode<Adviser>(text).room("guest", 1, now) == 122
  expect text.contains(good)
  expect json.decode<Adviser>(text.replace(good, bad)) fails _
}

type Pool = own | mon | tue
type Few = Int where 1 <= it <= 3

test "any adviser that's saved now opens whole or is refused, however it's wrapped" (
  promises: [(Pool, Few, Outcome?, Few); 8],
) {
  var adviser = Adviser(Policy { capacity: 2, max_promised: 10 })
  for name in ["mon", "tue"] { adviser.open_pool(name, adviser.policy) }
  ids = promises.map(((pool, size, _, _)) => if pool == :own {
    adviser.record("guest", size, now)
  } else {
    adviser.record_in(pool.name, "guest", size, now)
  })

  for at, (_, _, answer, hours) in promises {
    if answer is some(outcome) { adviser.settle(ids[at], outcome, now + hours * 1h) }
  }

  expect_whole_or_refused(json.encode(adviser), adviser)
  expect json.decode<Unmarked>(json.encode(Unmarked { adviser })).adviser == adviser
}
