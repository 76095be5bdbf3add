// Events that are on sale together. Each has its own limits and books, and they share what's
// learned.
import json
import overcommit { Policy, PoolAlreadyOpen, PoolNotOpen, PromiseId }
import ./hall { policy, start, taught }
import ./season { Season }

test "each pool has its own limits, and all of them have the records" {
  var season = Season.with_the_records()
  season.open("mon")
  season.open("tue", 50)
  expect (season.room("mon"), season.room("tue")) == (160, 75)

  _ = season.make("mon", 160)
  expect (season.room("mon"), season.room("tue"), season.own_room()) == (0, 75, 160)
  expect season.adviser.open_pool("mon", policy) fails PoolAlreadyOpen { name: "mon" }
  expect season.adviser.promise_in("Mon", "guest", 1, start) fails PoolNotOpen { name: "Mon" }
}

test "a pool's answers are shared when it's closed, and its name is free again" {
  var season = Season([])
  now = start + 24h
  season.open("mon")
  season.open("tue")
  ids = season.make("mon", 100)
  season.settle(ids[..60], :claimed, now)
  expect season.room("tue", now) == 100

  expect season.close("mon", now) == ids[60..]
  expect (season.room("tue", now), season.own_room(now)) == (125, 125)
  expect season.adviser.settle(ids[60], :claimed, now) fails :already_settled
  expect season.adviser.release(ids[0]) fails overcommit.NothingToRelease {}

  season.open("mon")
  expect (season.adviser.promised_in("mon"), season.room("mon", now)) == (0, 125)
}

test "a pool that's called off teaches nothing" {
  var season = Season.with_the_records()
  season.open("mon")
  season.open("tue")
  ids = season.make("mon", 160)
  season.settle(ids[..100], :declined, start + 1h)
  expect season.adviser.call_off_pool("mon") == ids[100..]
  season.restart()
  expect ids.all(id => season.adviser.is_settled(id))
  expect season.room("tue", start + 1h) == 160
}

test "an open pool learns from its own answers and the records together" {
  var season = Season([(10, :claimed, 24h), (10, :lapsed, 24h)])
  now = start + 24h
  season.open("mon")
  season.open("tue")
  ids = season.make("mon", 20)
  season.settle(ids[..10], :claimed, now)
  season.settle(ids[10..], :lapsed, now)
  season.adviser.release_all_in("mon")
  season.restart()
  expect (season.room("mon", now), season.room("tue", now)) == (131, 100)

  expect season.close("mon", now).is_empty()
  expect season.room("tue", now) == 131
}

test "pools are listed in the order that they were opened" {
  var season = Season([])
  for name in ["mon", "wed", "", "tue", "sun"] { season.open(name) }
  _ = season.close("mon", start)
  _ = season.adviser.call_off_pool("wed")
  season.open("mon")
  expect season.adviser.pool_names() == ["", "tue", "sun", "mon"]
}

test "ended pools don't pile up in a saved adviser" {
  var adviser = taught([]), sizes = List<Size>()
  for i in 0..900 {
    name = "event {i}"
    adviser.open_pool(name, policy)
    ids = adviser.promise_many_in(name, "guest", 1, 2, start)
    adviser.settle(ids[0], :claimed, start + 1h)
    _ = if i % 2 == 0 { adviser.close_pool(name, start + 24h) } else { adviser.call_off_pool(name) }
    sizes.push(json.encode(adviser).size)
  }

  // Only the digits of its counts grow.
  expect sizes[899] < sizes[0] + 50
}

test "early declines in many pools speak for no other" {
  var season = Season([]), ids = List<PromiseId>()
  for i in 0..40 {
    season.open("event {i}")
    ids += season.make("event {i}", 1)
  }

  season.settle(ids, :declined, start + 1h)
  season.open("one more")
  expect (season.room("one more", start + 1h), season.own_room(start + 1h)) == (100, 100)
}

test "the adviser's own answers are shared once it has nothing of their class open" {
  var season = Season([])
  season.open("tue")
  ids = season.adviser.promise_many("guest", 1, 100, start)
  season.restart()
  season.settle(ids[..60], :claimed, start + 24h)
  season.settle(ids[60..99], :lapsed, start + 24h)
  expect season.room("tue", start + 24h) == 100

  season.settle(ids[99..], :lapsed, start + 24h)
  expect season.room("tue", start + 24h) == 125
}

test "a name that's in use, or that isn't open, changes nothing" {
  var adviser = taught([])
  adviser.open_pool("mon", policy)
  _ = adviser.promise_in("mon", "guest", 1, start)
  before = adviser
  name = each("", "Mon", "mon ")
  expect adviser.open_pool("mon", Policy { ..policy, capacity: 1 }) fails PoolAlreadyOpen { .. }
  expect adviser.close_pool(name, start) fails PoolNotOpen { .. }
  expect adviser.call_off_pool(name) fails PoolNotOpen { .. }
  expect adviser.set_policy_in(name, policy) fails PoolNotOpen { .. }
  expect adviser.promise_in(name, "guest", 1, start) fails PoolNotOpen { .. }
  expect adviser.promise_many_in(name, "guest", 1, each(0, 1), start) fails PoolNotOpen { .. }
  expect adviser.record_in(name, "guest", 1, start) fails PoolNotOpen { .. }
  expect adviser.release_all_in(name) fails PoolNotOpen { .. }
  expect adviser.policy_in(name) fails PoolNotOpen { .. }
  expect adviser.promised_in(name) fails PoolNotOpen { .. }
  expect adviser.claimed_in(name) fails PoolNotOpen { .. }
  expect adviser.room_in(name, "guest", 1, start) fails PoolNotOpen { .. }
  expect adviser.refusal_in(name, "guest", 1, 1, start) fails PoolNotOpen { .. }
  expect adviser.risk_in(name, start) fails PoolNotOpen { .. }
  expect adviser.chance_above_in(name, 0, start) fails PoolNotOpen { .. }
  expect adviser.expected_demand_in(name, start) fails PoolNotOpen { .. }
  expect adviser.claim_rate_in(name, "guest", 0s, start) fails PoolNotOpen { .. }
  expect adviser == before
}

test "each pool can hold the most units that can be counted" {
  var adviser = taught([])
  _ = adviser.record("guest", 1 << 56, start)
  for name in ["mon", "tue"] {
    adviser.open_pool(name, policy)
    _ = adviser.record_in(name, "guest", 1 << 56, start)
    expect adviser.record_in(name, "guest", 1, start) fails overcommit.TooManyUnits {}
    expect adviser.refusal_in(name, "guest", 1 << 56, 1 << 56, start) == :over_max_promised
  }
}
